// Codes that are typed in the wrong case.

import random { Rng }
import refcode { Format, Segment, Verdict, letters }
import unicode
import ./common { record_of, summary }
import ./samples { Field, Layout }

test "the wrong case is corrected, even where changing it back gives another letter" {
  (typed, site) = each(("ist", "İST"), ("ΚΩΣ", "κως"), ("gießen", "GIEẞEN"))
  expect summary(Format([Segment.one_of("site", [site])]), typed) == site
}

test "a letter that's the other case of two isn't taken for one of them on a guess" {
  format = Format([Segment.text("site", letters + "İ", 3)])
  expect summary(format, "ist") == "IST or İST"
  expect summary(format, "ist", record_of([("site", :text("İST"))])) == "İST"
}

test "a separator may be typed in the wrong case" {
  format = Format([Segment.year("year"), Segment.number("week", 2).preceded_by("W")])
  expect summary(format, "24w07") == "24W07"
}

// Each letter of Unicode, with what it becomes if it's typed in the wrong case.
fn miscased_letters() -> List<(Char, Char)> {
  var pairs = List<(Char, Char)>()
  for point in 0..=0x10ffff {
    letter = Char.of(u32(point)) else continue
    for typed in [unicode.upper_char(letter), unicode.lower_char(letter)] {
      if typed != letter { pairs.push((letter, typed)) }
    }
  }

  pairs
}

test "any letter of a segment may be typed in the wrong case" {
  for (letter, typed) in miscased_letters() {
    format = Format([Segment.text("batch", "{letter}", 1), Segment.one_of("site", ["{letter}"])])
    expect summary(format, "{typed}{typed}") == "{letter}{letter}"
  }
}

test "any lookalike may be typed in the wrong case" {
  for (letter, typed) in miscased_letters() {
    expect summary(Format([Segment.number("serial", 1)], ["7{letter}"]), "{typed}") == "7"
  }
}

test "any letter of a separator may be typed in the wrong case" {
  for (letter, typed) in miscased_letters() {
    format = Format([Segment.year("year"), Segment.number("week", 2)], separator: "{letter}")
    expect summary(format, "24{typed}07") == "24{letter}07"
  }
}

const capitals_and_digits = "ILOSB1058"

fn field_of_capitals(edit rng: Rng, name: Str) -> Field {
  alphabet = samples.random_alphabet(edit rng, capitals_and_digits)
  list = samples.random_list(edit rng, alphabet)
  kind: samples.Kind = if rng.below(3) > 0 { :text } else { list }
  Field { name, kind, alphabet, min_width: 1, max_width: 3 }
}

// A change of case is a correction, so two verdicts are compared without them.
fn without_corrections(verdict: Verdict) -> Text {
  match verdict {
    :accepted(reading) => reading.spelling
    :ambiguous(found) => "{found.readings.map(each => each.spelling)} {found.has_more}"
    :disagrees(found) =>
      "wrong {found.segments} in {found.closest.map(each => each.reading.spelling)}"
    :mistyped(_) => panic("the format has no check")
    :unreadable(found) => "can't read {found.segment}"
  }
}

test "with only A to Z and digits, any mix of cases gets the verdict that capitals get" {
  both_cases = capitals_and_digits + capitals_and_digits.lower_ascii()
  var rng = random.new(1), ambiguous = 0
  for _ in 0..6_000 {
    fields = List.filled_by(2 + rng.below(2), i => field_of_capitals(edit rng, "{i}"))
    layout = Layout {
      fields,
      groups: List.filled_by(5, _ => samples.random_word(edit rng, capitals_and_digits, 2)),
    }

    format = samples.format_of(layout)
    record = samples.random_record(edit rng, layout, samples.random_code(edit rng, layout))
    text = samples.random_word(edit rng, both_cases, 2 * fields.size)

    verdict = format.check(text, record)
    expect without_corrections(verdict)
      == without_corrections(format.check(text.upper_ascii(), record))
    if verdict is :ambiguous(_) { ambiguous += 1 }
  }

  expect ambiguous >= 100
}
