// If a format has only A to Z and digits, the case that a code is typed in makes no difference.

import random { Rng }
import refcode { Verdict }
import ./samples { Field, Layout }

const chars = "ILOSB1058"

fn random_field(edit rng: Rng, name: Str) -> Field {
  alphabet = Text.from_chars(Set.of(samples.random_word(edit rng, chars, 6).char_list()).keys())
  words = Set.of(List.filled_by(8, _ => samples.random_word(edit rng, alphabet, 1 + rng.below(3))))
  kind: samples.Kind = if rng.below(3) > 0 {
    :text
  } else {
    :lookup(words.keys().map(word => (word, word)))
  }

  Field { name, kind, alphabet, min_width: 1, max_width: 3 }
}

// This leaves out the corrections, since a change of case is one.
fn summary(verdict: Verdict) -> Text {
  match verdict {
    :accepted(reading) => reading.spelling
    :ambiguous(found) => "{found.readings.map(each => each.spelling)} {found.has_more}"
    :disagrees(found) =>
      "wrong {found.segments} in {found.closest.map(each => each.reading.spelling)}"
    :mistyped(_) => panic("the format has no check")
    :unreadable(found) => "can't read {found.segment}"
  }
}

test "a code in any mix of cases gets the verdict that it gets in capitals" {
  var rng = random.new(1), ambiguous = 0
  for _ in 0..6_000 {
    fields = List.filled_by(2 + rng.below(2), i => random_field(edit rng, "{i}"))
    layout = Layout {
      fields,
      groups: List.filled_by(5, _ => samples.random_word(edit rng, chars, 2)),
    }

    format = samples.format_of(layout)
    record = samples.random_record(edit rng, layout, samples.random_code(edit rng, layout))
    text = samples.random_word(edit rng, chars + chars.lower_ascii(), 2 * fields.size)

    verdict = format.check(text, record)
    expect summary(verdict) == summary(format.check(text.upper_ascii(), record))
    if verdict is :ambiguous(_) { ambiguous += 1 }
  }

  expect ambiguous >= 100
}
