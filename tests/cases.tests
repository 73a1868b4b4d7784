// The wrong case is corrected for every letter of Unicode, wherever a format can name one.

import refcode { Format, Segment }
import unicode

// Each letter, with what it becomes if it's typed in the wrong case.
fn miscased_letters() -> List<(Char, Char)> {
  var pairs = List<(Char, Char)>()
  for point in 0..=0x10ffff {
    letter = Char.of(u32(point)) else continue
    for typed in [unicode.upper_char(letter), unicode.lower_char(letter)] {
      if typed != letter { pairs.push((letter, typed)) }
    }
  }

  pairs
}

fn accepted_as(format: Format, typed: Str) -> Text? {
  :accepted(reading) = format.check(typed) else return none
  reading.spelling
}

test "any letter of a segment may be typed in the wrong case" {
  for (letter, typed) in miscased_letters() {
    format = Format([Segment.text("batch", "{letter}", 1), Segment.one_of("site", ["{letter}"])])
    expect accepted_as(format, "{typed}{typed}") == "{letter}{letter}"
  }
}

test "any lookalike may be typed in the wrong case" {
  for (letter, typed) in miscased_letters() {
    expect accepted_as(Format([Segment.number("serial", 1)], ["7{letter}"]), "{typed}") == "7"
  }
}

test "any letter of a separator may be typed in the wrong case" {
  for (letter, typed) in miscased_letters() {
    format = Format([Segment.year("year"), Segment.number("week", 2)], separator: "{letter}")
    expect accepted_as(format, "24{typed}07") == "24{letter}07"
  }
}
