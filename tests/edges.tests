// Descriptions, codes and records at the edges of what the package accepts.

import refcode { Format, FormatError, ListLimit, Record, Segment }

type Base = Int where 2 <= it <= 1_000
type SmallLimit = ListLimit where it <= 100

test "in any base, the widest number that's allowed is read, and the next wouldn't fit" (
  base: Base,
) {
  digits = List.filled_by(base, i => Char.of(u32(0x4e00 + i)) else panic("it's a character"))
  alphabet = Text.from_chars(digits)

  var width = 1, count = i128(base)
  while count * base - 1 <= Int.max_value() {
    width += 1
    count *= base
  }

  format = Format([Segment.number("serial", width, alphabet: alphabet)])
  expect format.check("{digits[base - 1]}".repeat(width)) is :accepted(reading)
    and reading.fact("serial") == :number(Int(count - 1))
  expect Segment.number("serial", width + 1, alphabet: alphabet) fails FormatError {
    flaw: :number_too_wide,
    ..,
  }
}

test "a format of any characters reads its own code, and gives any other text a verdict" (
  batch: Text,
  lookalikes: Text,
  stray: Text,
  serial: Int,
  limit: SmallLimit,
) {
  word = "{batch}A"
  alphabet = Text.from_chars(Set.of(word.char_list()).keys())
  layout = [Segment.text("batch", alphabet, 1, Int.max_value()), Segment.number("serial", 1, 18)]
  format = Format(layout, [lookalikes, stray + "7"])
  record: Record = Map.of_pairs([("batch", :text(word)), ("serial", :number(serial))])

  verdict = format.check("{word}1", record, limit)
  if serial == 1 {
    expect verdict is :accepted(reading) and reading.spelling == "{word}1"
  } else {
    expect verdict is :disagrees(found) and found.segments == ["serial"]
  }

  if format.check("{word}{stray}1", record, limit) is :accepted(reading) {
    expect reading.spelling == "{word}{serial}"
  }
}

test "a long code doesn't stall a segment that has no limit on its width" {
  layout = [Segment.text("batch", "A", 1, Int.max_value()), Segment.number("serial", 1, 18)]

  // Up to 17 of the last letters may be sevens.
  long = "a".repeat(each(1791, 3231))
  format = Format(layout, [long + "7"])
  expect format.check("A{long}1") is :ambiguous(found) and found.readings.size == 18
  expect format.check("A{long}1", Map.of_pairs([("serial", :number(1))])) is :accepted(_)
  expect Format(layout, [long, "A7"]).check("A{long}1") is :accepted(_)
  expect Format(layout).check("A".repeat(200_000) + "1") is :accepted(_)
}

test "a very long segment doesn't stall a check, wherever it comes and however it's typed" {
  var layout: List<Segment> = [Segment.one_of("site", ["X", "XY"]), Segment.year("year")]
  var words: List<Text> = ["XY", "24"]
  at = each(0..=2)
  layout.insert(at, Segment.text("batch", "O", 1, Int.max_value()))
  words.insert(at, each("O", "o", "0").repeat(200_000))

  format = Format(layout, ["0O"])
  expect format.check(words.join("")) is :accepted(reading)
    and reading.fact("batch") == :text("O".repeat(200_000))
  expect format.check(words.join("") + "?") is :unreadable(_)
}
