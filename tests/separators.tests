// Where a separator's characters are dropped, and where they aren't.

import refcode { Format, Record, Segment }
import ./common { lookalikes, padded_serial, site, summary }

fn invoices(check: [Segment] = []) -> Format {
  Format([Segment.year("year").preceded_by("INV-"), padded_serial()][..] + check, separator: "-")
}

test "a separator's letter isn't dropped from another place" {
  expect summary(invoices(), each("INV-24-I042", "INV-24-104N", "INV-24-1042-INV", "24-inv-1042"))
    == "can't read serial"
}

test "in its own place, a separator's letter may be left out, repeated or in the other case" {
  typed =
    each("inv 24 1042", "24-1042", "INV241042", "INV-2024-1042", "INV-INV-24-1042", "IV241042")
  expect invoices().check(typed) is :accepted(reading)
    and reading.spelling == "INV-24-1042"
    and reading.corrections().is_empty()
}

test "one segment's letter doesn't stand for another's" {
  format = Format([
    Segment.number("season", 1, 2, pad_to: 2).preceded_by("S"),
    Segment.number("episode", 1, 2, pad_to: 2).preceded_by("E"),
  ])

  expect summary(format, each("s2e1", "S0201", "02-01")) == "S02E01"
  expect summary(format, each("E02S01", "E0201")) == "can't read season"
  expect summary(format, "S02S01") == "can't read episode"
}

test "a split that would drop a letter elsewhere makes no ambiguity" {
  format = Format([
    Segment.number("a", 1, 2),
    Segment.number("b", 1, 2).preceded_by("E"),
    Segment.number("c", 1, 2),
  ])

  expect format.check("12E34") is :accepted(reading)
    and reading.parts.map(part => part.spelling) == ["12", "3", "4"]

  record: Record = Map.of_pairs([("a", :number(12)), ("b", :number(3)), ("c", :number(4))])
  expect format.issue(record) == "12E34"
}

test "a split that would drop a letter elsewhere doesn't beat one that replaces more" {
  layout = [
    Segment.text("a", "O", 1, 2),
    Segment.text("b", "O0", 1, 2).preceded_by("E"),
    Segment.text("c", "0", 1, 2),
  ]

  expect summary(Format(layout, ["0O"]), "O0E00") == "OOE00"
}

test "a separator's letter or digit of any script is only dropped in its own place" {
  c = each("Ж", "é", "年", "7", "٣")
  format = Format([Segment.text("a", "AB", 1), Segment.text("b", "AB", 1).preceded_by(c)])
  expect summary(format, "A{c}B") == "A{c}B"
  expect summary(format, "{c}AB") == "can't read a" and summary(format, "AB{c}") == "can't read b"
}

test "a separator's other characters may be typed between any segments, and at either end" {
  format = Format([Segment.year("year").preceded_by("No#"), padded_serial()])
  expect summary(format, "#24#42#") == "No#240042"
}

fn numbered(sign: Str) -> Format {
  Format([Segment.year("year").preceded_by(sign), padded_serial()], lookalikes, "-")
}

test "a sign such as № goes wherever a dash does, but letters go only in their own place" {
  expect summary(numbered("№"), "24№42№") == "№24-0042"
  expect summary(numbered("Nr"), "rn 24 42") == "Nr24-0042"
  expect summary(numbered("Nr"), each("24Nr42", "24 42 n")) == "can't read serial"
}

test "a letter that's typed on the end of a group is that group's fault" {
  format = invoices([Segment.check("check", :luhn)])
  expect summary(format, "INV-24I-1042-7") == "can't read year"
  expect summary(format, each("INV-24-104N-7", "INV-24-I042-7", "INV-24-1042N 7"))
    == "can't read serial"
}

test "of two stray letters the first is blamed, and one that ends the code is the check's fault" {
  format = invoices([Segment.check("check", :luhn)])
  expect summary(format, "INV-24I-104N-7") == "can't read year"
  expect summary(format, "INV-24-1042-7N") == "can't read check"
}

test "a stray letter is blamed on the segment that it touches, where a group has two" {
  layout = [
    Segment.year("year").preceded_by("INV-"),
    Segment.one_of("category", ["A", "B"]),
    Segment.number("serial", 4).preceded_by(""),
    Segment.number("copy", 1),
  ]

  format = Format(layout, separator: "-")
  expect summary(format, "INV-24N-A0042-1") == "can't read year"
  expect summary(format, "INV-24-NA0042-1") == "can't read category"
  expect summary(format, "INV-24-A0042N-1") == "can't read serial"
}

test "a character that any segment could hold is no separator anywhere in the code" {
  towns = Format(
    [Segment.one_of("site", ["NEW YORK", "OSLO"]), Segment.year("year"), padded_serial()],
    separator: "-",
  )

  for code in ["NEW YORK-24-0042", "OSLO-24-0042"] { expect summary(towns, code) == code }
  expect towns.check("OSLO 24 0042") is :unreadable(_)
}

test "a lookalike of a segment's character is no separator anywhere in the code" {
  format = Format([site(), Segment.year("year"), padded_serial()], ["1/"], "-")
  expect format.check("LON/24/42") is :accepted(reading)
    and reading.spelling == "LON-12-4142"
    and reading.corrections().size == 2
}
