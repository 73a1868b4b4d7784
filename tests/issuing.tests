// Issuing codes from records. checks.tests has the examples with a check segment.

import random
import refcode { Format, FormatError, IssueError, Record, RecordError, Segment, Value, letters }
import ./samples

fn issued(segment: Segment, value: Value) -> Text {
  Format([segment]).issue(Map.of_pairs([(segment.name, value)]))
}

test "a year is shortened to its width, unless that's the whole year" {
  (width, code) = each((1, "7"), (2, "07"), (3, "007"), (4, "2007"))
  expect issued(Segment.year("year", width), :year(2007)) == code
  expect issued(Segment.year("year", width), :year(0)) == "0".repeat(width)
  expect issued(Segment.year("year", width), :year(-1)) fails IssueError.no_spelling("year")
  expect issued(Segment.year("year", 3), :year(Int.max_value())) == "807"
  expect issued(Segment.year("year", 4), :year(12007)) fails IssueError.no_spelling("year")
}

test "a number is padded, and never cut" {
  serial = Segment.number("serial", 1, 3, pad_to: 2, alphabet: "0123456789ABCDEF")
  expect issued(serial, :number(10)) == "0A" and issued(serial, :number(4095)) == "FFF"

  number = each(4096, -1, Int.min_value(), Int.max_value())
  expect issued(serial, :number(number)) fails IssueError.no_spelling("serial")
}

test "text is never corrected or cut" {
  dept = Segment.text("dept", letters, 2, 3)
  expect issued(dept, :text("ABC")) == "ABC"
  expect issued(dept, :text(each("", "A", "ABCD", "Ab", "AB "))) fails IssueError.no_spelling(
    "dept"
  )
}

test "a meaning gets the first spelling that's listed for it" {
  site = Segment.lookup("site", [("OSL", "Oslo"), ("LON", "London"), ("LDN", "London")])
  expect issued(site, :text("London")) == "LON"
  expect issued(site, :text(each("Paris", "london", "LON"))) fails IssueError.no_spelling("site")
}

test "only a segment that lists just one spelling needs no value" {
  prefix = Segment.one_of("prefix", ["INV"])
  expect Format([prefix]).issue(Map()) == "INV"
  expect issued(prefix, :text("ORD")) fails IssueError.no_spelling("prefix")

  site = each(
    Segment.lookup("site", [("LON", "London"), ("LDN", "London")]),
    Segment.text("site", "L", 1),
  )

  expect Format([site]).issue(Map()) fails IssueError.missing_value("site")
}

test "a bad record is reported first, and then the first segment at fault" {
  format = Format([Segment.year("year"), Segment.number("serial", 2)])
  var record: Record = Map.of_pairs([("serial", :number(100))])
  expect format.issue(record) fails IssueError.missing_value("year")
  expect format.issue(Map.of_pairs([("year", :year(-1))])) fails IssueError.no_spelling("year")

  record["color"] = :text("red")
  expect format.issue(record) fails RecordError.unknown_segment("color")
  expect format.issue(Map.of_pairs([("serial", :text("7"))])) fails RecordError.wrong_kind("serial")
}

test "a code that could be another record's isn't issued" {
  layout = [Segment.number("row", 1, 2), Segment.number("bin", 1, 2)]
  record: Record = Map.of_pairs([("row", :number(1)), ("bin", :number(23))])
  expect Format(layout, separator: "-").issue(record) == "1-23"
  expect Format(layout).issue(record) fails IssueError.ambiguous
}

test "in any format, an issued code is accepted as it's spelled, with its record or with none" {
  var rng = random.new(4), refused = 0
  for _ in 0..2_000 {
    (layout, format) = samples.usable_layout(edit rng)
    record = samples.full_record(edit rng, layout, samples.random_code(edit rng, layout))
    code = format.issue(record) catch IssueError.ambiguous {
      expect layout.fields[1..].any(field => field.separator == "")
      refused += 1
      continue
    }

    for known in [record, Map()] {
      expect format.check(code, known) is :accepted(reading)
        and reading.spelling == code
        and reading.corrections().is_empty()
    }
  }

  expect 10 <= refused <= 200
}

test "an error says why there's no code" {
  expect "{IssueError.missing_value("year")}" == `the record has no value for "year"`
  expect "{IssueError.no_spelling("site")}"
    == `the segment "site" has no spelling for the record's value`
  expect "{IssueError.ambiguous}" == "the record's code could also be read as another's"
}

test "in any format with a check, an issued code has the right one, and is accepted" {
  var rng = random.new(5), issued_count = 0
  for _ in 0..1_000 {
    layout = samples.checked_layout(edit rng)
    format = samples.format_of(layout) catch FormatError { flaw: :unclear_separator, .. } {
      continue
    }

    var record = samples.full_record(edit rng, layout, samples.random_code(edit rng, layout))
    record.swap_remove("check")
    code = format.issue(record) catch IssueError.ambiguous { continue }

    issued_count += 1
    for known in [record, Map()] {
      :accepted(reading) = format.check(code, known) else panic("{code} isn't accepted")
      words = reading.parts.map(part => part.spelling)
      expect reading.spelling == code and words.last() == samples.right_check(layout, words)
    }
  }

  expect issued_count >= 700
}
