// Formats that end with a check segment.

import refcode {
  Format, FormatError, IssueError, Record, RecordError, Scheme, Segment, Value, digits, letters,
}

fn register(scheme: Scheme = :mod_97) -> Format {
  layout = [
    Segment.lookup("site", [("LON", "London"), ("LDN", "London"), ("OSL", "Oslo")]),
    Segment.year("year"),
    Segment.text("category", letters, 1),
    Segment.number("serial", 1, max_width: 4, pad_to: 4),
    Segment.check("check", scheme),
  ]

  Format(layout, lookalikes: ["0O", "1I", "2Z", "5S"], separator: "-")
}

fn my_record(changes: [(Text, Value)] = []) -> Record {
  var record: Record = Map()
  record["site"] = :text("London")
  record["year"] = :year(2024)
  record["category"] = :text("S")
  record["serial"] = :number(42)
  for (name, value) in changes { record[name] = value }

  record
}

test "a code is issued with its check" {
  expect register().issue(my_record([("year", :year(each(2024, 1924)))])) == "LON-24-S-0042-40"
  expect register().issue(my_record([("serial", :number(87))])) == "LON-24-S-0087-02"
  expect register(:mod_37).issue(my_record()) == "LON-24-S-0042-0"
}

test "each scheme gives its published check" {
  (scheme, alphabet, text, check) = each(
    (Scheme.luhn, digits, "7992739871", "3"),
    (Scheme.mod_97, digits + letters, "5493001KJTIIGC8Y1R", "12"),
    (Scheme.mod_37, digits + letters, "G123498654321", "H"),
  )

  format =
    Format([Segment.text("id", alphabet, text.size), Segment.check("check", scheme)], [], "-")
  expect format.issue(Map.of_pairs([("id", :text(text))])) == "{text}-{check}"
}

test "a value that's missing or has no spelling isn't issued" {
  (name, value) = each(
    ("serial", Value.number(10000)),
    ("serial", Value.number(-1)),
    ("category", Value.text("s")),
    ("site", Value.text("Paris")),
    ("year", Value.year(-1)),
  )

  expect register().issue(my_record([(name, value)])) fails IssueError.no_spelling(named)
    and named == name

  var record = my_record([("serial", :number(10000))])
  record.swap_remove("year")
  expect register().issue(record) fails IssueError.missing_value("year")
}

test "a record may not give the check a value" {
  record = my_record([("check", each(Value.text("40"), Value.number(40)))])
  expect register().issue(record) fails RecordError.check_segment("check")
  expect register().check("LON-24-S-0042-40", record) fails RecordError.check_segment("check")
  expect "{RecordError.check_segment("sum")}"
    == `the record has a value for "sum", which is the check segment`
}

fn invoices(check: Segment) -> Format {
  layout = [Segment.one_of("prefix", ["INV"]), Segment.year("year"), Segment.number("serial", 5)]
  Format(layout + [check], separator: "-")
}

test "a check covers the segments that it names, once each and in the format's order" {
  names: List<Str> = each(["serial", "year"], ["year", "serial", "year"])
  record: Record = Map.of_pairs([("year", :year(2007)), ("serial", :number(42))])
  expect invoices(Segment.check("check", :luhn, covers: names)).issue(record) == "INV-07-00042-5"
}

test "a check may only cover what its scheme can count" {
  expect invoices(Segment.check("check", :luhn)) fails FormatError {
    segment: "prefix",
    flaw: :not_coverable,
  }

  odd = each(
    Segment.text("odd", "Aa", 1),
    Segment.text("odd", "0*", 1),
    Segment.one_of("odd", ["OSL", "ÅS"]),
    Segment.number("odd", 1, alphabet: "0123456789abcdef"),
  )

  check = Segment.check("check", each(Scheme.all))
  expect Format([Segment.year("year"), odd, check]) fails FormatError {
    segment: "odd",
    flaw: :not_coverable,
  }
}

test "a check has to be last, and to cover some earlier segments" {
  year = Segment.year("year")
  check = Segment.check("check", :luhn)
  last = each(Segment.number("serial", 2), Segment.check("second", :luhn))
  expect Format([year, check, last]) fails FormatError { segment: "check", flaw: :check_not_last }

  bare: List<Segment> = each([check], [year, Segment.check("check", :luhn, covers: [])])
  expect Format(bare) fails FormatError { segment: "check", flaw: :covers_nothing }

  stray = Segment.check("check", :luhn, covers: ["year", each("check", "serial")])
  expect Format([year, stray]) fails FormatError { segment: "check", flaw: :covers_unknown }
}
