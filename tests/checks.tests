// Formats that end with a check segment.

import refcode {
  Format, FormatError, IssueError, Record, RecordError, Scheme, Segment, Value, digits, letters,
}
import ./common { dept_ab, dept_and_serial, lookalikes, my_record, padded_serial, summary }

// Unlike the usual register, it has two spellings of London and a serial of varying width.
fn loose_register(scheme: Scheme = :mod_97) -> Format {
  layout = [
    Segment.lookup("site", [("LON", "London"), ("LDN", "London"), ("OSL", "Oslo")]),
    Segment.year("year"),
    Segment.text("category", letters, 1),
    padded_serial(),
    Segment.check("check", scheme),
  ]

  Format(layout, lookalikes, "-")
}

test "a code is issued with its check" {
  expect loose_register().issue(my_record([("year", :year(each(2024, 1924)))]))
    == "LON-24-S-0042-40"
  expect loose_register().issue(my_record([("serial", :number(87))])) == "LON-24-S-0087-02"
  expect loose_register(:mod_37).issue(my_record()) == "LON-24-S-0042-0"
}

test "each scheme gives its published check" {
  (scheme, alphabet, text, check) = each(
    (Scheme.luhn, digits, "7992739871", "3"),
    (Scheme.mod_97, digits + letters, "5493001KJTIIGC8Y1R", "12"),
    (Scheme.mod_37, digits + letters, "G123498654321", "H"),
  )

  format =
    Format([Segment.text("id", alphabet, text.size), Segment.check("check", scheme)], [], "-")
  expect format.issue(Map.of_pairs([("id", :text(text))])) == "{text}-{check}"
}

test "a value that's missing or has no spelling isn't issued" {
  (name, value) = each(
    ("serial", Value.number(10000)),
    ("serial", Value.number(-1)),
    ("category", Value.text("s")),
    ("site", Value.text("Paris")),
    ("year", Value.year(-1)),
  )

  expect loose_register().issue(my_record([(name, value)])) fails IssueError.no_spelling(named)
    and named == name

  var record = my_record([("serial", :number(10000))])
  record.swap_remove("year")
  expect loose_register().issue(record) fails IssueError.missing_value("year")
}

test "a record may not give the check a value" {
  record = my_record([("check", each(Value.text("40"), Value.number(40)))])
  expect loose_register().issue(record) fails RecordError.check_segment("check")
  expect loose_register().check("LON-24-S-0042-40", record) fails RecordError.check_segment("check")
  expect "{RecordError.check_segment("sum")}"
    == `the record has a value for "sum", which is the check segment`
}

fn prefixed_invoices(check: Segment) -> Format {
  layout = [Segment.one_of("prefix", ["INV"]), Segment.year("year"), Segment.number("serial", 5)]
  Format(layout + [check], separator: "-")
}

test "a check covers the segments that it names, once each and in the format's order" {
  names: List<Str> = each(["serial", "year"], ["year", "serial", "year"])
  record: Record = Map.of_pairs([("year", :year(2007)), ("serial", :number(42))])
  expect prefixed_invoices(Segment.check("check", :luhn, covers: names)).issue(record)
    == "INV-07-00042-5"
}

test "a check may only cover what its scheme can count" {
  expect prefixed_invoices(Segment.check("check", :luhn)) fails FormatError {
    segment: "prefix",
    flaw: :not_coverable,
  }

  odd = each(
    Segment.text("odd", "Aa", 1),
    Segment.text("odd", "0*", 1),
    Segment.one_of("odd", ["OSL", "ÅS"]),
    Segment.number("odd", 1, alphabet: "0123456789abcdef"),
  )

  check = Segment.check("check", each(Scheme.all))
  expect Format([Segment.year("year"), odd, check]) fails FormatError {
    segment: "odd",
    flaw: :not_coverable,
  }
}

test "a check has to be last, and to cover some earlier segments" {
  year = Segment.year("year")
  check = Segment.check("check", :luhn)
  last = each(Segment.number("serial", 2), Segment.check("second", :luhn))
  expect Format([year, check, last]) fails FormatError { segment: "check", flaw: :check_not_last }

  bare: List<Segment> = each([check], [year, Segment.check("check", :luhn, covers: [])])
  expect Format(bare) fails FormatError { segment: "check", flaw: :covers_nothing }

  stray = Segment.check("check", :luhn, covers: ["year", each("check", "serial")])
  expect Format([year, stray]) fails FormatError { segment: "check", flaw: :covers_unknown }
}

test "a check is split and corrected like any text" {
  typed = each("l0n z4 5 42 4o", "LON24S4240")
  expect summary(loose_register(), typed, each(my_record(), Map())) == "LON-24-S-0042-40"
  expect summary(loose_register(), typed, Map.of_pairs([("site", :text("Oslo"))])) == "wrong site"
  expect summary(loose_register(), "LON-24-S-0042-X") == "can't read check"
  expect summary(loose_register(:mod_37), "LON-24-S-0042-O") == "mistyped"
  expect loose_register().check("LON24S424o") is :accepted(reading)
    and reading.fact("check") == :text("40")
    and reading.corrections() == [refcode.Correction { position: 9, typed: 'o', meant: '0' }]
}

test "a mistyped code names the segments that disagree with the record" {
  typed = each("LON-24-S-0043-40", "LON-24-S-0024-40")
  expect summary(loose_register(), typed) == "mistyped"
  expect summary(loose_register(), typed, my_record()) == "mistyped serial"
  expect summary(loose_register(), each("LON-24-S-0042-11", "LDN-24-S-0042-40"), my_record())
    == "mistyped"
}

test "a check with the right remainder isn't enough" {
  expect summary(loose_register(), "LON-24-S-0087-99") == "mistyped"
}

test "a check settles an ambiguity, whatever the record says" {
  format = dept_and_serial(["1l", "5S"], [Segment.check("check", :mod_97)])
  expect summary(format, "ABl1249") == "AB-112-49"
  expect summary(format, "ABl1227") == "ABL-12-27"
  expect summary(format, "ABl1227", dept_ab(112)) == "wrong dept, serial"
}

test "a check has no say in which splits are valid" {
  format = dept_and_serial(["1l", "5S"], [Segment.check("check", :mod_97)])
  expect summary(format, "AB-S12-13") == "AB-512-13"
  expect summary(format, "ABS1213") == "mistyped"
}

test "two splits may both pass, and then the code is only issued with a separator" {
  numbers = [Segment.number("row", 1, 2), Segment.number("bin", 1, 2)]
  checked = numbers[..] + [Segment.check("check", :luhn)]
  record: Record = Map.of_pairs([("row", :number(1)), ("bin", :number(23))])
  expect Format(checked, separator: "-").issue(record) == "1-23-0"
  expect summary(Format(checked, separator: "-"), "1230") == "1-23-0 or 12-3-0"
  expect Format(checked).issue(Map.of_pairs([("row", :number(12)), ("bin", :number(34))]))
    == "12344"
  expect Format(checked).issue(record) fails IssueError.ambiguous
  expect Format(numbers).issue(record) fails IssueError.ambiguous
}

fn check_of(scheme: Scheme, text: Str) -> Text {
  id = Segment.text("id", if scheme == :luhn { digits } else { digits + letters }, 1, 40)
  code = Format([id, Segment.check("check", scheme)]).issue(Map.of_pairs([("id", :text(text))]))
  code.trim_prefix(text)
}

test "each scheme catches the changes and swaps that README.md says it does" {
  scheme = each(Scheme.all)
  chars = (if scheme == :luhn { digits } else { digits + letters }).char_list()
  for i, a in chars {
    for b in chars[..i] {
      if scheme == :mod_97 and a.is_digit() != b.is_digit() { continue }

      expect check_of(scheme, "7{a}3") != check_of(scheme, "7{b}3")
      expect (check_of(scheme, "7{a}{b}") == check_of(scheme, "7{b}{a}"))
        == (scheme == :luhn and "{a}{b}" == "90")
    }
  }
}

test "each scheme misses the mistakes that README.md warns of" {
  expect check_of(:luhn, "22") == check_of(:luhn, "55")
  expect check_of(:luhn, "123") == check_of(:luhn, "321")
  expect check_of(:mod_97, "13") == check_of(:mod_97, "1A")
  expect check_of(:mod_97, "1B") == check_of(:mod_97, "B1")
  expect check_of(:mod_37, "12") == check_of(:mod_37, "20")
  expect Scheme.all.all(scheme => check_of(scheme, "042") == check_of(scheme, "42"))

  // The check has been left off, and then a number's first digit has become a zero.
  expect summary(loose_register(), "LON-24-S-4240") == "LON-24-S-0042-40"
  layout = [Segment.number("row", 1, 2), Segment.number("bin", 1, 2), Segment.check("check", :luhn)]
  expect summary(Format(layout, separator: "-"), "1-93-3") == "1-93-3"
  expect summary(Format(layout, separator: "-"), "1-03-3") == "1-3-3"
}
