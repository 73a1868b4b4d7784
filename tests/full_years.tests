// Years of two digits that are typed with four.

import refcode { CodedYear, Correction, Format, Record, Segment, Value }
import ./common { lookalikes, my_record, padded_serial, register, site, summary }

fn season(check: [Segment] = []) -> Format {
  Format([Segment.year("from"), Segment.year("to")][..] + check, ["?0123456789"], "/")
}

fn years(from: Int, to: Int) -> Record { Map.of_pairs([("from", :year(from)), ("to", :year(to))]) }

test "a year in full is accepted in its short spelling, with no corrections" {
  expect register().issue(my_record()) == "LON-24-S-0042-40"

  typed = each("LON-2024-S-0042-40", "LON2024S004240")
  expect register().check(typed, each(my_record(), Map())) is :accepted(reading)
    and reading.spelling == "LON-24-S-0042-40"
    and reading.corrections().is_empty()
    and reading.fact("year") == :year(CodedYear { ending: 24, digits: 2 })
    and reading.parts[1].full_year == 2024
}

test "lookalikes are corrected in all four digits of a year in full" {
  record = each(my_record(), Map())
  expect summary(register(), "l0n zo24 5 oo42 4o", record) == "LON-24-S-0042-40"
  expect register().check("LON-2O24-S-0042-40", record) is :accepted(reading)
    and reading.spelling == "LON-24-S-0042-40"
    and reading.corrections() == [Correction { position: 5, typed: 'O', meant: '0' }]
}

test "the record judges a year in full" {
  expect summary(register(), "LON-1998-S-0042-60", my_record([("year", :year(1998))]))
    == "LON-98-S-0042-60"
  expect summary(register(), "LON-1998-S-0042-60", my_record()) == "wrong year"
}

test "the record judges the century of a year in full" {
  expect summary(register(), "LON-1924-S-0042-40") == "LON-24-S-0042-40"
  expect summary(register(), "LON-1924-S-0042-40", my_record()) == "wrong year"
  expect summary(register(), "LON-2024-S-0042-40", my_record([("year", :year(each(1924, 12024)))]))
    == "wrong year"
  expect summary(register(), "LON-1924-S-0042-41", my_record()) == "mistyped year"
  expect summary(season(), "1999/1900", years(1999, 2000)) == "wrong to"
}

test "the check is worked out from the short year" {
  expect summary(register(), "LON-2024-S-0043-40", my_record()) == "mistyped serial"
  expect summary(register(), "LON-2024-S-0042-37", my_record()) == "mistyped"
}

test "the digits of a year in full have to be together, and to begin with 19 or 20" {
  expect summary(register(), each("LON-2124-S-0042-40", "LON-024-S-0042-40")) == "can't read year"
  expect register().check("LON-20-24-S-0042-40") is :unreadable(_)
}

test "a year in full isn't blamed for another segment's fault" {
  expect summary(register(), each("LON-2024-S-004X-40", "LON1998S004X60")) == "can't read serial"
}

test "each of several years may be short or in full" {
  expect summary(season(), each("2023/24", "23/2024", "2023/2024", "20232024")) == "23/24"
  expect summary(season(), "192024") == "19/24 or 20/24"
  expect summary(season(), "192024", years(2019, 2024)) == "19/24"
}

test "readings that differ only in their centuries are one" {
  checked = season([Segment.check("check", :luhn)])
  (format, check) = each((season(), ""), (checked, "/6"))
  expect summary(format, each("202020", "??20/??20") + check) == "20/20" + check
  expect summary(format, "??20/??20" + check, years(1920, 2020)) == "20/20" + check
  expect summary(format, "202020" + check, each(years(1920, 2020), years(2020, 1920)))
    == "20/20" + check

  // Each is wrong in another split, and no rule says which of them is named first.
  expect format.check("202020" + check, years(1920, 1920)) is :disagrees(found)
    and found.segments.sorted() == ["from", "to"]
}

test "a year of one, three or four digits has no other width" {
  (width, typed) = each((1, "LON-2024-0042"), (3, "LON-2024-0042"), (4, "LON-24-0042"))
  format = Format([site(), Segment.year("year", width), Segment.number("serial", 4)], [], "-")
  expect summary(format, typed) == "can't read year"
}

fn year_and_serial(check: [Segment] = []) -> Format {
  Format([Segment.year("year"), Segment.number("serial", 1, 4)][..] + check, lookalikes)
}

fn item(year: Int, serial: Int) -> Record {
  Map.of_pairs([("year", :year(year)), ("serial", :number(serial))])
}

test "a code that's correct with its short year is never read as another with a year in full" {
  expect summary(year_and_serial(), "20241", each(item(2020, 241), Map())) == "20241"
  expect summary(year_and_serial(), "20241", item(2024, 1)) == "wrong year, serial"
  expect summary(year_and_serial(), each("2024 1", "2024-1"), item(2024, 1)) == "241"
  expect summary(year_and_serial(), "2024123") == "24123"
}

test "a year in full is one side of an ambiguity if a lookalike is typed too" {
  expect summary(year_and_serial(), "2024I") == "20241 or 241"
  expect summary(year_and_serial(), "2024I", item(2024, 1)) == "241"
  expect summary(year_and_serial(), "2024I", item(2020, 241)) == "20241"
}

test "a code that's typed as printed gets no year in full, even if its check is wrong" {
  format = year_and_serial([Segment.check("check", :luhn)])
  expect format.issue(item(2024, 1)) == "2410" and format.issue(item(2020, 241)) == "202416"
  expect summary(format, "202410") == "mistyped"
  expect summary(format, "2024-1-0") == "2410"
  expect summary(format, "202416") == "202416"
}

test "a code with an extra separator is still typed as printed, but one in the wrong case isn't" {
  format = Format([site(), Segment.year("year"), Segment.number("serial", 1, 4)], lookalikes)
  expect summary(format, "LON-20241") == "LON20241"
  expect summary(format, "LON-20241", item(2024, 1)) == "wrong year, serial"
  expect summary(format, "lon20241") == "LON20241 or LON241"
  expect summary(format, "lon20241", item(2024, 1)) == "LON241"
}

test "a code is still typed as printed without the separator before its first segment" {
  layout = [Segment.year("year").preceded_by("#"), Segment.number("serial", 1, 4)]
  expect summary(Format(layout, lookalikes), "20241") == "#20241"
  expect summary(Format(layout, lookalikes), "#2024 1") == "#241"
}

test "every code of 2019 and 2020 is still issued, and accepted as it's spelled" {
  check: List<Segment> = each([], [Segment.check("check", :luhn)])
  format = year_and_serial(check)
  year = each(2019, 2020)
  for serial in 0..2_000 {
    code = format.issue(item(year, serial))
    expect code.starts_with("{year % 100}{serial}")
    expect summary(format, code) == code and summary(format, code, item(year, serial)) == code
  }
}

test "every year from 1900 to 2099 has one spelling and one right check, short or in full" {
  scheme = each(refcode.Scheme.all)
  format = Format(
    [Segment.year("year"), Segment.number("serial", 2), Segment.check("check", scheme)],
    [],
    "-",
  )
  for year in 1900..2100 {
    code = format.issue(item(year, 42))
    for other in [year, year + 1, year + 10] {
      typed = code.first_bytes(6) + format.issue(item(other, 42))[6..]
      expected = if other == year { code } else { "mistyped" }
      expect summary(format, typed, item(year, 42)) == expected
      expect summary(format, "{year / 100}{typed}", item(year, 42)) == expected
    }
  }
}

test "forty years whose centuries are all smudged still get their exact verdict" {
  layout = List.filled_by(40, i => Segment.year("{i}"))
  format = Format(layout + [Segment.check("check", :mod_97)], ["?0123456789"], "-")
  record = Map.of(layout, segment => (segment.name, Value.year(1924)))
  code = format.issue(record)
  expect summary(format, "??24".repeat(40) + code.last_bytes(2), each(record, Map())) == code
}

fn long_serial() -> Segment { Segment.number("serial", 1, max_width: 6, pad_to: 4) }

fn in_london(year: Int, serial: Int) -> Record {
  Map.of_pairs([("site", :text("London")), ("year", :year(year)), ("serial", :number(serial))])
}

test "a year in full competes with a code that's typed without its separators" {
  format = Format([site(), Segment.year("year"), long_serial()], lookalikes, "-")
  typed = each("LON20240042", "LON-20240042")
  expect summary(format, typed) == "LON-20-240042 or LON-24-0042"
  expect summary(format, typed, in_london(2024, 42)) == "LON-24-0042"
  expect summary(format, typed, in_london(2020, 240042)) == "LON-20-240042"

  expect summary(format, "LON-20-240042") == "LON-20-240042"
  expect summary(format, "LON-20-240042", in_london(2024, 42)) == "wrong year, serial"
}

test "a year in full competes with a short year even if both have the right check" {
  layout = [Segment.year("year"), long_serial(), Segment.check("check", :luhn)]
  format = Format(layout, lookalikes, "-")
  expect summary(format, "199800426") == "19-980042-6 or 98-0042-6"
  expect summary(format, "199800426", item(1998, 42)) == "98-0042-6"
}

test "a year in full competes with a short year where the year comes last" {
  format = Format([Segment.number("serial", 1, 4), Segment.year("year")], lookalikes, "/")
  expect summary(format, "422024") == "42/24 or 4220/24"
}

test "one wrong digit doesn't get past Luhn as part of a year in full" {
  format =
    Format([Segment.year("year"), padded_serial(), Segment.check("check", :luhn)], lookalikes)
  code = format.issue(item(2024, 497))
  expect code == "2404978"
  expect summary(format, "2004978") == "mistyped" and summary(format, " 2004978 ") == "mistyped"
  expect summary(format, "2004978", item(2024, 497)) == "mistyped year"

  for at in 0..code.size {
    for digit in 0..10 {
      typed = "{code[..at]}{digit}{code[at + 1..]}"
      expect summary(format, typed) == if typed == code { code } else { "mistyped" }
    }
  }

  for typed in ["202404978", "20244978", "2024-497-8"] { expect summary(format, typed) == code }
}
