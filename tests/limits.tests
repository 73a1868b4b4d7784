// Answers that may surprise a user, because the text can't show what was meant.

import refcode { Format, Segment, digits, letters }
import ./common { lookalikes, my_record, padded_serial, record_of, register, site, summary }

test "a segment that's left out may be made up from a serial of varying width" {
  format = Format([site(), Segment.year("year"), padded_serial()], lookalikes, "-")
  expect format.check("LON-1234") is :accepted(reading)
    and reading.spelling == "LON-12-0034"
    and reading.corrections().is_empty()

  record = record_of([("site", :text("London")), ("year", :year(2024)), ("serial", :number(1234))])
  expect summary(format, "LON-1234", record) == "wrong year, serial"

  fixed = Format([site(), Segment.year("year"), Segment.number("serial", 4)], lookalikes, "-")
  expect summary(fixed, "LON-1234") == "can't read serial"
}

test "a year in full may make up for a check that's left off, even with fixed widths" {
  expect register().check("LON2024S0090") is :accepted(reading)
    and reading.spelling == "LON-20-Z-4500-90"
    and reading.corrections().size == 2
  expect summary(register(), "LON2024S0090", my_record([("serial", :number(90))]))
    == "wrong year, category, serial"
}

test "a year in full that nobody meant may beat a lookalike, unless separators are typed" {
  layout = [
    Segment.year("year"),
    Segment.text("category", letters, 1),
    Segment.text("batch", letters + digits, 1, 3),
  ]

  format = Format(layout, lookalikes, "-")
  expect format.check("2051AB") is :accepted(in_full)
    and in_full.spelling == "51-A-B"
    and in_full.corrections().is_empty()
  expect format.check("20-5-1AB") is :accepted(short)
    and short.spelling == "20-S-1AB"
    and short.corrections().size == 1
}

test "the wrong case isn't corrected where another listed spelling makes it legal" {
  format = Format([Segment.one_of("site", ["Lon", "ROM"])])
  (typed, spelling) = each(("lon", "Lon"), ("rOM", "ROM"))
  expect format.check(typed) is :accepted(reading)
    and reading.spelling == spelling
    and reading.corrections().size == 1
  expect summary(format, each("LON", "rom")) == "can't read site"
}
