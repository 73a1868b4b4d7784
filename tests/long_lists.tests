// Answers with a long list of spellings. The programs in bench/ time them.

import refcode { Format, Record, Segment }
import ./common { lookalikes, record_of, summary }

fn zip_codes() -> Format {
  zips = List.filled_by(42_000, i => (1_000 + 2 * i).zero_pad(5))
  layout = [
    Segment.one_of("zip", zips.map(zip => zip[..])),
    Segment.year("year"),
    Segment.number("serial", 4),
    Segment.check("check", :mod_97),
  ]

  Format(layout, lookalikes, "-")
}

test "a listed ZIP code is issued and corrected, and any other is unreadable" {
  format = zip_codes()
  record: Record =
    Map.of_pairs([("zip", :text("01000")), ("year", :year(2024)), ("serial", :number(0))])
  expect format.issue(record) == "01000-24-0000-27"
  expect format.check("OIOOO-24-0000-27") is :accepted(reading)
    and reading.spelling == "01000-24-0000-27"
    and reading.corrections().size == 5
  expect format.check("01001-24-0000-27") is :unreadable(found) and found.segment == "zip"
}

test "a code with more ways to be corrected than an Int can count still finds its spellings" {
  spellings = List.filled_by(100, i => i.zero_pad(2).repeat(20))
  format = Format([Segment.one_of("key", spellings.map(each => each[..]))], ["?0123456789"])
  expect format.check("?".repeat(39) + "7") is :ambiguous(found)
    and found.readings.map(reading => reading.spelling)
      == spellings.filter(each => each.ends_with("7"))
}

test "a long list is issued from and read in the order that it's listed" {
  numbers = List.filled_by(100, i => 99 - i)
  spellings = numbers.map(number => number.zero_pad(2))
  entries = List.filled_by(100, i => (spellings[i][..], ["even", "odd"][numbers[i] % 2]))
  format = Format([Segment.lookup("bay", entries)], ["?17"])

  even = record_of([("bay", :text("even"))])
  odd = record_of([("bay", :text("odd"))])
  expect format.issue(even) == "98" and format.issue(odd) == "99"
  expect summary(format, "?7", each(Map(), odd)) == "77 or 17"
  expect summary(format, "?7", even) == "wrong bay"
}
