// Answers with a long list of spellings. The programs in bench/ time them.

import refcode { Format, Record, Segment }

fn zip_codes() -> Format {
  zips = List.filled_by(42_000, i => (1_000 + 2 * i).zero_pad(5))
  layout = [
    Segment.one_of("zip", zips.map(zip => zip[..])),
    Segment.year("year"),
    Segment.number("serial", 4),
    Segment.check("check", :mod_97),
  ]

  Format(layout, ["0O", "1I", "2Z", "5S"], "-")
}

test "a listed ZIP code is issued and corrected, and any other is unreadable" {
  format = zip_codes()
  record: Record =
    Map.of_pairs([("zip", :text("01000")), ("year", :year(2024)), ("serial", :number(0))])
  expect format.issue(record) == "01000-24-0000-27"
  expect format.check("OIOOO-24-0000-27") is :accepted(reading)
    and reading.spelling == "01000-24-0000-27"
    and reading.corrections().size == 5
  expect format.check("01001-24-0000-27") is :unreadable(found) and found.segment == "zip"
}

test "a code with more ways to be corrected than an Int can count still finds its spellings" {
  spellings = List.filled_by(100, i => i.zero_pad(2).repeat(20))
  format = Format([Segment.one_of("key", spellings.map(each => each[..]))], ["?0123456789"])
  expect format.check("?".repeat(39) + "7") is :ambiguous(found)
    and found.readings.map(reading => reading.spelling)
      == spellings.filter(each => each.ends_with("7"))
}
