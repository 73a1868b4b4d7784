// Issuing and checking 50,000 codes takes under 10 seconds, with 42,000 ZIP codes listed.

import refcode { Format, Record, Segment }

fn main() -> u8 {
  zips = List.filled_by(42_000, i => (1_000 + 2 * i).zero_pad(5))
  layout = [
    Segment.one_of("zip", zips.map(zip => zip[..])),
    Segment.year("year"),
    Segment.number("serial", 4),
    Segment.check("check", :mod_97),
  ]

  format = Format(layout, ["0O", "1I", "2Z", "5S"], "-")
  started = Clock.monotonic()
  for i in 0..50_000 {
    var record: Record = Map()
    record["zip"] = :text(zips[i * 7_919 % zips.size])
    record["year"] = :year(2024)
    record["serial"] = :number(i % 10_000)

    code = format.issue(record)
    :accepted(reading) = format.check(code, record) else panic("{code} isn't accepted")
    if reading.spelling != code { panic("{code} is accepted as {reading.spelling}") }

    if Clock.monotonic() - started >= 10s {
      Log.line("only {i} of 50,000 codes were done in 10 seconds")
      return 1
    }
  }

  Console.print("50,000 codes took {Clock.monotonic() - started}")
  0
}
