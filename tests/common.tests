// The formats, records and summary of a verdict that the examples in several files share.

import refcode { Format, Record, Segment, Value, letters }

pub const lookalikes: [Str] = ["0O", "1I", "2Z", "5S"]

pub fn site() -> Segment { Segment.lookup("site", [("LON", "London"), ("OSL", "Oslo")]) }

pub fn padded_serial() -> Segment { Segment.number("serial", 1, max_width: 4, pad_to: 4) }

// The format in README.md.
pub fn register() -> Format {
  layout = [
    site(),
    Segment.year("year"),
    Segment.text("category", letters, 1),
    Segment.number("serial", 4),
    Segment.check("check", :mod_97),
  ]

  Format(layout, lookalikes, "-")
}

// The record of LON-24-S-0042-40, with any changes.
pub fn my_record(changes: [(Text, Value)] = []) -> Record {
  var record: Record = Map()
  record["site"] = :text("London")
  record["year"] = :year(2024)
  record["category"] = :text("S")
  record["serial"] = :number(42)
  for (name, value) in changes { record[name] = value }

  record
}

pub fn record_of(known: [(Text, Value)]) -> Record { Map.of_pairs(known) }

// Both of these segments vary in width, so a character between them may belong to either.
pub fn dept_and_serial(groups: [Str], check: [Segment] = []) -> Format {
  layout = [Segment.text("dept", letters, 2, 3), Segment.number("serial", 2, 3)]
  Format(layout[..] + check, groups, "-")
}

pub fn dept_ab(serial: Int) -> Record {
  record_of([("dept", :text("AB")), ("serial", :number(serial))])
}

// Readings and segments come in the verdict's own order.
pub fn summary(format: Format, typed: Str, record: Record = Map()) -> Text {
  match format.check(typed, record) {
    :accepted(reading) => reading.spelling
    :ambiguous(found) => found.readings.map(reading => reading.spelling).join(" or ")
    :disagrees(found) => "wrong {found.segments.join(", ")}"
    :mistyped(found) => "mistyped {found.segments.join(", ")}".trim()
    :unreadable(found) => "can't read {found.segment}"
  }
}
