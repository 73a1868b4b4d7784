// Checks the asset tags that were typed in during a stocktake against the asset register.
import refcode { Format, Record, Segment, Verdict }

data Asset { site: Text, bought: Int, category: Text? = none }

fn tag_format() -> Format {
  segments = [
    Segment.lookup("site", [("LON", "London"), ("OSL", "Oslo")]),
    Segment.year("year"),
    Segment.lookup("category", [("P", "printer"), ("P3", "3D printer"), ("S", "screen")]),
    Segment.number("serial", 1, max_width: 4, pad_to: 4),
  ]

  Format(segments, lookalikes: ["0O", "1Il", "2Z", "5S", "8B"], separator: "-")
}

fn record_of(asset: Asset) -> Record {
  var record: Record = Map()
  record["site"] = :text(asset.site)
  record["year"] = :year(asset.bought)
  if asset.category is some(category) { record["category"] = :text(category) }
  record
}

fn describe(verdict: Verdict) -> Text {
  match verdict {
    :accepted(reading) => reading.spelling
    :ambiguous(found) => {
      listed = found.readings.map(reading => reading.spelling).join(" or ")
      "could be {listed}{if found.has_more { " or others" } else { "" }}"
    }
    :disagrees(found) => {
      // With several equally close readings, none of them is the one to quote.
      [only] = found.closest else return "check the {found.segments.join(" and the ")}"
      only.conflicts
        .map(
          wrong => "the {wrong.segment} is {wrong.in_code}, but the record has {wrong.in_record}"
        )
        .join("; ")
    }
    :mistyped(_) => "mistyped, so type it again"
    :unreadable(found) => "can't read the {found.segment}"
  }
}

fn main() {
  format = tag_format()
  stocktake = [
    ("l0n z4 5 oo42", Asset { site: "London", bought: 2024 }),
    ("0SL99S7", Asset { site: "Oslo", bought: 1999 }),
    ("OSL-23-S-0007", Asset { site: "Oslo", bought: 2024 }),
    ("LON24P312", Asset { site: "London", bought: 2024 }),
    ("LON24P312", Asset { site: "London", bought: 2024, category: "3D printer" }),
    ("LON-24-X-0042", Asset { site: "London", bought: 2024 }),
  ]

  for (typed, asset) in stocktake {
    Console.print("{typed.pad_end(15)}{describe(format.check(typed, record_of(asset)))}")
  }
}
