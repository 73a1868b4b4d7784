# refcode
A Stet package for reference codes with facts in them, such as `LON-24-S-0042`. You describe the segments. It splits a typed code, corrects lookalikes by their position, and compares the facts with the record that the code belongs to.

Add it to your project with `stet add PATH/TO/THIS/FOLDER local/refcode`.

```stet
import local/refcode { Format, Record, Segment }

fn main() {
  segments = [
    Segment.lookup("site", [("LON", "London"), ("OSL", "Oslo")]),
    Segment.year("year"),
    Segment.text("category", refcode.letters, 1),
    Segment.number("serial", 4),
  ]

  format = Format(segments, lookalikes: ["0O", "1I", "2Z", "5S"], separator: "-")

  var record: Record = Map()
  record["site"] = :text("London")
  record["year"] = :year(2024)

  match format.check("l0n z4 5 oo42", record) {
    :accepted(reading) => Console.print(reading.spelling)  // LON-24-S-0042
    :ambiguous(found) => Console.print("which of {found.readings.map(each => each.spelling)}?")
    :disagrees(found) => Console.print("the record has another {found.segments.join(", ")}")
    :unreadable(found) => Console.print("can't read the {found.segment}")
  }
}
```

demo/main.stet is a longer program, which meets each verdict.

## Segments
| Segment | What it holds | In a record |
|-|-|-|
| `Segment.text("batch", "ABC123", 2, max_width: 3)` | Two or three of those characters. An alphabet lists each one, and has no ranges. `refcode.letters` and `refcode.digits` are ready made. | `:text("A1")` |
| `Segment.one_of("size", ["S", "XL"])` | One of those spellings. With just one, it's a fixed prefix. | `:text("XL")` |
| `Segment.lookup("site", [("LON", "London")])` | The same, with what a record calls each. | `:text("London")` |
| `Segment.year("year")` | A year's last two digits. Add `width: 1` or `3` for other endings, or `4` for the whole year. | `:year(2024)` |
| `Segment.number("serial", 1, max_width: 6, pad_to: 4)` | One to six digits, spelled with at least four. Add `alphabet: "0123456789ABCDEF"` for another base. | `:number(42)` |

A format's `separator` goes between the segments of the standard spelling, and `segment.preceded_by("/")` changes it for one. Typed codes may leave it out, or use a space, a dash, `/`, `.` or `_`. A typed separator always ends a segment.

Each of the `lookalikes` is a group of characters that may be confused. The wrong case is always corrected. A description that makes no sense fails with a `FormatError`.

## Verdicts
| Verdict | When | What it has |
|-|-|-|
| `:accepted` | Just one reading agrees with the record. | Its standard `spelling`, its `parts`, `fact(name)` and `corrections()`. A year's fact has `could_be(2024)` and `between(1900, 2099)`. |
| `:ambiguous` | Several do. | Their `readings`. |
| `:disagrees` | None does. | The `segments` that disagree, and the `closest` readings with both sides of each conflict. |
| `:unreadable` | There's no reading at all. | The `segment` that's likeliest to be mistyped. |

A segment that the record leaves out isn't compared, so `format.check(typed)` just decodes. A record with an unknown name, or a value of the wrong kind, fails with a `RecordError`.

A verdict lists up to `max_listed` readings, 20 by default, and `has_more` says whether there are others. That never changes the verdict itself.

A check takes about 10 µs for a format like the one above. The time grows with the number of ways to split the code: ten segments of one to four characters, all in one alphabet, can have 116,000 splits, which took 0.14 s.

## What's proved
- Correcting a segment never replaces a character that is legal in its position. Any other only becomes a legal character that is its other case, or a declared lookalike of either case.
- The search finds every split in which each segment can be read, and no other. If one of them needs no lookalikes, none that needs them is kept.
- A two-digit year agrees with that year of every century, and with no other year from 0 on. Text and numbers agree only if they're equal.
- `check` never accepts a reading with a fact that disagrees with the record.
- Of the readings that were found, a code is accepted exactly when one agrees with the record, and is ambiguous exactly when several do.

## What's only tested
The rest is tested by examples, and against a slow model that lists every code of 10,000 small random formats. That includes:
- which characters are legal at a position, what their other cases and declared lookalikes are, which need a lookalike, and whether a segment can be read
- the choice among splits that all need lookalikes
- turning splits into readings, with their facts and standard spellings, and losing none that matters
- that a standard spelling reads back with the same facts
- years of one, three or four digits
- which segment is blamed

Indexes and arithmetic that the compiler can't prove safe are checked at run time.
