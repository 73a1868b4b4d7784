# refcode
A Stet package for reference codes with facts in them, such as `LON-24-S-0042`. You describe the segments. It splits a typed code, corrects lookalikes by their position, and compares the facts with the record that the code belongs to.

Add it to your project with `stet add PATH/TO/THIS/FOLDER local/refcode`.

```stet
import local/refcode { Format, Record, Segment }

fn main() {
  segments = [
    Segment.lookup("site", [("LON", "London"), ("OSL", "Oslo")]),
    Segment.year("year"),
    Segment.text("category", refcode.letters, 1),
    Segment.number("serial", 4),
  ]

  format = Format(segments, lookalikes: ["0O", "1I", "2Z", "5S"], separator: "-")

  var record: Record = Map()
  record["site"] = :text("London")
  record["year"] = :year(2024)

  match format.check("l0n z4 5 oo42", record) {
    :accepted(reading) => Console.print(reading.spelling)  // LON-24-S-0042
    :ambiguous(found) => Console.print("which of {found.readings.map(each => each.spelling)}?")
    :disagrees(found) => Console.print("the record has another {found.segments.join(", ")}")
    :unreadable(found) => Console.print("can't read the {found.segment}")
  }
}
```

demo/main.stet is a longer program, which meets each verdict.

## Segments
| Segment | What it holds | In a record |
|-|-|-|
| `Segment.text("batch", "ABC123", 2, max_width: 3)` | Two or three of those characters. An alphabet lists each one, and has no ranges. `refcode.letters` and `refcode.digits` are ready made. | `:text("A1")` |
| `Segment.one_of("size", ["S", "XL"])` | One of those spellings. With just one, it's a fixed prefix. | `:text("XL")` |
| `Segment.lookup("site", [("LON", "London")])` | The same, with what a record calls each. | `:text("London")` |
| `Segment.year("year")` | A year's last two digits. Add `width: 1` or `3` for other endings, or `4` for the whole year. | `:year(2024)` |
| `Segment.number("serial", 1, max_width: 6, pad_to: 4)` | One to six digits, spelled with at least four. Add `alphabet: "0123456789ABCDEF"` for another base. | `:number(42)` |

A format's `separator` goes between the segments of the standard spelling, and `segment.preceded_by("/")` changes it for one. Typed codes may leave it out, or use a space, a dash, `/`, `.` or `_`. A typed separator always ends a segment. Give the format one if more than one segment varies in width, or two codes such as `1-23` and `12-3` may get the same standard spelling.

Each of the `lookalikes` is a group of characters that may be confused. The wrong case is always corrected. A description that makes no sense fails with a `FormatError`.

A character that's legal in its position is never replaced, and in a list of spellings it's legal if any spelling of that length has it there. So beware that with `LON` and `S01` listed, `L0N` is unreadable, even if you declared `0O`.

If a code can be split in several ways, those that are closest to what was typed count. Keeping a character is closest. Next come its other case and the lookalikes that you declared for it as typed, which are equal. Last come the lookalikes of its other case. A split only loses to one that's at least as close at every character, and closer at one. So with two or three capitals, then two or three digits, and `1l` and `5S` declared, `ABl12` is `AB-112` or `ABL-12`, but `abs12` is only `ABS-12`.

## Verdicts
| Verdict | When | What it has |
|-|-|-|
| `:accepted` | Just one reading agrees with the record. | Its standard `spelling`, its `parts`, `fact(name)` and `corrections()`. A year's fact has `could_be(2024)` and `between(1900, 2099)`. |
| `:ambiguous` | Several do. | Their `readings`. |
| `:disagrees` | None does. | The `segments` that disagree, and the `closest` readings with both sides of each conflict. |
| `:unreadable` | There's no reading at all. | The `segment` that's likeliest to be mistyped. Where separators are misplaced, that's a guess. |

A segment that the record leaves out isn't compared, so `format.check(typed)` just decodes. A record with an unknown name, or a value of the wrong kind, fails with a `RecordError`.

A verdict lists up to `max_listed` readings, 20 by default, and `has_more` says whether there are others. That never changes the verdict itself.

A check takes about 10 µs for a format like the one above. Time and memory grow with the number of ways to split the code, and there's no limit on that. With segments of one to four characters, all in one alphabet and typed without separators, ten took 0.13 s and 55 MB, and thirteen took 11 s and 3.4 GB, or 31 s for letters in the wrong case. It's slower still if many splits each keep characters that the others replace: with letters and digits by turns, ten such segments took 1 s, and twelve took 50 s. Narrow widths keep a check cheap: thirteen segments of one or two digits took 5 ms.

## What's proved
These hold of what `check` returns, for every format, text and record. The numbers are those of the rules in NOTES.md, which also says what's legal in a position and which splits are valid.

- **Corrections (1, 2).** In every reading that a verdict lists, a character is only replaced if it's illegal in its position. It becomes a legal one that is its other case, or a declared lookalike of either case. Each replacement is listed.
- **Correct codes (1).** A code that's correct as typed is never unreadable, and no reading of it replaces anything, whatever the record says.
- **Closest splits (5).** A split is valid exactly if one of its readings is beaten by no reading of any split, by the three ranks above and whatever the record says. So take a reading that agrees with the record, and only changes case or uses lookalikes declared for the characters as typed. It's accepted, or listed in an ambiguity, unless that says `has_more` or another split keeps all the characters that it keeps, and more.
- **Years (3).** A year of one, two or three digits agrees with every year from 0 on that ends in them, and with no other. One of four digits agrees only with itself. `between` lists just those years in its range. Text and numbers agree only if they're equal.
- **Facts (4).** A reading has a part for each segment, in its standard spelling, with the fact that this spelling says. None of an accepted reading's facts disagrees with the record. `fact(name)` and `corrections()` give what the parts hold.
- **Blame (4).** A disagreement names a segment exactly if it's wrong in one of the closest readings, listed or not. The listed ones are among the closest, and come with their conflicts.
- **Ambiguity (5).** Of all the readings of all the valid splits, a code is accepted exactly when one agrees with the record, and is ambiguous exactly when several do. Readings that spell every segment alike count as one. An ambiguity lists at least two that agree, and all of them unless it says `has_more`, which it only does if there are more than `max_listed`. A code is unreadable exactly when no split can be read.
- **Reading back (6).** Take a standard spelling, and a record that its facts agree with. It's accepted with those facts, or else it's ambiguous, and they're listed unless it says `has_more`.
- **Separators.** A character is dropped exactly if it's a space, a dash, `/`, `.`, `_` or in one of the format's separators in either case, and can't be read as a character of any segment.
- **Records.** `check` fails exactly when the record has an unknown name, or a value of the wrong kind.

The claims are on `Format.check` in src/formats.stet, and their terms are in src/rules.stet and src/reading_back.stet. Which splits are valid is defined in src/splitting.stet, and the ranks in src/slips.stet.

## Where the proofs stop
- They're about calls that return. That `check` doesn't panic is only tested, and nothing is proved about its time or memory. Indexes, arithmetic and conditions that the compiler can't prove safe are checked at run time.
- They start from a `Format`. It's proved to keep the segments, separators and lookalikes that it's given, and a `Segment` to have the name, alphabet, widths, padding and spellings that you described. Which numbers, lists and formats are refused is only tested, and so is `preceded_by`.
- They take Stet's own libraries' word for what a space, a dash and a character's other case are. A test compares the common separators with a written list, over all of Unicode.

## What's only tested
Besides those:
- a disagreement's `has_more`, and that it lists as many readings as `max_listed` allows, and none twice
- that a format of only A to Z and digits gives the same verdict in either case
- the order of a reading's corrections, and of the years from `between`
- that `between` is quick on a wide range with few years to list, and `check` on one very long segment
- which segment an unreadable code names, which error a bad record gets, and how facts and errors are printed

There are examples of each, and two slow models. One lists every code of 10,000 tiny random formats. The other compares whole verdicts on 5,000 wider ones, with long segments, other bases, both cases and many separators, on 2,000 whose listed spellings are easily confused, and on 3,000 where changes of case compete with lookalikes. Every letter of Unicode is also tried in the wrong case.
