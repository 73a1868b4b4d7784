# refcode
A Stet package for reference codes with facts in them, such as `LON-24-S-0042-40`. You describe the segments. It issues a code from a record, with check characters if you like. It splits a typed code, corrects lookalikes by their position, tests the check, and compares the facts with the record that the code belongs to.

Add it to your project with `stet add PATH/TO/THIS/FOLDER local/refcode`.

```stet
import local/refcode { Format, Record, Segment }

fn main() {
  segments = [
    Segment.lookup("site", [("LON", "London"), ("OSL", "Oslo")]),
    Segment.year("year"),
    Segment.text("category", refcode.letters, 1),
    Segment.number("serial", 4),
    Segment.check("check", :mod_97),
  ]

  format = Format(segments, lookalikes: ["0O", "1I", "2Z", "5S"], separator: "-")

  var record: Record = Map()
  record["site"] = :text("London")
  record["year"] = :year(2024)
  record["category"] = :text("S")
  record["serial"] = :number(42)

  Console.print(format.issue(record))  // LON-24-S-0042-40

  // It has lookalikes, the wrong case, and the year in full.
  match format.check("l0n zo24 5 oo42 4o", record) {
    :accepted(reading) => Console.print(reading.spelling)  // LON-24-S-0042-40
    :ambiguous(found) => Console.print("which of {found.readings.map(each => each.spelling)}?")
    :disagrees(found) => Console.print("the record has another {found.segments.join(", ")}")
    :mistyped(_) => Console.print("please type it again")
    :unreadable(found) => Console.print("can't read the {found.segment}")
  }
}
```

demo/main.stet is a longer program, which meets each verdict of a format with no check.

## Segments
| Segment | What it holds | In a record |
|-|-|-|
| `Segment.text("batch", "ABC123", 2, max_width: 3)` | Two or three of those characters. An alphabet lists each one, and has no ranges. `refcode.letters` and `refcode.digits` are ready made. | `:text("A1")` |
| `Segment.one_of("size", ["S", "XL"])` | One of those spellings. With just one, it's a fixed prefix. | `:text("XL")` |
| `Segment.lookup("site", [("LON", "London")])` | The same, with what a record calls each. | `:text("London")` |
| `Segment.year("year")` | A year's last two digits, which may be [typed in full](#years-in-full). Add `width: 1` or `3` for other endings, or `4` for the whole year. | `:year(2024)` |
| `Segment.number("serial", 1, max_width: 6, pad_to: 4)` | One to six digits, spelled with at least four. Add `alphabet: "0123456789ABCDEF"` for another base. | `:number(42)` |
| `Segment.check("check", :mod_97)` | Check characters, which come last. They cover all the other segments, or those that you name, as in `covers: ["year", "serial"]`. | Never |

A format's `separator` goes between the segments of the standard spelling, and `segment.preceded_by("/")` changes it for one. Typed codes may leave it out, or use a space, a dash, `/`, `.` or `_`. **But a character that any segment could hold, even as a lookalike, is no separator anywhere in the code.** With `NEW YORK` listed beside `OSLO`, `OSLO 24 0042` is unreadable. With a site, a year, a serial of one to four digits and the lookalikes `1/`, `LON/24/42` is accepted as `LON-12-4142`.

A typed separator always ends a segment. Give the format one if more than one segment varies in width, or two codes such as `1-23` and `12-3` may get the same standard spelling.

A letter or digit of a separator, in any script, is only dropped in that separator's own place, just before its segment. There it may be left out, repeated or in the other case. So with a year that's preceded by `INV-`, `inv 24 1042` and `24-1042` are accepted as `INV-24-1042`, but `INV-24-I042` is unreadable.

Each of the `lookalikes` is a group of characters that may be confused. The wrong case is corrected too, wherever the typed one isn't legal. A description that makes no sense fails with a `FormatError`.

A character that's legal in its position is never replaced, and in a list of spellings it's legal if any spelling of that length has it there. So beware that with `LON` and `S01` listed, `L0N` is unreadable, even if you declared `0O`.

If a code can be split in several ways, those that are closest to what was typed count. Keeping a character is closest. Next come its other case and the lookalikes that you declared for it as typed, which are equal. Last come the lookalikes of its other case. A split only loses to one that's at least as close at every character, and closer at one. So with two or three capitals, then two or three digits, and `1l` and `5S` declared, `ABl12` is `AB-112` or `ABL-12`, but `abs12` is only `ABS-12`.

## Years in full
Where a year of two digits belongs, four digits that begin with 19 or 20 are read too, with no separator among them. With the format and the record above:

| Typed | Verdict |
|-|-|
| `LON-2024-S-0042-40` or `LON2024S004240` | Accepted as `LON-24-S-0042-40`, with no corrections |
| `LON-2O24-S-0042-40` | The same, with one correction |
| `LON-1924-S-0042-40` | Disagrees in year, since all four digits are compared with the record |
| `LON-2024-S-0042-37` | Mistyped, since the check only covers `24` |
| `LON-2124-S-0042-40` | Unreadable in year |

The year's spelling and its fact keep two digits, and its part's `full_year` has all four. Each of several years may be short or in full, so with two in a row, `192024` is ambiguous between `19/24` and `20/24`. A year of one, three or four digits is only read at its own width.

A code gets no year in full exactly when it's *typed as printed*, whether or not its check is right. That means that it can be split with short years so that every segment is typed exactly in its standard spelling, with some separator wherever the standard spelling has one between two segments. Otherwise a year in full competes like any other reading. The text can't always show which was meant, so there are two limits:

- **A year in full is missed if the text is also another code as printed.** With a year, a serial of one to four digits and no separator, `20241` is only 2020 and 241, whatever the record says. With Luhn too, `202410` is mistyped, though 2024 and 1 is issued as `2410`. There a year in full has neither the spelling nor the check of its short form, unless it's typed with a separator, as in `2024-1-0`.
- **A code that isn't typed as printed may also be read with a year in full, even if each character is right.** So codes of 2019 and 2020 that are typed without their separators may need a record. With a site, a year and a serial of one to six digits, padded to four, `LON20240042` is ambiguous between `LON-20-240042` and `LON-24-0042`.

## Check characters
A check is worked out from the covered segments' standard spellings, in the format's order and without separators. A to Z count as 10 to 35. A format is refused if a covered segment allows a character that the scheme can't cover.

| Scheme | Its check | It covers | It catches | It misses |
|-|-|-|-|-|
| `:luhn` | One digit, as on payment cards | 0 to 9 | Any one wrong digit, and most swaps of neighbors | `09` for `90`, twins such as `22` for `55`, any swap across one digit, as in `123` for `321`, and about 1 in 10 other mistakes |
| `:mod_97` | Two digits, by ISO 7064 MOD 97-10 | 0 to 9, A to Z | One digit for another, one letter for another, and a swap of two neighboring digits or two neighboring letters | Some letters for digits, as in `1A` for `13`, some swaps of a letter and a digit, as in `1B` for `B1`, and about 1 in 97 other mistakes |
| `:mod_37` | A digit, a capital or `*`, by ISO 7064 MOD 37-2 | 0 to 9, A to Z | Any one wrong character, and any swap of neighbors | Two mistakes that cancel, as in `12` for `20`, and about 1 in 37 other mistakes |

No scheme notices a zero that's added or lost at the very start of what it covers, or a mistake in a segment that it doesn't cover.

**If the check is left off, the end of a serial of varying width may be taken for it.** Had the serial above allowed one to four digits, padded to four, `LON-24-S-4240` would be accepted as `LON-24-S-0042-40`. Fixed widths prevent that, unless the year is typed in full too: `LON2024S0090` is accepted as `LON-20-Z-4500-90`. A record with the serial catches both.

Varying widths can let one wrong character through, too. Where separators are left out, another split may pass. And a number's standard spelling drops zeros beyond its padding, so with two numbers of one or two digits and Luhn, `1-93-3` typed as `1-03-3` is accepted as `1-3-3`. Padding a number to its full width prevents that slip. A wrong digit never passes as part of a year in full if the code is still [typed as printed](#years-in-full), but it may otherwise, as when its separators are left out. With fixed widths, none of these can happen to a code whose years are short.

## Issuing
`format.issue(record)` gives the standard spelling of a record's code, in any format. A year is shortened to its width, and a meaning gets the first spelling that's listed for it. A segment that lists just one spelling needs no value. Values are never corrected, even in case, and text and numbers are never cut to fit.

| It fails with | When |
|-|-|
| A `RecordError` | The record has an unknown name, a value of the wrong kind, or a value for the check. |
| `IssueError.missing_value(name)` or `IssueError.no_spelling(name)` | Otherwise, for the first segment that has no value, or no spelling that agrees with its value. |
| `IssueError.ambiguous` | Otherwise, the code would be ambiguous when checked with no record. |

## Verdicts
Only the readings that pass count, which are those with exactly the right check. With no check segment, they all pass. A check can settle an ambiguity, but it never repairs a character, and has no say in which splits count.

| Verdict | When | What it has |
|-|-|-|
| `:accepted` | Just one reading agrees with the record. | Its standard `spelling`, its `parts`, `fact(name)` and `corrections()`. A year's fact has `could_be(2024)` and `between(1900, 2099)`. |
| `:ambiguous` | Several do. | Their `readings`. |
| `:disagrees` | None does. | The `segments` that disagree, and the `closest` readings with both sides of each conflict. |
| `:mistyped` | There are readings, but none passes. | No spelling, so that nobody copies a wrong code. Its `segments` are those that disagree in the closest readings, or none if one agrees. |
| `:unreadable` | There's no reading at all. | The `segment` that's likeliest to be mistyped. Where separators are misplaced, that's a guess. |

A segment that the record leaves out isn't compared, so `format.check(typed)` just decodes. A bad record fails with a `RecordError`, as in issuing.

A verdict lists up to `max_listed` readings, 20 by default, and `has_more` says whether there are others. That never changes the verdict itself.

Checking a code takes about 10 µs for a format like the one above without its check segment, and twice that with it. Time and memory grow with the number of ways to split the code, and there's no limit on that. With segments of one to four characters, all in one alphabet and typed without separators, ten took 0.13 s and 55 MB, and thirteen took 11 s and 3.4 GB, or 31 s for letters in the wrong case. It's slower still if many splits each keep characters that the others replace: with letters and digits by turns, ten such segments took 1 s, and twelve took 50 s. Narrow widths keep checking cheap: thirteen segments of one or two digits took 5 ms.

A check segment adds about 15 to 20 µs for each valid split of such a code, so ten segments in one alphabet took 1.6 s. The number of readings in a split doesn't matter: forty characters that may each be an O or a Q took 0.3 ms. Each character takes about 1 KB while it's checked.

A long list costs time and memory once, when it's described, so keep the format and use it again. With 42,000 ZIP codes, that took under 50 ms, and the whole program took 23 MB. Issuing or checking a code then takes about as long as with a text segment, also with lookalikes or the wrong case: 50,000 codes with a check were issued and checked in 2.5 s. Spellings of three to twelve letters, typed sloppily and without separators, took twice as long, since each width is tried. But characters that may each stand for several legal ones cost time for every listed spelling that they could make. With a `?` that may be any digit, a ZIP code with one took 0.04 ms, with two 0.3 ms, with three 5 ms and with five 0.3 s.

A year in full takes about as long as a short one. But each year that could be read either way may double the splits: twenty years in a row, typed as thirty `20`s without separators, took 1.4 s.

## What's proved
These hold for every format, text and record. The numbers are those of the rules in NOTES.md, which also says what's legal in a position.

A *split* is a way to cut the typed code into its segments that drops no letter or digit out of place, and a *reading* is what a split says once it's corrected. A reading *passes* if its check is right, or the format has none. A code is *correct as typed* if some split needs no character replaced.

**The rules only cover the readings that count, and the one that was meant may not be among them.** A split doesn't count if a closer one beats it. Nor does one with a year in full, if the code is [typed as printed](#years-in-full). The record can't bring either back. Typing a separator between every two segments prevents both.

Of `check`:

- **Checks (7).** Every reading that a verdict accepts or lists has exactly the check that its scheme defines for the covered spellings. A code is mistyped exactly when it has readings and none passes, which takes a check segment.
- **Corrections (1, 2).** In every reading that a verdict lists, a character is only replaced if it's illegal in its position. It becomes a legal one that is its other case, or a declared lookalike of either case. Each replacement is listed.
- **Correct codes (1).** A code that's correct as typed is never unreadable, and no reading of it replaces anything, whatever the record says.
- **Typed as printed (10).** No reading of a code that's typed as printed has a year in full, whatever its check. In any other code, a split with a year in full counts just as others do.
- **Closest splits (5).** Splits are compared by the three ranks under [Segments](#segments), whatever the record says. A split is only beaten by one that's at least as close at every character, and closer at one. So a reading that only needs changes of case, or lookalikes declared for the characters as typed, only loses to a split that keeps every character that it keeps, and more.
- **Years (3).** A year of one, two or three digits agrees with every year from 0 on that ends in them, and with no other. One of four digits agrees only with itself. `between` lists just those years in its range. Text and numbers agree only if they're equal.
- **Years in full (4).** A `full_year` is from 1900 to 2099, and belongs to a year of two digits. It's only accepted if the record has that very year, or none.
- **Short or in full (10).** Once four digits are read as a year in full, they have the same standard spelling and fact as their last two, and the same check is right. That's the only part of this comparison that's proved. The whole code may get another verdict than it does with its short year, since it may be split in another way.
- **Facts (4).** A reading has a part for each segment, in its standard spelling, with the fact that this spelling says. None of an accepted reading's facts disagrees with the record. `fact(name)` and `corrections()` give what the parts hold.
- **Blame (4).** A disagreement names a segment exactly if it's wrong in one of the closest readings that pass, listed or not. The listed ones are among the closest, and come with their conflicts. A mistyped code names a segment exactly if it's wrong in one of the closest of all its readings.
- **Ambiguity (5).** Of the readings that count and pass, a code is accepted exactly when one agrees with the record, and is ambiguous exactly when several do. Readings that spell every segment alike are one. An ambiguity lists at least two that agree, and all of them unless there are more than `max_listed`, when it says `has_more`.
- **Unreadable codes.** A code is unreadable exactly when no split can be read.
- **Reading back (6).** Take a standard spelling whose check, if any, is right, and a record that its facts agree with. It's accepted with those facts, or else it's ambiguous, and they're listed unless it says `has_more`.
- **Separators.** A character is dropped exactly if it's a space, a dash, `/`, `.`, `_` or in one of the format's separators in either case, and can't be read as a character of any segment. But a letter or digit after the last segment never is.
- **Letters and digits (11).** In every reading that a verdict lists, each typed letter or digit is read into a part, or is dropped just before a segment whose own separator has it. A part's standard spelling has all that's read into it, but for a year's century or a number's leading zeros.
- **Records.** `check` fails exactly when the record has an unknown name, a value of the wrong kind, or a value for the check.

Of `issue` and the schemes:

- **Issued codes (8).** An issued code is accepted just as it's spelled, with its own record or with none. Its facts agree with the record, its check is right, and it uses the first spelling that's listed for a meaning. That it has no second reading is checked on every call.
- **Refusals.** `issue` fails with a `RecordError` exactly when `check` would. Otherwise it names the first segment whose value is missing or has no spelling, if there is one, and says which. It only fails as ambiguous if the record's code is.
- **One wrong character (9).** Under Luhn or mod 37, changing any one of the covered characters always changes the check. That's about the characters of standard spellings. So it doesn't cover the century of a year in full, and with varying widths a code with one wrong character [may still be accepted](#check-characters).

The claims are on `Format.check` in src/formats.stet, on `Format.issue` in src/issuing.stet, and in src/schemes.stet and src/full_years.stet. The terms of `check`'s are in src/rules.stet and src/reading_back.stet. Which splits are valid is defined in src/splitting.stet, and the ranks in src/slips.stet.

## Where the proofs stop
- They're about calls that return. That `check` and `issue` don't panic is only tested, and nothing is proved about their time or memory. Indexes, arithmetic and conditions that the compiler can't prove safe are checked at run time.
- They start from a `Format`. It's proved to keep the segments, separators and lookalikes that it's given, and a `Segment` to have the name, alphabet, widths, padding, spellings, scheme and covered names that you described. No format has a check that isn't last, covers nothing, names anything but an earlier segment, or covers a character that its scheme can't. Beyond that, which numbers, lists and formats are refused is only tested.
- They take Stet's own libraries' word for what a space, a dash, a letter, a digit and a character's other case are. A test compares the common separators with a written list, over all of Unicode.

## What's only tested
Besides those:
- a disagreement's `has_more`, and that it lists as many readings as `max_listed` allows, and none twice
- that a format of only A to Z and digits gives the same verdict in either case, unless a year could be read both short and in full
- that years in full don't make `issue` refuse any more codes as ambiguous, and that a conflict shows all four digits
- the order of a reading's corrections, and of the years from `between`
- that `between` is quick on a wide range with few years to list, and `check` on one very long segment
- that `check` is quick on a code with a check segment and very many readings
- that a long list is quick to describe and to use, which test/speed.sh times, and that its readings come in the order that they're listed
- what mod 97 catches, which swaps each scheme catches, and the examples of what they miss
- which segment an unreadable code names, which error a bad record gets, and how facts and errors are printed

There are examples of each, and two slow models. One lists every code of 10,000 tiny random formats. The other compares whole verdicts on 5,000 wider ones, with long segments, other bases, both cases and many separators, on 2,000 whose listed spellings are easily confused, on 3,000 where changes of case compete with lookalikes, on 3,000 with a check segment, on 5,000 where years may be in full, and on 4,000 whose separators have letters and digits. Every letter of Unicode is also tried in the wrong case.
