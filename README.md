# refcode
refcode is a Stet package for reference codes that have facts in them. In `LON-24-S-0042-40`, those are a site, a year, a category and a serial, and the last two digits are a check. You describe a code's segments once. The package then issues codes from your records, recovers them from sloppy typing, and tells you whether a code agrees with the record that it belongs to.

Add it to your project with `stet add PATH/TO/THIS/FOLDER local/refcode`. This program issues a code, and then checks four attempts at typing it:

```stet
import local/refcode { Format, Record, Segment }

fn main() {
  segments = [
    Segment.lookup("site", [("LON", "London"), ("OSL", "Oslo")]),
    Segment.year("year"),
    Segment.text("category", refcode.letters, 1),
    Segment.number("serial", 4),
    Segment.check("check", :mod_97),
  ]

  format = Format(segments, lookalikes: ["0O", "1I", "2Z", "5S"], separator: "-")

  var record: Record = Map()
  record["site"] = :text("London")
  record["year"] = :year(2024)
  record["category"] = :text("S")
  record["serial"] = :number(42)

  Console.print("issued {format.issue(record)}")

  for typed in ["l0n zo24 5 oo42 4o", "LON-24-S-0087-02", "LON-24-S-0043-40", "LON-24-S-42-40"] {
    answer = match format.check(typed, record) {
      :accepted(reading) => "it's {reading.spelling}"
      :ambiguous(found) => "which of {found.readings.map(each => each.spelling)}?"
      :disagrees(found) => "the record has another {found.segments.join(", ")}"
      :mistyped(_) => "please type it again"
      :unreadable(found) => "can't read the {found.segment}"
    }

    Console.print("{typed}: {answer}")
  }
}
```

It prints:

```text
issued LON-24-S-0042-40
l0n zo24 5 oo42 4o: it's LON-24-S-0042-40
LON-24-S-0087-02: the record has another serial
LON-24-S-0043-40: please type it again
LON-24-S-42-40: can't read the serial
```

demo/main.stet is a longer program, which also meets an ambiguous code.

## Checking a code
`format.check(typed, record)` finds the ways to cut the text into segments, which are its *splits*, and corrects each character by its position. Each result is a *reading*. If the format has a check, only the readings with exactly the right one *pass*, and otherwise they all do. Those that pass are compared with the record, which gives one of five verdicts.

| Verdict | When | What it has |
|-|-|-|
| `:accepted` | Just one reading agrees with the record. | It has that reading's standard `spelling`, `parts`, `fact(name)` and `corrections()`. |
| `:ambiguous` | Several readings agree. | It lists their `readings`. |
| `:disagrees` | No reading agrees. | It names the `segments` that disagree, and lists the `closest` readings with both sides of each conflict. |
| `:mistyped` | There are readings, but none passes. | It has no spelling, so that nobody copies a wrong code. It names the `segments` that disagree in the closest readings, if any do. |
| `:unreadable` | There's no reading at all. | It names the `segment` that's likeliest to be mistyped. |

A segment that the record leaves out isn't compared, so `format.check(typed)` just decodes. A year's fact has `could_be(2024)` and `between(1900, 2099)`. A verdict lists up to `max_listed` readings, 20 by default, and `has_more` says whether there are others.

These slips are recovered:

- **Lookalikes and the wrong case** are corrected wherever the typed character isn't legal. A legal one is never replaced. If there are several splits, only those closest to what was typed count, and neither the record nor the check has a say in that.
- **Separators** may be left out, or typed as a space, a dash, `/`, `.` or `_`, [unless a segment could hold that character](#characters-that-have-two-uses). A typed separator always ends a segment.
- **A separator's letters and digits** may be left out, repeated or in the other case, but only just before their own segment. With a year that's preceded by `INV-`, `inv 24 1042` is accepted, but `INV-24-I042` is unreadable.
- **A year of two digits may be typed in full**, from 1900 to 2099, with no separator among its digits. So `LON-2024-S-0042-40` is accepted as `LON-24-S-0042-40`, with no corrections. The spelling, the fact and the check use two digits. The part's `full_year` has all four, and they all have to agree with the record.

## Issuing a code
`format.issue(record)` gives the standard spelling of a record's code. A year is shortened to its width, and a meaning that has several spellings gets the first. A segment that lists just one spelling needs no value. Values are never corrected or cut to fit. It fails with the first of these that applies:

1. A `RecordError` means that the record has an unknown name, a value of the wrong kind, or a value for the check. `check` fails in the same way.
2. `IssueError.missing_value(name)` or `IssueError.no_spelling(name)` names the first segment that has no value, or no spelling for its value.
3. `IssueError.ambiguous` means that the code would be ambiguous when checked with no record.

## Describing a format
**If you can choose, give your format fixed widths, a separator and a check,** as the example does. That avoids most of the [limits](#limits).

| Segment | What it holds | In a record |
|-|-|-|
| `Segment.text("batch", "ABC123", 2, max_width: 3)` | It holds two or three of those characters. An alphabet has no ranges, but `refcode.letters` and `refcode.digits` are ready made. | `:text("A1")` |
| `Segment.one_of("size", ["S", "XL"])` | It holds one of those spellings. With just one, it's a fixed prefix. | `:text("XL")` |
| `Segment.lookup("site", [("LON", "London")])` | It's the same, with what a record calls each. | `:text("London")` |
| `Segment.year("year")` | It holds a year's last two digits. With `width: 1`, `3` or `4`, it's only read at that width. | `:year(2024)` |
| `Segment.number("serial", 1, max_width: 6, pad_to: 4)` | It holds one to six digits, and is spelled with at least four. Add an `alphabet` for another base. | `:number(42)` |
| `Segment.check("check", :mod_97)` | It comes last, and covers all the other segments, or those in `covers: ["year", "serial"]`. | It has no value. |

A format's `separator` goes between its segments, and `segment.preceded_by("/")` changes it for one. Each of its `lookalikes` is a group of characters that may be confused. A description that makes no sense fails with a `FormatError`.

A check is worked out from the covered segments' standard spellings, in the format's order and without separators. A to Z count as 10 to 35. It can settle an ambiguity, but never repairs a character.

| Scheme | Its check | It covers | It catches |
|-|-|-|-|
| `:luhn` | One digit, as on payment cards | 0 to 9 | Any one wrong digit, and most swaps of neighbors |
| `:mod_97` | Two digits, by ISO 7064 MOD 97-10 | 0 to 9, A to Z | One digit for another, one letter for another, and a swap of two neighboring digits or letters |
| `:mod_37` | A digit, a capital or `*`, by ISO 7064 MOD 37-2 | 0 to 9, A to Z | Any one wrong character, and any swap of neighbors |

## Limits
The text can't always show what was meant. A format with fixed widths, a separator and a check avoids most of these limits, and checking against a full record catches most of the wrong codes that remain.

### Widths that vary
- **A segment that's left out may be made up from a serial of varying width.** With a site, a year and a serial of one to four digits, padded to four, `LON-1234` is accepted as `LON-12-0034`. That goes for a check too. Had the example's serial been like that, `LON-24-S-4240` would be accepted as `LON-24-S-0042-40`. Fixed widths prevent this, unless the year is typed in full: the example accepts `LON2024S0090` as `LON-20-Z-4500-90`. A record with the serial catches all three.
- **One wrong character may get past a check.** Where separators are left out, another split may pass. And a number's standard spelling drops zeros beyond its padding, so with two numbers of one or two digits and Luhn, `1-93-3` typed as `1-03-3` is accepted as `1-3-3`. Padding a number to its full width prevents that slip, and fixed widths prevent both in a code whose years are short.
- **Two codes may share a standard spelling,** as `1-23` and `12-3` would in a format with no separator. The spelling is what's printed, so it never gains one.

### Years in full
A code gets no year in full exactly when it's *typed as printed*, whether or not its check is right. That means that it can be split with short years so that every segment is in its standard spelling, with some separator wherever the standard spelling has one between two segments.

- **A year in full is missed if the text is also another code as printed.** With a year, a serial of one to four digits and no separator, `20241` is only 2020 and 241, whatever the record says. With Luhn too, `202410` is mistyped, though 2024 and 1 is issued as `2410`. There a year in full has neither the spelling nor the check of its short form, unless it's typed as `2024-1-0`.
- **Any other code may be read with a year in full, even if each character is right.** So codes of 2019 and 2020 that are typed without their separators may need a record. With a site, a year and a serial of one to six digits, padded to four, `LON20240042` is ambiguous between `LON-20-240042` and `LON-24-0042`. Such a reading may also let a wrong digit past the check, or beat one that needs a lookalike. With a year, a category and a batch of one to three capitals or digits, `2051AB` is accepted as `51-A-B`, though `20-S-1AB` was meant.

### Characters that have two uses
- **A character that any segment could hold, even as a lookalike, is no separator anywhere in the code.** With `NEW YORK` listed beside `OSLO`, `OSLO 24 0042` is unreadable. With a site, a year, a serial of one to four digits and the lookalikes `1/`, `LON/24/42` is accepted as `LON-12-4142`.
- **In a list, a character is legal if any spelling of that length has it there,** so it isn't corrected. With `LON` and `S01` listed, `L0N` is unreadable, even if you declared `0O`. With `Lon` and `ROM` listed, so is `LON`.

### What a check misses
- Luhn misses `09` for `90`, twins such as `22` for `55`, any swap across one digit, as in `123` for `321`, and about 1 in 10 other mistakes.
- Mod 97 misses some letters for digits, as in `1A` for `13`, some swaps of a letter and a digit, as in `1B` for `B1`, and about 1 in 97 other mistakes.
- Mod 37 misses two mistakes that cancel, as in `12` for `20`, and about 1 in 37 others.
- No scheme notices a zero that's added or lost at the very start of what it covers, a wrong century, or a mistake in a segment that it doesn't cover.

### Misplaced separators
Where separators are misplaced, the segment that an unreadable code names is a guess.

## Timings
Checking a code like the example's takes about 20 µs, or half that with no check segment, whether its year is short or in full. Each character takes about 1 KB while it's checked.

**Time and memory grow with the number of splits, and there's no limit on that.** Narrow widths keep checking cheap. These codes were typed without separators:

| The code | It took |
|-|-|
| Thirteen segments of one or two digits | 5 ms |
| Ten segments of one to four characters, in one alphabet | 0.13 s and 55 MB, or 1.6 s with a check, which adds 15 to 20 µs for each split |
| Thirteen such segments | 11 s and 3.4 GB, or 31 s in the wrong case |
| Ten such segments of letters and digits by turns, where each split keeps characters that others replace | 1 s, and twelve took 50 s |
| Twenty years in a row, typed as thirty `20`s | 1.4 s |
| Forty characters that may each be an O or a Q, which is one split, with a check | 0.3 ms |

**A long list costs time and memory once, when it's described,** so keep the format and use it again. With 42,000 ZIP codes, that took under 50 ms, and the whole program took 23 MB. A code then takes about as long as with a text segment: 50,000 were issued and checked in 2.5 s. Sloppily typed spellings of three to twelve letters took twice as long. But a character that may stand for several costs time for every listed spelling that it could make. A ZIP code with one `?` that may be any digit took 0.04 ms, with two 0.3 ms, with three 5 ms and with five 0.3 s.

## What's proved
These hold for every format, text and record. The numbers are those of the rules in NOTES.md, which also says how close a split is to what was typed. A *listed* reading is one that a verdict accepts or lists.

**They only cover the readings that count, and the one that was meant may not be among them.** A split doesn't count if a closer one beats it, or if it has a year in full and the code is typed as printed. The record can't bring either back. Typing a separator between every two segments prevents both.

- **Corrections (1, 2).** In a listed reading, a character is only replaced if it's illegal in its position. It becomes a legal one that is its other case, or a declared lookalike of either case, and each replacement is listed. If some split needs no replacement, the code is never unreadable, and no reading replaces anything.
- **Facts (3, 4).** A reading has each segment's standard spelling, with the fact that it says, and `fact(name)` and `corrections()` give what its parts hold. No accepted fact disagrees with the record. A shortened year agrees with just the years from 0 on that end in its digits, and `between` lists those. Any other fact has to be equal to the record's, case included.
- **Blame (4).** A disagreement names a segment exactly if it's wrong in one of the closest readings that pass, and those that it lists are among them. A mistyped code names those that are wrong in the closest of all its readings.
- **Ambiguity (5).** A code is accepted exactly when one reading passes and agrees, and is ambiguous exactly when several do. Readings that spell every segment alike are one. An ambiguity lists them all, or else lists `max_listed` and says `has_more`. A code is unreadable exactly when no split can be read.
- **Closest splits (5).** A split is only beaten by one that's at least as close at every character, and closer at one. So a reading that only needs changes of case, or lookalikes declared for the characters as typed, only loses to a split that keeps every character that it keeps, and more.
- **Reading back (6).** A standard spelling that passes, and agrees with the record, is accepted with the same facts. Or else it's ambiguous, and they're listed unless it says `has_more`.
- **Checks (7, 9).** Every listed reading has exactly the check that its scheme defines. A code is mistyped exactly when it has readings and none passes. Under Luhn or mod 37, changing one character of the covered standard spellings always changes the check, though the typed code [may still be accepted](#widths-that-vary).
- **Issuing (8).** An issued code has the record's facts, the right check and a meaning's first spelling. It's accepted just as it's spelled, with its own record or with none. That it has no second reading is checked on every call. `issue` and `check` only fail for the reasons [above](#issuing-a-code), and never pass over a bad record or value.
- **Years in full (4, 10).** A code that's typed as printed gets none, and in any other code a split that has one counts as others do. It's from 1900 to 2099, and is only accepted if the record has that very year, or none. Once it's read, it has the spelling, fact and check of its last two digits, but the whole code may be split in another way than with its short year.
- **Separators (11).** A character is dropped exactly if no segment could hold it, and it's a space, a dash, `/`, `.`, `_` or in one of the format's separators in either case. But a letter or digit after the last segment never is. In a listed reading, a letter or digit is only lost just before a segment whose separator has it, or as a year's century or a number's leading zero.
- **Descriptions.** A format and its segments keep what you described. No format has a check that isn't last, covers nothing, names anything but an earlier segment, or covers a character that its scheme can't.

To audit these, read the claims on `Format.check` in src/formats.stet, on `Format.issue` in src/issuing.stet, and in src/laws.stet. The terms of `check`'s claims start in src/rules.stet, which says where the rest are. Smaller promises are on the functions that they name. You needn't read any file whose name ends in `_proof`.

## What's only tested
The proofs are about calls that return, and take the word of Stet's libraries for what a space, a dash, a letter, a digit and another case are. These are only tested:

- `check` and `issue` don't panic. They're quick on very long segments, very many readings and long lists, and so is `between` on a wide range.
- An unreadable code names the likeliest segment, and a bad record gets the right error. Other descriptions that make no sense are refused.
- A disagreement lists as many readings as it may, none twice, and its `has_more` is right. A conflict shows all four digits of a year in full.
- Corrections, years and a list's readings come in order, and facts and errors print properly.
- A format of only A to Z and digits gives the same verdict in either case, unless a year could be read both short and in full.
- Years in full don't make `issue` refuse any more codes as ambiguous.
- Mod 97 catches what the table says, each scheme catches the swaps that it says, and they miss the examples above.

Besides examples of each, two slow and independent models check whole verdicts: one on 10,000 tiny random formats, and one on 22,000 wider ones. Every letter of Unicode is tried in the wrong case, and the spaces and dashes are compared with a written list.
