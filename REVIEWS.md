# Reviews

## 2027-01-08, at 2a5e02e
One bug, and four gaps for the owner. Unless it says otherwise, a format below has the lookalikes `0O`, `1I`, `2Z` and `5S`, and its `year` has two digits.

### What I tried
- README.md's example from another project, and the ticket's register and season.
- 150,000 sloppy codes, built from known answers in 12,500 random formats, against a model that I wrote from NOTES.md. Every verdict matched, with its readings, `has_more` and the segments that disagree. So what follows comes from the rules, and not from code that strays from them.
- Chosen codes before and after years in full (3562e19), for answers and times. A short code of the register takes about as long as it did.
- Empty and doubled codes, odd Unicode, a million characters, the largest and smallest Ints, and lookups of 100,000 spellings. Nothing panicked. One thing was slow, which I don't count as real input: with `?` declared like every digit, `?????` took 38 s in a lookup of 100,000 numbers.

### Bug: a year in full beside a number of varying width is read as another record's code
**Input.** The format has the register's `site`, a `year`, `Segment.number("serial", 1, max_width: 6, pad_to: 4)` and the separator `-`. London, 2024, 42 is issued as `LON-24-0042`. Check `LON20240042`.

**Right answer.** With that record, it's accepted as `LON-24-0042`, as `LON240042` is. With none, it's ambiguous between that and `LON-20-240042`. SPEC.md says so of a code with two valid segmentations. The ticket says that a year in full is read "in every format", that separators may be left out, and that the reading is judged by the record "like any other, and may be one side of an ambiguity". Rule 10 asks for the same standard spelling.

**What it did.** With no record, or just the site, it's accepted as `LON-20-240042`, with no corrections and no warning. With its own record it disagrees in year and serial, though the worse-typed `lon20240042` is accepted as `LON-24-0042`.

- The same happens with the year last. With a serial of one to four digits, a year and `/`, `422024` for `42/24` is accepted as `4220/24`.
- A check may not help. With the year and serial above and Luhn, 1998, 42 is issued as `98-0042-6`, and `199800426` is accepted as `19-980042-6`. Each of 1998's serials from 0 to 9999 was accepted as another code in that way, and disagreed with its own record.

This is the second open question in NOTES.md, and README.md describes it. I count it as a bug because the ticket asks for the opposite, and the reason given doesn't reach these formats: none of them issues a code without separators, so rule 8 isn't at stake, and both readings keep every character. Where a format does issue the very text, as with `20241`, rules 8 and 10 really conflict, and that's for the owner.

### Gaps for the owner to decide
The rules allow each of these. But with no record to compare, the first three give another record's code with no warning.

1. **One wrong digit now gets past Luhn where it never did.** Take a `year`, a serial of one to four digits padded to four, Luhn and no separator. 2024, 497 is issued as `2404978`. Typed as `2004978`, it used to be mistyped, and is now accepted as `0400978`, since it's read as 2004 in full. Of 90,027 one-digit slips in codes of 2020, 7,130 were accepted as another code, and 1,429 of as many for 2024. Before years in full, none was. Should a code that's legal with its short year, but has the wrong check, be accepted with a year in full?
2. **A year in full that nobody typed can beat a declared lookalike.** Take a `year`, a `category` of one capital, a `batch` of one to three capitals or digits, and `-`. `20-S-1AB` typed as `2051AB` used to be recovered. It's now accepted as `51-A-B`, and disagrees with its own record. Likewise `LON205OO42`, typed for `LON-20-S-0042`, is accepted as `LON-50-O-0042` if the register has no check and a serial of one to four digits padded to four. That follows from a century counting as no slip when splits are ranked. Should these be ambiguous?
3. **A check that's left off can be made up from the serial.** README.md's `LON-24-S-4240` does as it says. But fixed widths don't prevent it if the year is in full: in the ticket's own register, `LON2024S0090` is accepted as `LON-20-Z-4500-90`. That happens for 100 of the 10,000 serials.
4. **A wrong century is only caught by a record.** `LON-1924-S-0042-40` is accepted with none, and disagrees with a record of 2024. That's the first open question in NOTES.md, and it seems right to me.

README.md's other warnings held as written: `L0N` beside `S01`, the time for many splits, and `1-03-3`, which the owner has already accepted.

## 2027-01-08, a second review, at 91d9e7e
One bug, which is of speed, and four gaps for the owner. The code hasn't changed since the review above, so its findings still stand. Unless it says otherwise, a format below has the separator `-`, a `year` of two digits, and a `serial` of one to four digits padded to four.

### What I tried
I kept to what the review above says little about, and called the package from another project.

- 12,000 random descriptions against a model of my own, with every scheme, partial `covers`, `preceded_by`, letters as separators, and alphabets with punctuation or other scripts. It matched on which are refused, on 25,000 calls of `issue` with their checks and errors, and on reading each issued code back.
- 110,000 damaged codes in those formats. The model matched on which are unreadable, and on the segment that each names. Nothing panicked.
- Pasted text, segments that are left out, and lists in mixed case. An invisible character or a minus sign (U+2212) makes a code unreadable, as the rules say.
- A `const` format, one format used by 200 tasks, and 18-digit numbers under each scheme. They also work as JavaScript and, but for the tasks, which couldn't run here, as Wasm.
- Times as a list grows, and as `max_listed` does. With no check segment and 2^40 readings, a limit of a million took 1.7 s even though the record settled it, which I don't count as real input.

### Bug: with a long list of spellings, a batch of correct codes takes minutes
**Input.** The format has a `zip`, a `year`, a serial of exactly four digits and a mod 97 check. `zip` lists 42,000 spellings of five digits, about as many as there are US ZIP codes. I used the even numbers from `01000` up. Check 50,000 issued codes such as `01000-24-0000-27`, each typed exactly and with its own record.

**Right answer.** All are accepted within a few seconds. Each has one split and nothing to correct. README.md gives about 20 µs for such a code, and its warnings on time never mention the length of a list. With `zip` as a text segment of five digits, the same batch gets the same verdicts in 1.1 s.

**What it did.** The verdicts were right, but took 147 s, or 3 ms each. `issue` is as slow. In README.md's format, a code took 25 µs with 2 sites, 0.13 ms with 1,000, 0.9 ms with 9,000 (about the world's airports) and 20 ms with 110,000. One code at a time is still quick enough for a person, so this hurts imports and bulk issuing. Unlike the slow lookup in the review above, it needs no odd lookalikes or typing.

### Gaps for the owner to decide
The rules allow each of these. But with no record to compare, the first three give another record's code with no warning.

1. **Any segment that's left out can be made up from a serial of varying width.** README.md only warns of that for the check. With a site, a year and a serial, `LON-1234` is accepted as `LON-12-0034`, with no corrections. With a category of one capital too, and `0O`, `LON-24-0042` is accepted as `LON-24-O-0042`. A check may not help: with a year, a serial and Luhn, all 10,000 codes of 2024 were accepted without their year, as `9999-4` is as `99-0099-4`. Should README.md's warning cover every segment?
2. **A letter in a separator is dropped wherever it's typed.** With `preceded_by("INV-")` on the year and no lookalikes, `INV-24-1042` typed as `INV-24-I042` is accepted as `INV-24-0042`, with no corrections. Declaring `1I` gets the format refused. With two numbers preceded by `S` and `E`, `E02S01` is accepted as `S02E01`. A prefix that's a `one_of` is safe, and calls the first code unreadable. Should a separator with letters be refused, or only be dropped in its own place?
3. **A common separator silently stops being one, in the whole code, once any segment could hold it.** NOTES.md and README.md's proved rules say so, but its Segments section says without exception that a space, a dash, `/`, `.` or `_` may be typed. With a site, a year, a serial and the lookalikes `1/`, `LON/24/42` is accepted as `LON-12-4142`. With three digits and then a version of digits and dots, `001.1.2` is accepted as `001-.1.2`. And once `NEW YORK` is listed beside `OSLO`, `OSLO 24 0042` is unreadable, and so is `OSLO-24-0042` with a space after it. Should such a code be read both ways, or README.md warn of it?
4. **The wrong case isn't "always corrected", as README.md has it, in a list of mixed case.** With `Lon` and `ROM` listed, `LON` and `rom` are both unreadable. That's the rule for `L0N` beside `S01`, which the owner has accepted, but here it needs no lookalike.
