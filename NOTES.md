# Notes

## Open questions
- **May two codes have the same standard spelling?** With two numbers of one or two digits and no separator, which is the default, `1-23` and `12-3` are both accepted as `123`. We allow it, since the spec expects codes with two segmentations, so whoever stores only the spelling can't tell them apart. The alternative is to put a separator in a spelling that would be ambiguous.
- **Should the wrong case beat a lookalike?** With two or three letters and then two or three digits, and `1l` declared, `ABl12` is `ABL 12`. It's never `AB 112`, even for that record, though the l is legal in neither. We say yes, so that a code in small letters splits as it does in capitals. The alternative is to call it ambiguous.
- **Should `check` give up on a code with millions of splits?** It has no limit and lists them all, so a format with many variable segments in one alphabet can run out of memory (README.md has figures). The alternatives are a limit with an error of its own, or a new search that doesn't list them.
- **Is a character "legal in its position" if it's legal in one split and not in another?** With two or three letters and then two or three digits, `ABS12` is `ABS 12` as typed, and `AB 512` if the S is replaced. We say that it's legal, since otherwise one record's correct code could pass for another's. So a split isn't valid if another needs lookalikes in only some of the same places, or in none, and the record can't bring it back. The same goes for a change of case, among splits with the same lookalikes: with capitals and then small letters, `ABc` is `AB c`, and never `A bc`.
- **What's legal at a position of a segment that lists its spellings?** We say whatever any spelling of that length has there. So with the sites `LON` and `S01`, `L0N` is unreadable, since its 0 may not be replaced.
- **May a separator be typed inside a segment?** We say no, since `LON-2-4042` has more likely lost a digit than meant `LON-24-042`.

## Rules that must always hold
1. A character that is legal in its position is never replaced.
2. Any other character only becomes its other case or a lookalike that I declared for either case, and only one that is legal there.
3. A shortened year agrees with every full year that it could stand for, and with no other.
4. A code is never accepted if a fact in it disagrees with my record, and I'm told which segment does.
5. A code that can be read in two ways is reported as ambiguous, unless my record rules one out.
6. A standard spelling can always be read back with the same facts, though it may have other readings too.

## Other rules
- A split is judged by the readings that it really has: it's valid if one of them is beaten by no reading of any split, and then all of them count.
- Splits that need lookalikes in different places are all valid, even if one needs fewer. So are those with the same lookalikes, if each changes the case of a character that the other leaves alone.
- A split that does without one of another's lookalikes, and has no others, wins even if it changes the case of more characters.
- A character that may stand for several gives a reading for each, and the record can choose among them.
- The lookalikes of a character's other case are only tried if neither that case nor a lookalike of its own is legal.
- Two characters are cases of each other if either becomes the other. So where both I and İ are legal, an i may be either.
- Groups of lookalikes don't chain: with `0O` and `OQ`, a Q is never a 0.
- Splits that give every segment the same standard spelling are one reading.
- A number's standard spelling drops any leading zeros beyond its padding.
- A number segment is refused if its largest value doesn't fit in an Int. That allows 18 decimal digits.
- A negative year agrees with no code.
- A record's text is compared exactly, case included. Two spellings of a lookup may have one meaning.
- A character that's in some segment's alphabet, or could be corrected to one that is, never counts as a separator. A format whose own separator has one is refused.
- Repeated separators, and those at either end of a typed code, are ignored.
- An unreadable code names the first segment that can't be read from the left. But its groups are read one by one if it has a group for each segment, or if it has the standard spelling's groups and only one of them is at fault.
- The closest readings are those that disagree in the fewest segments, and a tie reports them all.
- A character is a Unicode code point, and text isn't normalized.
