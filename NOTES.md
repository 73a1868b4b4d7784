# Notes

## Rules that must always hold
1. A character that is legal in its position is never replaced. A code that's correct as typed is never read as another, whatever the record says, except as rule 10 allows.
2. Any other character only becomes its other case or a lookalike that I declared for either case, and only one that is legal there.
3. A shortened year agrees with every full year that it could stand for, and with no other.
4. A code is never accepted if a fact in it disagrees with my record, and I'm told which segment does.
5. A code that can be read in two ways, with neither closer to what was typed, is ambiguous unless my record or its check rules one out. A reading that some other beats isn't one of those ways, even if that other is ruled out.
6. A standard spelling can always be read back with the same facts, though it may have other readings too.
7. A code is never accepted unless its check is right.
8. Every issued code is accepted just as it's spelled, with its own record or with none.
9. Under Luhn or mod 37, changing any one covered character always changes the check.
10. A code gets no year in full exactly when it's typed as printed, whether or not its check is right. That means that some split with short years has every segment typed exactly in its standard spelling, and some separator typed wherever the standard spelling has one between two segments. In any other code, even one that's correct as typed, a year in full competes like any other reading. It then has the same standard spelling, and the same check is right, as when it's typed short.
11. A typed letter or digit is never dropped, except as a year's century, a number's leading zero, or a separator's own in its own place, which is just before the segment that it precedes.

## Other rules
- In a reading, each typed character has one of three ranks, closest first: it's kept as typed; it becomes its other case, or a lookalike declared for it exactly as typed; it becomes a lookalike that's only declared for its other case.
- One reading beats another if it's at least as close at every character, and closer at one. So two that are each closer somewhere both stand, even if one replaces more.
- A split is valid if one of its readings is beaten by no reading of any split, and then all of its readings count. Neither the record nor the check has a say in which splits are valid.
- So a character that's legal in one split isn't replaced to make another, unless that one is closer at some other character. With capitals and then digits, `ABS12` is never `AB 512`.
- What's legal at a position of a segment that lists its spellings is whatever any spelling of that length has there.
- A character that may stand for several gives a reading for each, and the record can choose among them.
- The lookalikes of a character's other case are only tried if neither that case nor a lookalike of its own is legal.
- Two characters are cases of each other if either becomes the other. So where both I and İ are legal, an i may be either.
- Groups of lookalikes don't chain: with `0O` and `OQ`, a Q is never a 0.
- Splits that give every segment the same standard spelling are one reading.
- Two codes may share a standard spelling. It's what is printed on the paper, so it never gains a separator.
- There's no limit on the number of splits.
- A number's standard spelling drops any leading zeros beyond its padding. They may be typed under a check too.
- A number segment is refused if its largest value doesn't fit in an Int. That allows 18 decimal digits.
- A negative year agrees with no code.
- A record's text is compared exactly, case included. Two spellings of a lookup may have one meaning.
- A character that's in some segment's alphabet, or could be corrected to one that is, never counts as a separator. A format whose own separator has one is refused.
- A typed separator always ends a segment, so `LON-2-4042` is never `LON-24-042`.
- Repeated separators, and those at either end of a typed code, are ignored, apart from letters and digits that are out of place.
- A letter or digit is a character of Unicode's categories L or Nd. So `é`, `年` and `٣` only go in their own place, but `№` and `²` go wherever a dash does.
- A split that would drop a letter or digit out of place doesn't exist, so it beats no other, and doesn't make a code typed as printed.
- In its own place, a separator's letters and digits may come in any order, and any one of them counts as a typed separator.
- An unreadable code names the first segment that can't be read from the left. But its groups are read one by one if it has a group for each segment, or if it has the standard spelling's groups and only one of them is at fault. Then a stray letter on the end of a group, as in `104N-7`, is that group's fault. Where separators are misplaced, the segment that it names is a guess.
- A disagreement's closest readings are those that disagree in the fewest segments, and a tie reports them all.
- A character is a Unicode code point, and text isn't normalized.
- A check is worked out from the covered segments' standard spellings, in the format's order, without separators. A segment that's named twice is covered once.
- A check segment is split and corrected like a text segment, so its alphabet also counts in deciding what's a separator. Its part of a reading has a text fact.
- A reading passes only with exactly the check that's worked out for it, so under mod 97, `99` never stands for `02`. A check never repairs a character.
- If any reading passes, the record judges just those that do. So a code disagrees, and isn't mistyped, if one reading agrees but only another passes.
- A format that's refused for what a covered segment allows names the first such segment. Its other faults with a check name the check segment.
- Issuing reports a bad record first, then the first segment whose value is missing or has no spelling, and then an ambiguity.
- A segment with two spellings needs a value to be issued, even if they have one meaning. One with a single spelling needs none, but a value that it's given has to agree.
- A year of four digits is never shortened, so the year 12024 has no such spelling.
- Where a year of two digits belongs, four digits that begin with 19 or 20 are read too. Any digit is legal in all four places, so no digit is replaced to make a century.
- Dropping a century isn't a correction, and its digits are ranked like any others.
- A code is still typed as printed if it has more separators than its standard spelling, or lacks the one before its first segment.
- The fact of a year in full is what its standard spelling says, which is two digits. All four are compared with the record, so a wrong century disagrees, and they're shown in a conflict.
- Readings that differ only in a century, or in which years are in full, are one. A verdict lists one of them that's closest to the record.
