# Notes

## Rules that must always hold
1. A character that is legal in its position is never replaced. A code that's correct as typed is never read as another, whatever the record says, except as rule 10 allows.
2. Any other character only becomes its other case or a lookalike that I declared for either case, and only one that is legal there.
3. A shortened year agrees with every full year that it could stand for, and with no other.
4. A code is never accepted if a fact in it disagrees with my record, and I'm told which segment does.
5. A code that can be read in two ways, with neither closer to what was typed, is ambiguous unless my record or its check rules one out. A reading that some other beats isn't one of those ways, even if that other is ruled out.
6. A standard spelling can always be read back with the same facts, though it may have other readings too.
7. A code is never accepted unless its check is right.
8. Every issued code is accepted just as it's spelled, with its own record or with none.
9. Under Luhn or mod 37, changing any one covered character always changes the check.
10. A code gets no year in full exactly when it's typed as printed, whether or not its check is right. That means that some split with short years has every segment typed exactly in its standard spelling, and some separator typed wherever the standard spelling has one between two segments. In any other code, even one that's correct as typed, a year in full competes like any other reading. It then has the same standard spelling, and the same check is right, as when it's typed short.
11. A typed letter or digit is never dropped, except as a year's century, a number's leading zero, or a separator's own in its own place, which is just before the segment that it precedes.

## Other rules
### Correcting characters
- A character is a Unicode code point, and text isn't normalized.
- Two characters are cases of each other if either becomes the other. So where both I and İ are legal, an i may be either.
- The lookalikes of a character's other case are only tried if neither that case nor a lookalike of its own is legal.
- Groups of lookalikes don't chain: with `0O` and `OQ`, a Q is never a 0.
- A character that may stand for several gives a reading for each, and the record can choose among them.
- A check segment is split and corrected like a text segment, so its alphabet also counts in deciding what's a separator. Its part of a reading has a text fact.

### Which splits count
- In a reading, each typed character has one of three ranks, closest first: it's kept as typed; it becomes its other case, or a lookalike declared for it exactly as typed; it becomes a lookalike that's only declared for its other case.
- One reading beats another if it's at least as close at every character, and closer at one. So two that are each closer somewhere both stand, even if one replaces more. A split is valid if one of its readings is beaten by no reading of any split, and then all of its readings count.
- In a year in full, any digit is legal in all four places, so no digit is replaced to make a century. The century's digits are ranked like any others.
- A code is still typed as printed if it has more separators than its standard spelling, or lacks the one before its first segment.

### Separators
- Repeated separators, and those at either end of a typed code, are ignored, apart from letters and digits that are out of place.
- A letter or digit is a character of Unicode's categories L or Nd. So `é`, `年` and `٣` only go in their own place, but `№` and `²` go wherever a dash does.
- In its own place, a separator's letters and digits may come in any order, and any one of them counts as a typed separator. A split that would drop one elsewhere doesn't exist, so it beats no other, and doesn't make a code typed as printed.

### What a verdict names
- The closest readings are those that disagree in the fewest segments, and a tie reports them all.
- Of readings that differ only in a century, or in which years are in full, a verdict lists one that's closest to the record.
- An unreadable code names the first segment that can't be read from the left. But its groups are read one by one if it has a group for each segment, or if it has the standard spelling's groups and only one of them is at fault. Then a stray letter on the end of a group, as in `104N-7`, is that group's fault.

### Formats and issuing
- A number segment is refused if its largest value doesn't fit in an Int. That allows 18 decimal digits.
- A format is refused if one of its separators has a character that some segment could hold.
- A format that's refused for what a covered segment allows names the first such segment. Its other faults with a check name the check segment.
- A check covers a segment once, even if it names it twice.
- A segment with two spellings needs a value to be issued, even if they have one meaning. A value that's given for a segment with a single spelling has to agree.
- A year of four digits is never shortened, so the year 12024 has no such spelling.
