# Notes

## Open questions
- **Is a character "legal in its position" if it's legal in one split and not in another?** With two or three letters and then two or three digits, `ABS12` is `ABS 12` as typed, and `AB 512` if the S is replaced. We say that it's legal, since otherwise one record's correct code could pass for another's. So a split isn't valid if another needs lookalikes in only some of the same places, or in none, and the record can't bring it back.
- **What's legal at a position of a segment that lists its spellings?** We say whatever any spelling of that length has there. So with the sites `LON` and `S01`, `L0N` is unreadable, since its 0 may not be replaced.
- **May a separator be typed inside a segment?** We say no, since `LON-2-4042` has more likely lost a digit than meant `LON-24-042`.

## Rules that must always hold
1. A character that is legal in its position is never replaced.
2. Any other character only becomes its other case or a lookalike that I declared, and only one that is legal there.
3. A shortened year agrees with every full year that it could stand for, and with no other.
4. A code is never accepted if a fact in it disagrees with my record, and I'm told which segment does.
5. A code that can be read in two ways is reported as ambiguous, unless my record rules one out.
6. A standard spelling can always be read back, with the same facts.
