// Why a year in full has the spelling and the check that it has when it's short. Nothing here is
// compiled.

part of formats

// A year of two digits may have 19 or 20 before it, and has the same spelling and fact (rule 10).
pub proof fn a_century_changes_no_spelling(
  segment: Segment,
  short: Word,
  century: Word,
  fact: Fact,
) {
  require segment.kind is :year(2), short.size == 2, segment.holds(short)
  require century == ['1', '9'] or century == ['2', '0']

  claim segment.holds(century + short)
  claim segment.standard(century + short) == segment.standard(short)
  claim segment.says(century + short, fact) == segment.says(short, fact)
}

// Two codes that differ only in which years are in full pass or fail together (rule 10).
pub proof fn a_century_changes_no_check(format: Format, parts: [Part], others: [Part]) {
  require parts.size == format.segments.size, others.size == parts.size
  require every i, segment in format.segments { differ_in_century(parts[i], others[i], segment) }

  claim spellings_of(parts) == spellings_of(others)
  claim format.passes(spellings_of(parts)) == format.passes(spellings_of(others))

  prove every i, part in parts { part.spelling == others[i].spelling } by {
    segments.chars_tell_texts_apart(part.spelling, others[i].spelling)
  }
}

// Whether they're read from the same word, or from a year's last two digits and from all four.
spec fn differ_in_century(part: Part, other: Part, segment: Segment) -> Bool {
  any word: Word {
    any other_word: Word {
      is_read_from(part, word, segment)
        and is_read_from(other, other_word, segment)
        and (other_word == word
          or (segment.kind is :year(2)
            and word.size == 2
            and (other_word == ['1', '9'] + word or other_word == ['2', '0'] + word)))
    }
  }
}

spec fn is_read_from(part: Part, word: [Char], segment: Segment) -> Bool {
  any keys: List<Keystroke> { is_part_for(part, word, segment, keys) }
}
