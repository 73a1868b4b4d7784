// The promises that aren't about one call of `check` or `issue`. Each is what its `require` and
// `claim` lines say, and any lines below those only point to its proof. Nothing here is compiled.

part of formats

// No century is favored, and no other year of a century gets through (rule 3).
pub proof fn two_digits_suit_every_century(ending: Int, year: Int, century: Int, within: Int) {
  require century >= 0, 0 <= within < 100, year == century * 100 + within

  claim Fact.year(CodedYear { ending, digits: 2 }).agrees_with(:year(year)) == (ending == within)
}

// The same goes for one digit and every decade, and for three digits and every millennium.
pub proof fn one_digit_suits_every_decade(ending: Int, year: Int, decade: Int, within: Int) {
  require decade >= 0, 0 <= within < 10, year == decade * 10 + within

  claim Fact.year(CodedYear { ending, digits: 1 }).agrees_with(:year(year)) == (ending == within)
}

pub proof fn three_digits_suit_every_millennium(
  ending: Int,
  year: Int,
  millennium: Int,
  within: Int,
) {
  require millennium >= 0, 0 <= within < 1000, year == millennium * 1000 + within

  claim Fact.year(CodedYear { ending, digits: 3 }).agrees_with(:year(year)) == (ending == within)
}

// Luhn and mod 37 catch any one wrong character (rule 9).
pub proof fn one_wrong_character_changes_the_check(
  scheme: Scheme,
  covered: [Char],
  at: Int,
  wrong: Char,
  check: [Char],
) {
  require scheme is :luhn | :mod_37, 0 <= at < covered.size
  require can_cover(scheme, covered[at]), can_cover(scheme, wrong), wrong != covered[at]
  require is_check(check, scheme, covered)

  claim not is_check(check, scheme, covered.with_item_at(at, wrong))

  if scheme is :luhn {
    schemes.luhn_sums_differ(covered, at, wrong, true)
  } else {
    schemes.doubled_totals_differ(covered, at, wrong)
  }
}

// A year of two digits may have 19 or 20 before it, and has the same spelling and fact (rule 10).
pub proof fn a_century_changes_no_spelling(
  segment: Segment,
  short: Word,
  century: Word,
  fact: Fact,
) {
  require segment.kind is :year(2), short.size == 2, segment.holds(short)
  require century == ['1', '9'] or century == ['2', '0']

  claim segment.holds(century + short)
  claim segment.standard(century + short) == segment.standard(short)
  claim segment.says(century + short, fact) == segment.says(short, fact)
}

// Two codes that differ only in which years are in full pass or fail together (rule 10).
pub proof fn a_century_changes_no_check(format: Format, parts: [Part], others: [Part]) {
  require parts.size == format.segments.size, others.size == parts.size
  require every i, segment in format.segments { differ_in_century(parts[i], others[i], segment) }

  claim spellings_of(parts) == spellings_of(others)
  claim format.passes(spellings_of(parts)) == format.passes(spellings_of(others))

  prove every i, part in parts { part.spelling == others[i].spelling } by {
    segments.chars_tell_texts_apart(part.spelling, others[i].spelling)
  }
}

// A standard spelling has all of a word but a year's century or a number's leading zeros (rule 11).
pub proof fn a_spelling_drops_nothing_else(segment: Segment, word: [Char]) {
  require segment.holds(word)

  spec spelling = segment.standard(word)
  spec dropped = max(word.size - spelling.size, 0)

  claim every i in dropped..word.size { spelling[i + spelling.size - word.size] == word[i] }
  claim dropped == 0
    or (segment.kind is :year(2) and dropped == 2 and segments.starts_with_century(word))
    or (segment.kind is :number(_) and every c in word[..dropped] { c == segment.alphabet[0] })

  patterns.a_word_is_its_spelling_resized(word, segment)
}

// The rest of this file defines the terms that the claims use.

// Whether they're read from the same word, or from a year's last two digits and from all four.
spec fn differ_in_century(part: Part, other: Part, segment: Segment) -> Bool {
  any word: Word {
    any other_word: Word {
      is_read_from(part, word, segment)
        and is_read_from(other, other_word, segment)
        and (other_word == word
          or (segment.kind is :year(2)
            and word.size == 2
            and (other_word == ['1', '9'] + word or other_word == ['2', '0'] + word)))
    }
  }
}

spec fn is_read_from(part: Part, word: [Char], segment: Segment) -> Bool {
  any keys: List<Keystroke> { is_part_for(part, word, segment, keys) }
}
