// All the standard spellings that a typed segment may have, described without listing them.

part patterns_proof

import ./combinations { is_combination }
import ./correcting {
  can_stand_in, century_among, may_be_meant, options_for, possible_words, suits_value,
}
import ./facts { Value, both_agree }
import ./lookalikes { Lookalikes }
import ./numerals { number_of, numeral }
import ./segments { Segment, Word, decode, full_year_in, standard_spelling }

// The spellings that take one character from each list of options. Its cost is 1 if they conflict
// with the record, and otherwise 0.
pub data Pattern { options: List<List<Char>>, cost: Size }

// A spelling that agrees with the known value has a pattern of its own, which costs nothing. It
// isn't taken out of the costly pattern of the others.
pub fn patterns_for(
  segment: Segment,
  typed: [Char],
  lookalikes: Lookalikes,
  known: Value?,
) -> List<Pattern> {
  require segment.allows_width(typed.size)

  claim are_patterns_for(result, segment, typed, lookalikes, known)

  words = possible_words(segment, typed, lookalikes, known, 2)
  listed = words.map(word => pattern_of(word, segment, known))
  prove every i, pattern in listed {
    may_all_be_meant(pattern.options, segment, typed, lookalikes)
  } by {
    a_word_is_its_spelling_resized(words[i], segment)
  }

  if words.size < 2 or segment.kind is :choice(_) { return listed }

  all = standard_options(options_for(segment, typed, lookalikes), segment)
  prove every options in all { may_all_be_meant(options, segment, typed, lookalikes) }

  if known is none { return all.map(options => Pattern { options, cost: 0 }) }
  listed.filter(pattern => pattern.cost == 0) + all.map(options => Pattern { options, cost: 1 })
}

// The word that was typed for a standard spelling. They only differ in a number's leading zeros, or
// in a year's century.
pub fn word_spelled(
  spelling: [Char],
  segment: Segment,
  typed: [Char],
  lookalikes: Lookalikes,
  known: Value?,
) -> Word {
  proved require any word: Word { may_be_meant(word, typed, segment, lookalikes) }

  claim is_typed_for(result, spelling, segment, typed, lookalikes)
  claim every word: Word {
    if may_be_meant(word, typed, segment, lookalikes)
        and (segment.standard(word) == spelling
          or segment.standard(word) == segment.standard(result)) {
      not segment.holds(result) or can_stand_in(result, word, segment, known)
    }
  }

  claim every word: Word {
    if may_be_meant(word, typed, segment, lookalikes) and segment.standard(word) == spelling {
      segment.standard(result) == spelling
    }
  }

  prove every word: Word {
    if segment.holds(word) { is_spelled(word, segment.standard(word), segment) }
  } by {
    a_word_is_its_spelling_resized(word, segment)
  }

  zero = segment.alphabet[0]
  if not segment.is_in_full(typed.size) { return resized(spelling, typed.size, zero) }

  options = options_for(segment, typed, lookalikes)
  century = century_among(options, known) else panic("the year can be read")
  best = century + resized(spelling, 2, zero)
  prove every word: Word {
    if may_be_meant(word, typed, segment, lookalikes) and word[2..] == best[2..] {
      can_stand_in(best, word, segment, known)
    }
  } by {
    correcting.the_best_century_stands_in(best, word, options, segment, known)
  }

  best
}

fn pattern_of(word: [Char], segment: Segment, known: Value?) -> Pattern {
  claim includes_word(result, word, segment, known)
  claim every spelling: Word {
    if is_combination(spelling, result.options) { spelling == segment.standard(word) }
  }

  options: List<List<Char>> = standard_spelling(segment, word).char_list().map(c => [c])
  is_wrong = known is some(value)
    and not both_agree(decode(segment, word), full_year_in(segment, word), value)
  Pattern { options, cost: if is_wrong { 1 } else { 0 } }
}

// A number's spelling gains or loses leading zeros, so it has options for each width it may get. A
// year in full loses its century.
fn standard_options(options: [List<Char>], segment: Segment) -> List<List<List<Char>>> {
  claim every kept in result { spell_only(kept, options, segment) }
  claim every word: Word {
    if is_combination(word, options) and segment.holds(word) {
      any kept in result { is_combination(segment.standard(word), kept) }
    }
  }

  if segment.is_in_full(options.size) { return [options[2..]] }
  :number(padding) = segment.kind else return [options]
  zero = segment.alphabet[0]
  prove every word: Word {
    if segment.holds(word) { is_padded(segment.standard(word), word, zero, padding.width) }
  } by {
    padding_changes_only_zeros(word, segment.alphabet, padding.width)
  }

  var found = List<List<List<Char>>>()
  for width in padding.width..max(padding.width, options.size) + 1 {
    invariant every word: Word {
      if is_combination(word, options)
          and segment.holds(word)
          and segment.standard(word).size < width {
        any kept in found { is_combination(segment.standard(word), kept) }
      }
    }

    dropped = options[..max(options.size - width, 0)]
    if not dropped.all(list => list.has(zero)) { continue }

    var kept = resized(options, width, [zero])
    if width > padding.width { kept[0].retain(c => c != zero) }
    prove every word: Word {
      if is_combination(word, options)
          and segment.holds(word)
          and segment.standard(word).size == width {
        is_combination(segment.standard(word), kept)
      }
    }

    if not kept[0].is_empty() { found.push(kept) }
  }

  found
}

// Drops items from the front, or adds fillers there.
fn resized<T: Owned + Copy>(items: [T], size: Size, filler: T) -> List<T> {
  List.filled_by(size, i => if i < size - items.size {
    filler
  } else {
    items[i + items.size - size]
  })
}

// The rest of this file defines the terms that the claims use.

// They have the spelling of each word that may be meant, at no more than its cost, and no others.
pub spec fn are_patterns_for(
  found: [Pattern],
  segment: Segment,
  typed: [Char],
  lookalikes: Lookalikes,
  known: Value?,
) -> Bool {
  (every pattern in found {
    may_all_be_meant(pattern.options, segment, typed, lookalikes)
  })
    and every word: Word {
      if may_be_meant(word, typed, segment, lookalikes) {
        any pattern in found { includes_word(pattern, word, segment, known) }
      }
    }
}

pub spec fn includes_word(pattern: Pattern, word: [Char], segment: Segment, known: Value?) -> Bool {
  is_combination(segment.standard(word), pattern.options)
    and pattern.cost <= if known is none or suits_value(word, segment, known) { 0 } else { 1 }
}

pub spec fn may_all_be_meant(
  options: [List<Char>],
  segment: Segment,
  typed: [Char],
  lookalikes: Lookalikes,
) -> Bool {
  opaque

  every spelling: Word {
    every word: Word {
      if is_combination(spelling, options)
          and is_typed_for(word, spelling, segment, typed, lookalikes) {
        may_be_meant(word, typed, segment, lookalikes)
      }
    }
  }
}

// Whether it's the spelling at the typed width, after any century that may have been meant.
pub spec fn is_typed_for(
  word: [Char],
  spelling: [Char],
  segment: Segment,
  typed: [Char],
  lookalikes: Lookalikes,
) -> Bool {
  word.size == typed.size
    and is_spelled(word, spelling, segment)
    and (not segment.is_full_width(word.size)
      or (segments.starts_with_century(word)
        and lookalikes.may_mean(typed[0], word[0], segment.alphabet)
        and lookalikes.may_mean(typed[1], word[1], segment.alphabet)))
}

// Whether each spelling from `kept` is that of a word from `options`.
spec fn spell_only(kept: [List<Char>], options: [List<Char>], segment: Segment) -> Bool {
  opaque

  every spelling: Word {
    every word: Word {
      if is_combination(spelling, kept)
          and word.size == options.size
          and is_spelled(word, spelling, segment)
          and (not segment.is_full_width(word.size) or is_combination(word[..2], options[..2])) {
        is_combination(word, options)
      }
    }
  }
}

spec fn is_spelled(word: [Char], spelling: [Char], segment: Segment) -> Bool {
  kept = if segment.is_full_width(word.size) { word[2..] } else { word }
  segment.alphabet.size > 0 and is_resized(kept, spelling, segment.alphabet[0])
}

spec fn is_resized(chars: [Char], original: [Char], zero: Char) -> Bool {
  every i, c in chars {
    c == (original.get(i + original.size - chars.size) else zero)
  }
}
