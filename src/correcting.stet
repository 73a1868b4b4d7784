// The words that some typed characters may stand for, if they make up one segment.

part correcting_proof

import ./combinations { count_of, first_combinations, is_combination }
import ./facts { Fact, Value }
import ./lookalikes { Lookalikes }
import ./numerals
import ./segments { Segment, Word, starts_with_century }

const four_digit_years = 10_000

// There can be billions of words, so any after the first `enough` may be left out. A word that
// agrees with the known value never is, and nor is one from a list of spellings. A year in full
// only gets one century, so that no two words are spelled alike.
pub fn possible_words(
  segment: Segment,
  typed: [Char],
  lookalikes: Lookalikes,
  known: Value?,
  enough: Int,
) -> List<Word> {
  require segment.allows_width(typed.size)

  claim every word in result { may_be_meant(word, typed, segment, lookalikes) }
  claim result.all_distinct(word => segment.standard(word))

  claim every word: Word {
    if may_be_meant(word, typed, segment, lookalikes) {
      (any kept in result { can_stand_in(kept, word, segment, known) })
        or (result.size >= enough and may_be_left_out(word, segment, known))
    }
  }

  claim every word in result {
    every i in 0..typed.size {
      if segment.legal_chars(typed.size, i).has(typed[i]) { word.get(i) == typed[i] }
    }
  }

  options = options_for(segment, typed, lookalikes)
  if segment.is_in_full(typed.size) {
    full_years_among(options, segment, known)
  } else {
    words_among(options, segment, known, enough)
  }
}

fn full_years_among(options: [List<Char>], segment: Segment, known: Value?) -> List<Word> {
  proved require segment.is_full_width(options.size)
  proved require every list in options {
    list.all_distinct(c => c) and every c in list { segment.alphabet.has(c) }
  }

  claim every word in result { is_combination(word, options) and segment.holds(word) }
  claim result.all_distinct(word => segment.standard(word))

  claim every word: Word {
    if is_combination(word, options) and segment.holds(word) {
      any kept in result { can_stand_in(kept, word, segment, known) }
    }
  }

  century = century_among(options, known) else return []
  endings = words_among(options[2..], segment, known, four_digit_years)
  words = endings.map(ending => century + ending)
  prove every i, word in words {
    word.size == 4 and word[2..] == endings[i] and word[..2] == century
  }

  prove every word: Word {
    if is_combination(word, options) and segment.holds(word) {
      any kept in words { can_stand_in(kept, word, segment, known) }
    }
  } by {
    if endings.find(word[2..]) is some(i) {
      the_best_century_stands_in(words[i], word, options, segment, known)
    }
  }

  words
}

// The first two digits of a year in full. If they could be either century, the known year decides.
pub fn century_among(options: [List<Char>], known: Value?) -> Word? {
  require options.size >= 2

  claim if result is some(century) {
    century.size == 2 and has_best_century(century, options, known)
  }

  claim if result is none {
    every word: Word {
      not (is_combination(word, options) and starts_with_century(word))
    }
  }

  may_be_19 = options[0].has('1') and options[1].has('9')
  may_be_20 = options[0].has('2') and options[1].has('0')
  if may_be_19 and (not may_be_20 or known is some(:year(1900..=1999))) { return ['1', '9'] }
  if may_be_20 { ['2', '0'] } else { none }
}

// What each typed character may stand for.
pub fn options_for(segment: Segment, typed: [Char], lookalikes: Lookalikes) -> List<List<Char>> {
  claim result.size == typed.size
  claim every i, list in result {
    list.all_distinct(c => c) and every c: Char {
      list.has(c) == lookalikes.may_mean(typed[i], c, segment.legal_chars(typed.size, i))
    }
  }

  List.filled_by(typed.size, i => lookalikes.options(typed[i], segment.legal_at(typed.size, i)))
}

fn words_among(options: [List<Char>], segment: Segment, known: Value?, enough: Int) -> List<Word> {
  proved require segment.min_width <= options.size <= segment.max_width
  proved require every i, list in options {
    list.all_distinct(c => c) and every c in list { segment.legal_chars(options.size, i).has(c) }
  }

  claim every word in result { is_combination(word, options) and segment.holds(word) }
  claim result.all_distinct(word => segment.standard(word))

  claim every word: Word {
    if is_combination(word, options) and segment.holds(word) {
      result.has(word) or (result.size >= enough and may_be_left_out(word, segment, known))
    }
  }

  found = match segment.kind {
    :choice(listing) => listing.words_among(options)
    :year(_) => {
      prove every list in options { list.size <= 10 } by {
        pigeonhole(list, c => c, segment.alphabet)
      }

      proof combinations.count_is_bounded(options, 10)
      prove count_of(options) <= four_digit_years
      first_combinations(options, four_digit_years)
    }
    :text | :number(_) => {
      var words = first_combinations(options, enough)
      if known_word(known, segment, options.size) is some(word) and is_among(word, options) {
        words.push_unique(word)
      }

      words
    }
  }

  prove every word in found { is_combination(word, options) and segment.holds(word) }
  prove every i in 0..found.size {
    every j in 0..i { segment.standard(found[i]) != segment.standard(found[j]) }
  } by {
    segments.spellings_differ(segment, found[i], found[j])
  }

  found
}

pub fn is_among(word: [Char], options: [List<Char>]) -> Bool {
  word.size == options.size and every i, meant in word { options[i].has(meant) }
}

// How a text or a number segment would hold the known value, if it can.
fn known_word(known: Value?, segment: Segment, width: Int) -> Word? {
  proved require segment.kind is :text | :number(_)

  claim every word: Word {
    if word.size == width and segment.holds(word) and suits_value(word, segment, known) {
      result == word
    }
  } by {
    if segment.kind is :number(_) and segment.holds(word) {
      numerals.digits_write_back(word, segment.alphabet, width)
    }
  }

  match try known {
    :text(text) => text.char_list()
    :number(number) if number >= 0 => numerals.digits_of(number, segment.alphabet, width)
    :number(_) | :year(_) => none
  }
}

// The rest of this file defines the terms that the claims use.

pub spec fn may_be_meant(
  word: [Char],
  typed: [Char],
  segment: Segment,
  lookalikes: Lookalikes,
) -> Bool {
  segment.holds(word) and word.size == typed.size and every i, meant in word {
    lookalikes.may_mean(typed[i], meant, segment.legal_chars(typed.size, i))
  }
}

spec fn may_be_left_out(word: [Char], segment: Segment, known: Value?) -> Bool {
  segment.kind is :text | :number(_) and not suits_value(word, segment, known)
}

pub spec fn suits_value(word: [Char], segment: Segment, known: Value?) -> Bool {
  known is some(value)
    and (any fact: Fact { segment.says(word, fact) and fact.agrees_with(value) })
    and (not segment.is_full_width(word.size)
      or (value is :year(year) and segment.says_in_full(word, year)))
}

// Whether a word is spelled as another is, and suits the known value if the other does.
pub spec fn can_stand_in(word: [Char], other: [Char], segment: Segment, known: Value?) -> Bool {
  segment.standard(word) == segment.standard(other)
    and (suits_value(word, segment, known) or not suits_value(other, segment, known))
}

// Whether a word starts with a century from the options, and with the known year's if they have it.
pub spec fn has_best_century(word: [Char], options: [List<Char>], known: Value?) -> Bool {
  starts_with_century(word)
    and options.size >= 2
    and options[0].has(word[0])
    and options[1].has(word[1])
    and if known is some(:year(year)) and 1900 <= year <= 1999 {
      word[0] == '1' or not (options[0].has('1') and options[1].has('9'))
    } else {
      word[0] == '2' or not (options[0].has('2') and options[1].has('0'))
    }
}
