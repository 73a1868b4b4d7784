// The spellings that a segment lists, with indexes that save going through them all.

import ./combinations { first_combinations, is_combination }
import ./correcting { is_among }
import ./segments { Word }

// Looking up one word takes about as long as ruling out this many that are listed.
const lookup_cost = 8

pub data Choice { word: Word, meaning: Text }

// A width, and an index in the words of that width.
type Place = (Int, Int)

pub type Listing {
  pub readonly choices: List<Choice>,
  by_word: Map<Word, Size>,
  first_by_meaning: Map<Text, Size>,
  by_place: Map<Place, List<Char>>,
}
  claim @choices.all_distinct(choice => choice.word)
  claim indexes_words(@by_word, @choices)
  claim indexes_meanings(@first_by_meaning, @choices)
  claim indexes_chars(@by_place, @choices)

pub fn Listing.new(take choices: List<Choice>) -> Listing {
  proved require choices.all_distinct(choice => choice.word)

  claim result.choices == choices

  var by_word = Map<Word, Size>(), first_by_meaning = Map<Text, Size>()
  for at, choice in choices {
    by_word[choice.word] = at
    if not first_by_meaning.has(choice.meaning) { first_by_meaning[choice.meaning] = at }
  }

  by_place = chars_by_place(choices)
  Listing { choices, by_word, first_by_meaning, by_place }
}

fn chars_by_place(choices: [Choice]) -> Map<Place, List<Char>> {
  claim indexes_chars(result, choices)

  var seen = Set<(Place, Char)>()
  for at, choice in choices {
    invariant every place: Place {
      every c: Char {
        seen.has((place, c)) == is_listed_at(c, place, choices[..at])
      }
    }

    for index, char in choice.word {
      invariant every place: Place {
        every c: Char {
          seen.has((place, c))
            == (is_listed_at(c, place, choices[..at])
              or (place.1 < index and is_at(c, place, choice.word)))
        }
      }

      seen.add(((choice.word.size, index), char))
    }
  }

  pairs = seen.keys()
  var by_place = Map<Place, List<Char>>()
  for at, pair in pairs {
    invariant every _, chars in by_place { chars.all_distinct(c => c) }
    invariant every place: Place {
      every c: Char { has_char(by_place, place, c) == pairs[..at].has((place, c)) }
    }

    by_place.get_or_insert(pair.0, []).push(pair.1)
  }

  by_place
}

pub fn Listing.choice_spelled(self, word: [Char]) -> read Choice? {
  claim (result is not none) == any choice in @choices { choice.word == word }
  claim if result is some(choice) { @choices.has(choice) and choice.word == word }

  @choices[try @by_word.get(word)]
}

pub fn Listing.first_meaning(self, meaning: Str) -> read Choice? {
  claim result == @choices.first_where(choice => choice.meaning == meaning)

  @choices[try @first_by_meaning.get(meaning)]
}

// The characters that words of this width have at an index.
pub fn Listing.chars_at(self, width: Int, index: Int) -> [Char] {
  claim every c: Char { result.has(c) == is_listed_at(c, (width, index), @choices) }
  claim result.all_distinct(c => c)

  chars = @by_place.get((width, index)) else return []
  chars
}

// The words that take one character from each list of options, in the order that they're listed.
pub fn Listing.words_among(self, options: [List<Char>]) -> List<Word> {
  proved require every list in options { list.all_distinct(c => c) }

  claim result.all_distinct(word => word)
  claim every word: Word {
    result.has(word)
      == (is_combination(word, options) and any choice in @choices { choice.word == word })
  }

  most = @choices.size / lookup_cost
  if most == 0 or combinations.has_more_than(options, most) {
    return @choices.filter(choice => is_among(choice.word, options)).map(choice => choice.word)
  }

  found = first_combinations(options, most).filter_map(word => @by_word.get(word))
  found.sorted().map(i => @choices[i].word)
}

// The rest of this file defines the terms that the claims use.

spec fn indexes_words(by_word: Map<Word, Size>, choices: [Choice]) -> Bool {
  (every word, i in by_word { i < choices.size and choices[i].word == word })
    and every choice in choices { by_word.has(choice.word) }
}

spec fn indexes_meanings(first_by_meaning: Map<Text, Size>, choices: [Choice]) -> Bool {
  (every meaning, i in first_by_meaning {
    i < choices.size
      and choices[i].meaning == meaning
      and every j in 0..i { choices[j].meaning != meaning }
  }) and every choice in choices { first_by_meaning.has(choice.meaning) }
}

spec fn indexes_chars(by_place: Map<Place, List<Char>>, choices: [Choice]) -> Bool {
  opaque

  (every _, chars in by_place { chars.all_distinct(c => c) }) and every place: Place {
    every c: Char {
      has_char(by_place, place, c) == is_listed_at(c, place, choices)
    }
  }
}

spec fn has_char(by_place: Map<Place, List<Char>>, place: Place, c: Char) -> Bool {
  by_place.get(place) is some(chars) and chars.has(c)
}

spec fn is_listed_at(c: Char, place: Place, choices: [Choice]) -> Bool {
  any choice in choices { is_at(c, place, choice.word) }
}

spec fn is_at(c: Char, place: Place, word: [Char]) -> Bool {
  word.size == place.0 and word.get(place.1) == c
}
