// The words that some typed characters may stand for, if they make up one segment.

import ./combinations { first_combinations }
import ./facts { Value }
import ./lookalikes { Lookalikes }
import ./numerals
import ./segments { Segment, Word }

const four_digit_years = 10_000

// There can be billions of words, so any after the first `enough` may be left out. A word that
// agrees with the known value never is.
pub fn possible_words(
  segment: Segment,
  typed: [Char],
  lookalikes: Lookalikes,
  known: Value?,
  enough: Int,
) -> List<Word> {
  claim every word in result {
    word.size == typed.size and every i, meant in word {
      lookalikes.options(typed[i], segment.legal_at(typed.size, i)).has(meant)
    }
  }

  claim every word in result {
    every i in 0..typed.size {
      if segment.legal_at(typed.size, i).has(typed[i]) { word.get(i) == typed[i] }
    }
  }

  options = List.filled_by(typed.size, i => {
    lookalikes.options(typed[i], segment.legal_at(typed.size, i))
  })

  words_among(options, segment, known, enough)
}

fn words_among(options: [List<Char>], segment: Segment, known: Value?, enough: Int) -> List<Word> {
  claim every word in result {
    word.size == options.size and every i, meant in word { options[i].has(meant) }
  }

  match segment.kind {
    :choice(choices) => {
      choices.filter(choice => is_among(choice.word, options)).map(choice => choice.word)
    }
    :year(_) => first_combinations(options, four_digit_years)
    :text | :number(_) => {
      var words = first_combinations(options, enough)
      if word_for(known, segment, options.size) is some(word) and is_among(word, options) {
        words.push_unique(word)
      }

      words
    }
  }
}

fn is_among(word: [Char], options: [List<Char>]) -> Bool {
  word.size == options.size and every i, meant in word { options[i].has(meant) }
}

// How a text or a number segment would hold the known value, if it can.
fn word_for(known: Value?, segment: Segment, width: Int) -> Word? {
  match try known {
    :text(text) => text.char_list()
    :number(number) if number >= 0 => numerals.digits_of(number, segment.alphabet, width)
    :number(_) | :year(_) => none
  }
}
