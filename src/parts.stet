// The ways to read one segment, each with its spelling, its fact and its corrections.

part parts_proof

import ./correcting { can_stand_in, may_be_meant, possible_words, suits_value }
import ./facts { Fact, Record }
import ./lookalikes { Lookalikes, is_case_of }
import ./readings { Correction, Part }
import ./segments { Segment, Word, chars_in, decode, standard_spelling }
import ./slips { are_one_slip_off }
import ./splitting { is_legible }
import ./typing { Keystroke }
import ./verdicts { is_wrong }

// The ways to read one segment that agree with the record, or if none does, the ways that don't.
pub fn best_parts(
  segment: Segment,
  keys: [Keystroke],
  lookalikes: Lookalikes,
  record: Record,
  enough: Int,
) -> List<Part> {
  proved require is_legible(keys, segment, lookalikes) and enough > 0

  claim are_best(result, segment, keys, lookalikes, record, enough)

  known = record.get(segment.name)
  words = possible_words(segment, typing.chars_of(keys), lookalikes, known, enough)
  parts = words.map(word => part_for(segment, keys, word))
  prove every i, part in parts {
    is_part_for(part, words[i], segment, keys) and is_part(part, segment, keys, lookalikes)
  }

  prove every i in 0..parts.size {
    every j in 0..i { parts[i].spelling != parts[j].spelling }
  }

  agreeing = parts.filter(part => verdicts.conflict_in(part, record) is none)
  prove parts.size > 0 and agreeing.all_distinct(part => part.spelling)
  prove every other: Part {
    every word: Word {
      if may_be_meant(word, keys.map(key => key.char), segment, lookalikes)
          and is_part_for(other, word, segment, keys)
          and not is_wrong(other, record) {
        agreeing.size >= enough or any part in agreeing { part.spelling == other.spelling }
      }
    }
  } by {
    if words.find_where(kept => can_stand_in(kept, word, segment, known)) is some(i) {
      a_stand_in_is_no_worse(parts[i], words[i], other, word, segment, keys, record)
    } else {
      prove agreeing.size == parts.size
    }
  }

  if agreeing.is_empty() { parts } else { agreeing }
}

pub fn part_for(segment: Segment, keys: [Keystroke], word: [Char]) -> Part {
  require word.size == keys.size

  claim segment.holds(word) and is_part_for(result, word, segment, keys)

  var corrections = List<Correction>()
  for i, key in keys {
    if word[i] == key.char { continue }
    corrections.push(Correction { position: key.position, typed: key.char, meant: word[i] })
  }

  spelling = standard_spelling(segment, word)
  full_year = segments.full_year_in(segment, word)
  Part { segment: segment.name, spelling, fact: decode(segment, word), corrections, full_year }
}

// The rest of this file defines the terms that the claims use.

// Whether some keystrokes can be read as this part.
pub spec fn is_part(
  part: Part,
  segment: Segment,
  keys: [Keystroke],
  lookalikes: Lookalikes,
) -> Bool {
  opaque

  claim if result { part.segment == segment.name }

  any word: Word {
    may_be_meant(word, keys.map(key => key.char), segment, lookalikes)
      and is_part_for(part, word, segment, keys)
  }
}

pub spec fn is_part_for(part: Part, word: [Char], segment: Segment, keys: [Keystroke]) -> Bool {
  part.segment == segment.name
    and chars_in(part.spelling) == segment.standard(word)
    and segment.says(word, part.fact)
    and segment.says_in_full(word, part.full_year)
    and are_corrections(part.corrections, keys, word)
}

spec fn are_corrections(corrections: [Correction], keys: [Keystroke], word: [Char]) -> Bool {
  word.size == keys.size and every correction: Correction {
    corrections.has(correction) == any i, key in keys {
      word[i] != key.char
        and correction == Correction { position: key.position, typed: key.char, meant: word[i] }
    }
  }
}

// These are all right or all wrong. If there's a way to be right, it's here, unless enough others
// are.
pub spec fn are_best(
  parts: [Part],
  segment: Segment,
  keys: [Keystroke],
  lookalikes: Lookalikes,
  record: Record,
  enough: Int,
) -> Bool {
  parts.size > 0
    and parts.all_distinct(part => part.spelling)
    and (every part in parts {
      is_part(part, segment, keys, lookalikes)
        and is_wrong(part, record) == is_wrong(parts[0], record)
    })
    and every other: Part {
      if is_part(other, segment, keys, lookalikes) and not is_wrong(other, record) {
        not is_wrong(parts[0], record)
          and (parts.size >= enough or any part in parts { part.spelling == other.spelling })
      }
    }
}

// Whether a part is in its standard spelling, and has the fact that this spelling says.
pub spec fn is_standard(part: Part, segment: Segment) -> Bool {
  word = chars_in(part.spelling)
  part.segment == segment.name
    and segment.holds(word)
    and segment.standard(word) == word
    and segment.says(word, part.fact)
}

// A year in full is from 1900 to 2099, and its part has the fact of its last two digits.
pub spec fn keeps_its_ending(part: Part, segment: Segment) -> Bool {
  year = part.full_year else return true
  segment.kind is :year(2)
    and 1900 <= year <= 2099
    and part.fact is :year(coded)
    and coded.digits == 2
    and coded.ending == year % 100
}

// Whether some keystrokes are one of a segment's words already.
pub spec fn are_exact(keys: [Keystroke], segment: Segment) -> Bool {
  segment.holds(keys.map(key => key.char)) and typing.are_adjacent(keys)
}

// Whether it replaces an illegal keystroke by a legal character: its other case, or a lookalike.
pub spec fn is_allowed(
  correction: Correction,
  segment: Segment,
  keys: [Keystroke],
  lookalikes: Lookalikes,
) -> Bool {
  any i, key in keys {
    key.position == correction.position
      and key.char == correction.typed
      and not segment.legal_chars(keys.size, i).has(correction.typed)
      and segment.legal_chars(keys.size, i).has(correction.meant)
      and (is_case_of(correction.typed, correction.meant)
        or lookalikes.look_alike_in_some_case(correction.typed, correction.meant))
  }
}
