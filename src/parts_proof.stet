// What follows from being a part of a reading. Nothing here is compiled.

part of parts

pub proof fn what_a_part_is(
  part: Part,
  segment: Segment,
  keys: [Keystroke],
  lookalikes: Lookalikes,
) {
  require is_part(part, segment, keys, lookalikes)

  claim is_standard(part, segment) and keeps_its_ending(part, segment)
  claim (part.full_year is not none) == segment.is_full_width(keys.size)
  claim every correction in part.corrections { is_allowed(correction, segment, keys, lookalikes) }

  prove every word: Word {
    if segment.holds(word) and is_part_for(part, word, segment, keys) { is_standard(part, segment) }
  } by {
    segments.a_spelling_reads_back(segment, word, part.fact)
  }

  prove every word: Word {
    if segment.holds(word)
        and segment.is_full_width(word.size)
        and is_part_for(part, word, segment, keys) {
      keeps_its_ending(part, segment)
    }
  } by {
    segments.a_full_year_has_two_halves(segment, word)
  }
}

pub proof fn a_part_is_wrong_as_its_word_is(
  part: Part,
  word: [Char],
  segment: Segment,
  keys: [Keystroke],
  record: Record,
) {
  require is_part_for(part, word, segment, keys)

  spec known = record.get(segment.name)

  claim is_wrong(part, record) == (known is not none and not suits_value(word, segment, known))

  prove every fact: Fact {
    if segment.says(word, fact) { fact == part.fact }
  } by {
    segments.a_word_has_one_fact(segment, word, fact, part.fact)
  }
}

pub proof fn a_stand_in_is_no_worse(
  part: Part,
  word: [Char],
  other: Part,
  other_word: [Char],
  segment: Segment,
  keys: [Keystroke],
  record: Record,
) {
  require is_part_for(part, word, segment, keys), is_part_for(other, other_word, segment, keys)
  require can_stand_in(word, other_word, segment, record.get(segment.name))

  claim part.spelling == other.spelling and (is_wrong(other, record) or not is_wrong(part, record))

  segments.chars_tell_texts_apart(part.spelling, other.spelling)

  // What's known of the two words carries over to both parts.
  a_part_is_wrong_as_its_word_is(part, word, segment, keys, record)

  // The other part is wrong just as its own word is.
  a_part_is_wrong_as_its_word_is(other, other_word, segment, keys, record)
}

pub proof fn corrections_show_single_slips(
  part: Part,
  segment: Segment,
  keys: [Keystroke],
  lookalikes: Lookalikes,
) {
  require is_part(part, segment, keys, lookalikes)
  require every correction in part.corrections {
    lookalikes.is_one_slip(correction.typed, correction.meant)
  }

  claim are_one_slip_off(keys, segment, lookalikes)

  prove every word: Word {
    every i, key in keys {
      if may_be_meant(word, keys.map(each => each.char), segment, lookalikes)
          and is_part_for(part, word, segment, keys) {
        segment.legal_chars(keys.size, i).has(word[i]) and lookalikes.is_one_slip(key.char, word[i])
      }
    }
  } by {
    prove word[i] == key.char or part.corrections.has(Correction {
      position: key.position,
      typed: key.char,
      meant: word[i],
    })
  }
}

pub proof fn a_word_means_itself(keys: [Keystroke], segment: Segment, lookalikes: Lookalikes) {
  require are_exact(keys, segment)

  spec word = keys.map(key => key.char)

  claim every i, key in keys { segment.legal_chars(keys.size, i).has(key.char) }
  claim is_legible(keys, segment, lookalikes)
  claim every part: Part {
    if is_standard(part, segment)
        and chars_in(part.spelling) == word
        and part.corrections.size == 0
        and part.full_year is none {
      is_part(part, segment, keys, lookalikes)
    }
  }

  prove every i, c in word { segment.legal_chars(keys.size, i).has(c) }
  prove may_be_meant(word, word, segment, lookalikes)
}
