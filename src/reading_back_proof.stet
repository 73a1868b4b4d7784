// Why a standard spelling reads back with the same facts. Nothing here is compiled.

part of formats

// Unlike are_keys_of, this has no exception for the end of a code, so it suits a code's start too.
spec fn Format.drops_each_separator(self, keys: [Keystroke], chars: [Char]) -> Bool {
  opaque

  typing.are_from(keys, chars)
    and every position, c in chars { typing.is_kept(position, keys) == not @may_drop(c) }
}

spec fn Format.joined_chars(self, spellings: [Text]) -> [Char] {
  last = spellings.last() else return []
  @joined_chars(spellings[..spellings.size - 1])
    + chars_in(@segments.get(spellings.size - 1)?.separator else "")
    + chars_in(last)
}

// The split that gives each spelling its own characters, if they finish at `end`.
spec fn split_for(spellings: [Text], end: Size) -> [Span] {
  claim result.size == spellings.size

  last = spellings.last() else return []
  start = max(end - chars_in(last).size, 0)
  split_for(spellings[..spellings.size - 1], start) + [Span { start, end }]
}

// Whether these are the characters of a spelling, with no separator between them.
spec fn spell(keys: [Keystroke], word: [Char]) -> Bool {
  keys.size == word.size
    and (every i, key in keys { key.char == word[i] })
    and typing.are_adjacent(keys)
}

spec fn Format.cuts_into(self, split: [Span], keys: [Keystroke], spellings: [Text]) -> Bool {
  split.size == spellings.size
    and split.size <= @segments.size
    and splitting.covers(split, keys.size)
    and every i, span in split {
      span.start < span.end <= keys.size
        and spell(keys[span.start..span.end], chars_in(spellings[i]))
        and keys[span.start].gap == chars_in(@segments[i].separator)
    }
}

proof fn standard_spellings_read_back(
  format: Format,
  typed: Str,
  keys: List<Keystroke>,
  record: Record,
) {
  require format.are_keys_of(keys, chars_in(typed))

  claim every verdict: Verdict {
    if format.loses_no_reading(verdict, keys, record)
        and every reading in offered_by(verdict) { format.is_reading(reading, keys) } {
      format.reads_back(typed, verdict, record)
    }
  }

  prove every written: Reading {
    if format.is_standard_code(written) and written.spelling == typed and agrees(written, record) {
      any again: Reading {
        format.is_reading(again, keys)
          and agrees(again, record)
          and are_spelled_alike(again, written)
      }
    }
  } by {
    spec again = Reading {
      ..written,
      parts: written.parts.map(part => Part { ..part, corrections: [], full_year: none }),
    }

    prove are_spelled_alike(again, written) and agrees(again, record)
    a_standard_code_is_a_reading(format, again, keys)
  }

  prove every written: Reading {
    every reading: Reading {
      if format.is_standard_code(written)
          and format.is_reading(reading, keys)
          and are_spelled_alike(reading, written) {
        say_the_same(reading, written)
      }
    }
  } by {
    readings_are_faithful(format, keys)
    prove format.is_faithful(reading, keys)
    prove format.is_standard_code(reading)
    prove every i, part in reading.parts { part.fact == written.parts[i].fact } by {
      prove spellings_of(reading.parts)[i] == spellings_of(written.parts)[i]
      segments.a_word_has_one_fact(
        format.segments[i],
        chars_in(part.spelling),
        part.fact,
        written.parts[i].fact,
      )
    }
  }
}

proof fn a_standard_code_is_a_reading(format: Format, reading: Reading, keys: List<Keystroke>) {
  require format.is_standard_code(reading), is_uncorrected(reading), has_short_years(reading)
  require format.are_keys_of(keys, chars_in(reading.spelling))

  claim format.is_reading(reading, keys)

  spec spellings = spellings_of(reading.parts)
  chars_of_joined(format, spellings)
  chars_are_code_points(reading.spelling)
  prove every i, spelling in spellings {
    every c in chars_in(spelling) { not format.may_drop(c) }
  } by {
    prove format.segments[i].alphabet.has(c)
  }

  prove every spelling in spellings { chars_in(spelling).size > 0 }

  // The code ends in a character of its last segment, so it has no stray at the end.
  prove chars_in(reading.spelling) == format.joined_chars(spellings)
  a_clean_ending_has_no_stray(format, keys, chars_in(reading.spelling))
  keys_of_joined(format, keys, spellings)
  spec split = split_for(spellings, keys.size)
  prove every i, span in split {
    are_exact(keys[span.start..span.end], format.segments[i])
      and is_part(
        reading.parts[i],
        format.segments[i],
        keys[span.start..span.end],
        format.lookalikes,
      )
  } by {
    prove keys[span.start..span.end].map(key => key.char) == chars_in(reading.parts[i].spelling)
    segment_parts.a_word_means_itself(
      keys[span.start..span.end],
      format.segments[i],
      format.lookalikes,
    )
  }

  // The split that the spelling was written in replaces nothing, so no other can beat it.
  exact_replaces_nothing(format, split, keys)
  prove is_short(split, format.segments)
  splitting.an_exact_split_wins(split, split, format.segments, keys, format.lookalikes)
}

proof fn a_clean_ending_has_no_stray(format: Format, keys: [Keystroke], chars: [Char]) {
  require format.are_keys_of(keys, chars)
  require chars.size == 0 or not format.may_drop(chars[chars.size - 1])

  claim format.drops_each_separator(keys, chars)
}

proof fn chars_are_code_points(text: Str) {
  claim is_utf8(text) and chars_in(text).map(c => Int(u32(c))) == utf8_chars(text)
}

proof fn chars_of_joined(format: Format, spellings: [Text]) {
  claim is_utf8(format.joined(spellings))
  claim utf8_chars(format.joined(spellings)) == format.joined_chars(spellings).map(c => Int(u32(c)))

  if spellings.last() is some(last) {
    before = format.joined(spellings[..spellings.size - 1])
    separator = format.segments.get(spellings.size - 1)?.separator else ""
    chars_of_joined(format, spellings[..spellings.size - 1])
    chars_are_code_points(separator)
    utf8_join(before, separator)
  }
}

proof fn keys_of_joined(format: Format, keys: [Keystroke], spellings: [Text]) {
  require keys.size <= 1 << 48, format.drops_each_separator(keys, format.joined_chars(spellings))
  require spellings.size <= format.segments.size
  require every spelling in spellings {
    chars_in(spelling).size > 0 and every c in chars_in(spelling) { not format.may_drop(c) }
  }

  claim format.cuts_into(split_for(spellings, keys.size), keys, spellings)

  if spellings.last() is some(last) {
    earlier = spellings[..spellings.size - 1]
    separator = chars_in(format.segments.get(spellings.size - 1)?.separator else "")
    start = keys.size - chars_in(last).size
    a_word_is_kept(format, keys, format.joined_chars(earlier) + separator, chars_in(last))
    prove every c in separator { format.may_drop(c) }
    a_separator_is_dropped(format, keys[..start], format.joined_chars(earlier), separator)
    keys_of_joined(format, keys[..start], earlier)
    the_last_key_ends_the_code(format, keys[..start], format.joined_chars(earlier))
  }
}

proof fn a_word_is_kept(format: Format, keys: [Keystroke], before: [Char], word: [Char]) {
  require format.drops_each_separator(keys, before + word),
    every c in word { not format.may_drop(c) }

  spec start = keys.size - word.size

  claim start >= 0 and format.drops_each_separator(keys[..start], before)
  claim every i, c in word {
    keys[start + i].char == c and keys[start + i].position == before.size + i
  }

  if word.last() is some(last) {
    shorter = word[..word.size - 1]
    a_word_is_kept(format, keys[..keys.size - 1], before, shorter)
  }
}

proof fn a_separator_is_dropped(
  format: Format,
  keys: [Keystroke],
  before: [Char],
  separator: [Char],
) {
  require format.drops_each_separator(keys, before + separator),
    every c in separator { format.may_drop(c) }

  claim format.drops_each_separator(keys, before)
}

proof fn the_last_key_ends_the_code(format: Format, keys: [Keystroke], chars: [Char]) {
  require format.drops_each_separator(keys, chars)
  require chars.size == 0 or not format.may_drop(chars[chars.size - 1])

  claim typing.end_of(keys) == chars.size
}
