// How a segment's words, spellings and facts go together. Nothing here is compiled.

part of segments

// A segment's standard spelling is one of its words, says the same, and is its own standard.
internal proof fn a_spelling_reads_back(segment: Segment, word: [Char], fact: Fact) {
  require segment.holds(word)

  spec spelling = segment.standard(word)

  claim segment.holds(spelling) and segment.standard(spelling) == spelling
  claim segment.says(spelling, fact) == segment.says(word, fact)

  if segment.kind is :number(padding) {
    numerals.a_number_reads_back(number_of(word, segment.alphabet), segment.alphabet, padding.width)
    numerals.digits_write_back(word, segment.alphabet, padding.width)
  }
}

// Two words of one width have different standard spellings, unless they're years in full, whose
// centuries are dropped.
internal proof fn spellings_differ(segment: Segment, a: [Char], b: [Char]) {
  require segment.holds(a), segment.holds(b), a.size == b.size, a != b
  require not segment.is_full_width(a.size)

  claim segment.standard(a) != segment.standard(b)

  if segment.kind is :number(padding) {
    numerals.a_number_reads_back(number_of(a, segment.alphabet), segment.alphabet, padding.width)

    // Equal spellings would have equal values, and so equal digits at this width.
    numerals.a_number_reads_back(number_of(b, segment.alphabet), segment.alphabet, padding.width)
    numerals.digits_write_back(a, segment.alphabet, a.size)
    numerals.digits_write_back(b, segment.alphabet, b.size)
  }
}

internal proof fn a_full_year_has_two_halves(segment: Segment, word: [Char]) {
  require segment.holds(word), segment.is_full_width(word.size)

  spec ending = number_of(word[2..], decimal)

  claim segment.holds(word[2..]) and 0 <= ending < 100
  claim number_of(word, decimal) == ending + if word[0] == '1' { 1900 } else { 2000 }
}

internal proof fn a_word_has_one_fact(segment: Segment, word: [Char], a: Fact, b: Fact) {
  require segment.says(word, a), segment.says(word, b)

  claim a == b

  if a is :text(first) and b is :text(second) { chars_tell_texts_apart(first, second) }
}

pub proof fn chars_tell_texts_apart(a: Str, b: Str) {
  claim (chars_in(a) == chars_in(b)) == (a == b)

  utf8_back(a, b)
}
