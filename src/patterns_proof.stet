// Why a word and its standard spelling only differ in a number's leading zeros or a year's century.
// Nothing here is compiled.

part of patterns

// Whether a spelling has a word's digits, and only the zeros in front that its padding needs.
spec fn is_padded(spelling: [Char], word: [Char], zero: Char, min_width: Int) -> Bool {
  is_resized(spelling, word, zero)
    and is_resized(word, spelling, zero)
    and min_width <= spelling.size <= max(min_width, word.size)
    and (spelling.size <= max(min_width, 0) or spelling[0] != zero)
}

proof fn padding_changes_only_zeros(word: [Char], alphabet: [Char], min_width: Int) {
  require alphabet.size >= 2, alphabet.all_distinct(c => c), every c in word { alphabet.has(c) }
  decreases word.size + max(min_width, 0)

  claim is_padded(
    numeral(number_of(word, alphabet), alphabet, min_width),
    word,
    alphabet[0],
    min_width,
  )

  if word.size > 0 or min_width > 0 {
    before = word[..max(word.size - 1, 0)]
    padding_changes_only_zeros(before, alphabet, min_width - 1)
  }
}

pub proof fn a_word_is_its_spelling_resized(word: [Char], segment: Segment) {
  require segment.holds(word)

  claim is_spelled(word, segment.standard(word), segment)

  if segment.kind is :number(padding) {
    padding_changes_only_zeros(word, segment.alphabet, padding.width)
  }
}
