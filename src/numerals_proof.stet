// Why numbers and their digits can be turned into each other. Nothing here is compiled.

part of numerals

pub proof fn a_number_reads_back(value: Int, alphabet: [Char], min_width: Int) {
  require value >= 0, alphabet.size >= 2, alphabet.all_distinct(c => c)
  decreases value + max(min_width, 0)

  claim number_of(numeral(value, alphabet, min_width), alphabet) == value

  if value > 0 or min_width > 0 {
    a_number_reads_back(value / alphabet.size, alphabet, min_width - 1)
  }
}

// So no other digits of that width have the same value.
pub proof fn digits_write_back(digits: [Char], alphabet: [Char], min_width: Int) {
  require alphabet.size >= 2, every digit in digits { alphabet.has(digit) }

  spec written = numeral(number_of(digits, alphabet), alphabet, min_width)

  claim if min_width == digits.size { written == digits }
  claim written.size <= max(digits.size, min_width)

  if digits.last() is some(last) {
    before = digits[..digits.size - 1]
    digits_write_back(before, alphabet, min_width - 1)
  } else {
    zeros_fill_the_width(alphabet, min_width)
  }
}

proof fn zeros_fill_the_width(alphabet: [Char], min_width: Int) {
  claim numeral(0, alphabet, min_width).size <= max(min_width, 0)
}
