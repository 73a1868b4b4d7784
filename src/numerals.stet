// Whole numbers in any alphabet. Its first character is zero, and its size is the base.

// Returns none if a digit isn't in the alphabet, or if the number is too large for an Int.
pub fn value_of(digits: [Char], alphabet: [Char]) -> Int? {
  var value = 0
  for digit in digits {
    shifted = try value.checked_mul(alphabet.size)
    value = try shifted.checked_add(try alphabet.find(digit))
  }

  value
}

// Writes a number, with zeros in front if it has fewer digits than min_width.
pub fn digits_of(value: Int, alphabet: [Char], min_width: Int) -> List<Char> {
  require value >= 0, alphabet.size >= 2

  var digits = List<Char>(), rest = value
  while rest > 0 {
    digits.push(alphabet[rest % alphabet.size])
    rest /= alphabet.size
  }

  for _ in digits.size..min_width { digits.push(alphabet[0]) }

  digits.reversed()
}

// Whether every number of this width fits in an Int.
pub fn all_fit(width: Int, base: Int) -> Bool {
  require base >= 2

  var largest = 0
  for _ in 0..width {
    shifted = largest.checked_mul(base) else return false
    largest = shifted.checked_add(base - 1) else return false
  }

  true
}
