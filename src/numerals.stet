// Whole numbers in any alphabet. Its first character is zero, and its size is the base.

part numerals_proof

// Returns none if a digit isn't in the alphabet, or if the number is too large for an Int.
pub fn value_of(digits: [Char], alphabet: [Char]) -> Int? {
  claim if result is some(value) { value == number_of(digits, alphabet) }

  var value = 0
  for digit in digits {
    shifted = try value.checked_mul(alphabet.size)
    value = try shifted.checked_add(try alphabet.find(digit))
  }

  value
}

// Writes a number, with zeros in front if it has fewer digits than min_width.
pub fn digits_of(value: Int, alphabet: [Char], min_width: Int) -> List<Char> {
  require value >= 0, alphabet.size >= 2

  claim result == numeral(value, alphabet, min_width)

  var digits = List<Char>(), rest = value
  while rest > 0 {
    invariant rest >= 0
    invariant numeral(rest, alphabet, min_width - digits.size) + digits.reversed()
      == numeral(value, alphabet, min_width)

    digits.push(alphabet[rest % alphabet.size])
    rest /= alphabet.size
  }

  while digits.size < min_width {
    invariant numeral(0, alphabet, min_width - digits.size) + digits.reversed()
      == numeral(value, alphabet, min_width)

    digits.push(alphabet[0])
  }

  digits.reversed()
}

// Whether every number of this width fits in an Int.
pub fn all_fit(width: Int, base: Int) -> Bool {
  require base >= 2

  var largest = 0
  for _ in 0..width {
    shifted = largest.checked_mul(base) else return false
    largest = shifted.checked_add(base - 1) else return false
  }

  true
}

// The rest of this file defines the terms that the claims use.

pub spec fn number_of(digits: [Char], alphabet: [Char]) -> Int {
  claim result >= 0

  last = digits.last() else return 0
  number_of(digits[..digits.size - 1], alphabet) * alphabet.size + (alphabet.find(last) else 0)
}

pub spec fn numeral(value: Int, alphabet: [Char], min_width: Int) -> [Char] {
  decreases max(value, 0) + max(min_width, 0)

  claim every digit in result { alphabet.has(digit) }
  claim if value >= 0 and alphabet.size >= 2 { result.size >= min_width }

  if alphabet.size < 2 or value < 0 or (value == 0 and min_width <= 0) { return [] }
  numeral(value / alphabet.size, alphabet, min_width - 1) + [alphabet[value % alphabet.size]]
}
