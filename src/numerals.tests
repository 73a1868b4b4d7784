test "a number reads back as it was written" (value: Size, min_width: u8) {
  alphabet = each("01", "0123456789", "ABCDEFGHJKMNP").char_list()
  digits = digits_of(value, alphabet, min_width)
  expect value_of(digits, alphabet) == value
  expect digits.size == min_width or (digits.size > min_width and digits[0] != alphabet[0])
}

test "the largest Int is read, and nothing beyond it" {
  decimal = "0123456789".char_list()
  expect value_of("9223372036854775807".char_list(), decimal) == Int.max_value()
  expect value_of("9223372036854775808".char_list(), decimal) is none
}

expect all_fit(18, 10) and not all_fit(19, 10)
expect all_fit(63, 2) and not all_fit(64, 2) and not all_fit(Int.max_value(), 2)
