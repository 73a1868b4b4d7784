fn check_text(scheme: Scheme, covered: Str) -> Text {
  Text.from_chars(check_for(scheme, covered.char_list()))
}

test "Luhn doubles from the right, whether the count of digits is even or odd" {
  expect check_text(:luhn, "7992739871") == "3"
  expect check_text(:luhn, "411111111111111") == "1"
  expect check_text(:luhn, "123") == "0"
}

test "mod 97 gives two digits, from 02 to 98" {
  expect check_text(:mod_97, "5493001KJTIIGC8Y1R") == "12"
  expect check_text(:mod_97, "LON24S0087") == "02"
  expect check_text(:mod_97, "0") == "98"
}

test "mod 37 gives a digit, a capital or a star" {
  expect check_text(:mod_37, "LON24S0042") == "0"
  expect check_text(:mod_37, "G123498654321") == "H"
  expect check_text(:mod_37, "1") == "*"
}
