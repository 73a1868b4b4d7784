fn options(typed: Char, legal: Str) -> Text {
  lookalikes = Lookalikes(["0O", "OQ", "1Il", "8B", "6b"])
  Text.from_chars(lookalikes.options(typed, legal.char_list()))
}

test "a legal character stays, even beside a legal lookalike" {
  expect options('0', "0O") == "0"
  expect options('l', "1ILl") == "l"
}

test "the position decides which way a lookalike is corrected" {
  expect options('O', "0123") == "0"
  expect options('0', "MNOP") == "O"
}

test "the wrong case is corrected, by itself or along with a lookalike" {
  expect options('o', "0O") == "O"
  expect options('ø', "ÆØÅ") == "Ø"
  expect options('F', "def") == "f"
  expect options('o', "0123") == "0"
}

test "each case keeps its own lookalikes" {
  expect options('B', "68") == "8"
  expect options('b', "68") == "6"
}

test "a character may stand for several, or for none" {
  expect options('l', "1IL") == "1IL"
  expect options('X', "0123") == ""
}

test "groups of lookalikes don't chain" { expect options('Q', "0123") == "" }

test "the wrong case or a lookalike is one slip, and both together aren't" {
  lookalikes = Lookalikes(["0O"])
  expect lookalikes.is_one_slip_from(each('o', '0'), ['O'])
  expect not lookalikes.is_one_slip_from('o', ['0'])
}
