fn words(segment: Segment, typed: Str, known: Value? = none, enough: Size = 99) -> List<Text> {
  found = possible_words(segment, typed.char_list(), Lookalikes(["0OQ", "17I"]), known, enough)
  found.map(word => Text.from_chars(word))
}

test "every way to correct a segment is found" {
  expect words(Segment.text("site", segments.letters, 3), "L0N") == ["LON", "LQN"]
  expect words(Segment.year("year"), "IO") == ["10", "70"]
  expect words(Segment.year("year"), "X0").is_empty()
}

test "a year in full is corrected in all four digits, and has to start with a century" {
  expect words(Segment.year("year"), "I9IO") == ["1910", "1970"]
  expect words(Segment.year("year"), each("2I24", "7924", "20X4")).is_empty()
}

test "where a year in full could be of either century, the known year decides" {
  (known, word) = each((1924, "1924"), (2024, "2024"), (1824, "2024"))
  smudged = Lookalikes(["?0123456789"])
  expect possible_words(Segment.year("year"), "??24".char_list(), smudged, :year(known), 9)
    == [word.char_list()]
}

test "a list of spellings narrows the corrections" {
  expect words(Segment.one_of("site", ["LON", "OSL"]), "l0n") == ["LON"]
}

test "a legal character isn't replaced to reach a listed spelling" {
  site = Segment.one_of("site", ["LON", "S01"])
  expect words(site, "L0N").is_empty()
  expect words(site, "S0I") == ["S01"]
}

test "a legal character isn't replaced to reach the known value" {
  expect words(Segment.number("serial", 2), "1O", :number(70)) == ["10"]
}

test "the known value is found, however far down the list it comes" {
  expect words(Segment.number("serial", 4), "OIII", :number(777), 1) == ["0111", "0777"]
  expect words(Segment.text("site", "OQ", 3), "000", :text("QQO"), 1) == ["OOO", "QQO"]
  expect words(Segment.year("year"), "II", :year(1977), 1).has("77")
}

test "a known value that the segment can't hold adds nothing" {
  expect words(Segment.number("serial", 1), "I", :number(each(-7, 17)), 1) == ["1"]
}

test "the known value is found in any base" {
  hex = Segment.number("serial", 3, alphabet: "0123456789ABCDEF")
  expect words(hex, "IFI", :number(0x7f7), 1) == ["1F1", "7F7"]
}

test "every year is found, even if each digit could be any" {
  smudged = Lookalikes(["?0123456789"])
  expect possible_words(Segment.year("year", 4), "????".char_list(), smudged, none, 1).size
    == 10_000
}
