fn fact_in(segment: Segment, word: Str) -> Fact { decode(segment, word.char_list()) }
fn spelled(segment: Segment, word: Str) -> Text { standard_spelling(segment, word.char_list()) }

test "each kind of segment decodes its own kind of fact" {
  expect fact_in(Segment.text("batch", letters, 2), "AB") == :text("AB")
  expect fact_in(Segment.number("serial", 4), "0042") == :number(42)
  expect fact_in(Segment.number("serial", 2, alphabet: "0123456789ABCDEF"), "2A") == :number(42)
  expect fact_in(Segment.year("year"), "07") == :year(CodedYear { ending: 7, digits: 2 })
  expect fact_in(Segment.lookup("site", [("LON", "London")]), "LON") == :text("London")
  expect fact_in(Segment.one_of("size", ["S", "XL"]), "XL") == :text("XL")
}

test "a number has one standard spelling, however many zeros were typed" {
  serial = Segment.number("serial", 1, max_width: 5, pad_to: 3)
  expect spelled(serial, each("42", "042", "00042")) == "042"
  expect spelled(serial, "12345") == "12345"
  expect spelled(serial, "0") == "000"
}

test "a year in full has the spelling and the fact of its last two digits" {
  year = Segment.year("year")
  word = each("1907", "2007")
  expect spelled(year, word) == "07" and fact_in(year, word) == fact_in(year, "07")
  expect full_year_in(year, word.char_list()) == word.to_int()
  expect full_year_in(year, ['0', '7']) is none
  expect full_year_in(Segment.year("year", 4), word.char_list()) is none
}

test "only a year of two digits may be in full, and only from 1900 to 2099" {
  for number in 0..10_000 {
    word = number.zero_pad(4).char_list()
    expect is_word_of(Segment.year("year"), word) == (1900 <= number <= 2099)
    expect not is_word_of(Segment.year("year", 1), word)
    expect not is_word_of(Segment.year("year", 3), word)
    expect not is_word_of(Segment.number("serial", 2), word)
  }
}

test "what's legal in a list of spellings depends on the width and the index" {
  site = Segment.one_of("site", ["LON", "OSL", "B1"])
  expect site.legal_at(3, 1) == ['O', 'S']
  expect site.legal_at(2, 1) == ['1']
}

test "a segment that makes no sense is refused" {
  expect Segment.text("x", letters, each(0, -1)) fails FormatError { flaw: :bad_width, .. }
  expect Segment.text("x", letters, 3, max_width: 2) fails FormatError { flaw: :bad_width, .. }
  expect Segment.text("x", "", 1) fails FormatError { flaw: :small_alphabet, .. }
  expect Segment.text("x", "ABA", 1) fails FormatError { flaw: :repeated_character, .. }
  expect Segment.number("x", 1, alphabet: "0") fails FormatError { flaw: :small_alphabet, .. }
  expect Segment.number("x", 19) fails FormatError { flaw: :number_too_wide, .. }
  expect Segment.number("x", 2, pad_to: each(1, 3)) fails FormatError { flaw: :bad_padding, .. }
  expect Segment.year("x", each(0, 5)) fails FormatError { flaw: :bad_year_digits, .. }
  expect Segment.one_of("x", []) fails FormatError { flaw: :no_spellings, .. }
  expect Segment.one_of("x", ["A", ""]) fails FormatError { flaw: :bad_width, .. }
  expect Segment.one_of("x", ["A", "A"]) fails FormatError { flaw: :repeated_spelling, .. }
}

expect "{flawed("site", :repeated_spelling)}" == `the segment "site" lists a spelling twice`
