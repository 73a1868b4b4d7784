import ./segments { letters }

// Each pattern is written as its options, and then its cost.
fn shown(segment: Segment, typed: Str, known: Value? = none) -> List<Text> {
  patterns_for(segment, typed.char_list(), Lookalikes(["0OQ", "?017"]), known).map(pattern => {
    "{pattern.options.map(list => Text.from_chars(list)).join(" ")}: {pattern.cost}"
  })
}

fn typed_word(spelling: Str, segment: Segment, typed: Str, known: Value? = none) -> Text {
  smudged = Lookalikes(["?0123456789"])
  Text.from_chars(word_spelled(spelling.char_list(), segment, typed.char_list(), smudged, known))
}

test "a text's spellings are one pattern, and the record's value is another" {
  batch = Segment.text("batch", letters, 3)
  expect shown(batch, "0A0") == ["OQ A OQ: 0"]
  expect shown(batch, "0A0", :text("QAO")) == ["Q A O: 0", "OQ A OQ: 1"]
  expect shown(batch, "0A0", :text("QBO")) == ["OQ A OQ: 1"]
  expect shown(batch, "QAO", :text("QAO")) == ["Q A O: 0"]
}

test "a list only has the spellings that are in it" {
  site = Segment.lookup("site", [("OQ", "north"), ("QO", "south"), ("QQ", "north")])
  expect shown(site, "00", :text("north")) == ["O Q: 0", "Q O: 1", "Q Q: 0"]
}

test "a number has just the leading zeros of its padding" {
  serial = Segment.number("serial", 1, 4, pad_to: 2)
  expect shown(serial, "?") == ["0 017: 0"]
  expect shown(serial, "0??5") == ["017 5: 0", "17 017 5: 0"]
  expect shown(serial, "?5?5") == ["5 017 5: 0", "17 5 017 5: 0"]
  expect typed_word("07", serial, "?") == "7"
  expect typed_word("15", serial, "0??5") == "0015"
}

test "a year in full is spelled without its century, which still has to agree" {
  year = Segment.year("year")
  expect shown(year, "2O24") == ["2 4: 0"]
  expect shown(year, "2O24", :year(1924)) == ["2 4: 1"]
  expect shown(year, "?92?", :year(1927)) == ["2 7: 0", "2 017: 1"]
  expect shown(year, "?92?", :year(2027)) == ["2 017: 1"]
  expect typed_word("24", year, "??24", :year(1924)) == "1924"
  expect typed_word("24", year, "2?24", :year(1924)) == "2024"
}
