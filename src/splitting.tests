fn site_and_serial() -> List<Segment> {
  [Segment.text("site", segments.letters, 2, 3), Segment.number("serial", 2, 3)]
}

fn numbers(count: Size, max_width: Int) -> List<Segment> {
  List.filled(count, Segment.number("number", 1, max_width))
}

fn keys_of(text: Str) -> List<Keystroke> { typing.keystrokes(text, c => c == ' ') }

fn splits(layout: [Segment], text: Str) -> List<Text> {
  keys = keys_of(text)
  chars = typing.chars_of(keys)
  valid_splits(layout, keys, Lookalikes(["0O", "5S"])).map(split => {
    split.map(span => Text.from_chars(chars[span.start..span.end])).join("|")
  })
}

test "alphabets and widths decide where a code is cut" {
  expect splits(site_and_serial(), "ABC12") == ["ABC|12"]
  expect splits(site_and_serial(), "AB123") == ["AB|123"]
  expect splits(numbers(2, 2), "123") == ["1|23", "12|3"]
}

test "a separator always ends a segment" {
  expect splits(numbers(2, 2), " 1  23 ") == ["1|23"]
  expect splits(numbers(2, 2), "1 2 3").is_empty()
}

test "a character that's legal in one split isn't replaced to make another" {
  expect splits(site_and_serial(), "ABS12") == ["ABS|12"]
  expect splits(site_and_serial(), "AB512") == ["AB|512"]
}

test "the wrong case or a slip elsewhere doesn't put a legal character in doubt" {
  expect splits(site_and_serial(), "abs12") == ["abs|12"]
  expect splits(site_and_serial(), "0BS1O") == ["0BS|1O"]
}

test "a character that's legal in one split doesn't change its case to make another" {
  layout = [Segment.text("site", "ABO", 1, 2), Segment.text("room", "ab", 1, 2)]
  expect splits(layout, "ABa") == ["AB|a"]
  expect splits(layout, "aba") == ["a|ba"]
  expect splits(layout, "0Ba") == ["0B|a"]
}

test "a change of case in one place doesn't beat a lookalike in another" {
  layout = [Segment.one_of("site", ["O", "0S"]), Segment.text("room", "s", 1, 2)]
  expect splits(layout, "0ss") == ["0|ss", "0s|s"]
}

test "a legal character isn't replaced, however far into its segment it comes" {
  layout = [Segment.text("site", segments.letters, 1, 40), Segment.number("serial", 1, 3)]
  site = "A".repeat(each(1..40)) + "S"
  expect splits(layout, "{site}12") == ["{site}|12"]
  expect splits(layout, "{site}51") == ["{site}|51"]
}

test "splits that replace different characters both stand, even if one replaces more" {
  layout = [Segment.one_of("site", ["O", "0SS"]), Segment.number("serial", 1, 3)]
  expect splits(layout, "0551") == ["0|551", "055|1"]
}

test "twenty segments of varying width don't take exponential time to find one split" {
  expect splits(numbers(20, 4), "1".repeat(80)).size == 1
  expect splits(numbers(20, 4), "1".repeat(50) + "X").is_empty()
}
