import ./segments { letters }

fn blamed(text: Str) -> Int {
  layout = [Segment.text("site", letters, 2, 3), Segment.number("serial", 2, 3)]
  segment_at_fault(layout, typing.keystrokes(text, c => c == ' '), Lookalikes(["0O", "5S"]))
}

test "the segment that can't be read is named" {
  expect blamed(each("", "A?12", "A 12", "ABC12 34")) == 0
  expect blamed(each("ABC", "ABC1?", "ABC1234", "ABC 12 3")) == 1
}
