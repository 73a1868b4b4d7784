fn shelf(row: Int, bin: Int) -> Reading {
  parts = [("row", row), ("bin", bin)].map(((segment, number)) => {
    Part { segment, spelling: "{number}", fact: :number(number), corrections: [] }
  })

  Reading { spelling: "{row}-{bin}", parts }
}

fn record_of(known: [(Text, Int)]) -> Record {
  Map.of(known, ((name, number)) => (name, Value.number(number)))
}

fn judge_123(known: [(Text, Int)]) -> Verdict {
  judge([shelf(1, 23), shelf(12, 3)], record_of(known), 2)
}

test "two readings are ambiguous until the record rules one out" {
  both = Ambiguity { readings: [shelf(1, 23), shelf(12, 3)], has_more: false }
  expect judge_123([]) == :ambiguous(both)
  expect judge_123([("row", 12)]) == :accepted(shelf(12, 3))
}

test "when every reading is ruled out, the closest says which segment disagrees" {
  conflict = Conflict { segment: "bin", in_code: :number(3), in_record: :number(4) }
  expect judge_123([("row", 12), ("bin", 4)]) == :disagrees(Disagreement {
    segments: ["bin"],
    closest: [Mismatch { reading: shelf(12, 3), conflicts: [conflict] }],
    has_more: false,
  })
}

test "readings that are equally close are all reported" {
  expect judge_123([("row", 1), ("bin", 3)]) is :disagrees(found)
    and found.segments == ["bin", "row"]
    and found.closest.size == 2
}

test "a list that's cut short says so" {
  three = [shelf(1, 1), shelf(1, 2), shelf(2, 9)]
  expect judge(three, record_of([]), 2) is :ambiguous(all)
    and all.has_more
    and all.readings.size == 2
  expect judge(three, record_of([("row", 1), ("bin", 9)]), 2) is :disagrees(found)
    and found.has_more
    and found.closest.size == 2
    and found.segments == ["bin", "row"]
}
