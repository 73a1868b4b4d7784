import ./facts { CodedYear }

fn shelf(row: Int, bin: Int) -> Reading {
  parts = [("row", row), ("bin", bin)].map(((segment, number)) => {
    Part { segment, spelling: "{number}", fact: :number(number), corrections: [] }
  })

  Reading { spelling: "{row}-{bin}", parts }
}

fn record_of(known: [(Text, Int)]) -> Record {
  Map.of(known, ((name, number)) => (name, Value.number(number)))
}

fn judge_123(known: [(Text, Int)]) -> Verdict {
  judge([shelf(1, 23), shelf(12, 3)], record_of(known), 2)
}

test "two readings are ambiguous until the record rules one out" {
  both = Ambiguity { readings: [shelf(1, 23), shelf(12, 3)], has_more: false }
  expect judge_123([]) == :ambiguous(both)
  expect judge_123([("row", 12)]) == :accepted(shelf(12, 3))
}

test "when every reading is ruled out, the closest says which segment disagrees" {
  conflict = Conflict { segment: "bin", in_code: :number(3), in_record: :number(4) }
  expect judge_123([("row", 12), ("bin", 4)]) == :disagrees(Disagreement {
    segments: ["bin"],
    closest: [Mismatch { reading: shelf(12, 3), conflicts: [conflict] }],
    has_more: false,
  })
}

test "readings that are equally close are all reported" {
  expect judge_123([("row", 1), ("bin", 3)]) is :disagrees(found)
    and found.segments == ["bin", "row"]
    and found.closest.size == 2
}

test "a list that's cut short says so" {
  three = [shelf(1, 1), shelf(1, 2), shelf(2, 9)]
  expect judge(three, record_of([]), 2) is :ambiguous(all)
    and all.has_more
    and all.readings.size == 2
  expect judge(three, record_of([("row", 1), ("bin", 9)]), 2) is :disagrees(found)
    and found.has_more
    and found.closest.size == 2
    and found.segments == ["bin", "row"]
}

// The season 20/20, with one of its years typed as 2020.
fn season(in_full: Str) -> Reading {
  parts = ["from", "to"].map(segment => Part {
    segment,
    spelling: "20",
    fact: :year(CodedYear { ending: 20, digits: 2 }),
    corrections: [],
    full_year: if segment == in_full { 2020 } else { none },
  })

  Reading { spelling: "20/20", parts }
}

test "a year in full only agrees with itself, and its conflict has all four digits" {
  expect judge([season("to")], Map.of_pairs([("to", :year(2020))]), 2) is :accepted(_)
  expect judge([season("to")], Map.of_pairs([("from", :year(1920))]), 2) is :accepted(_)
  expect judge([season("to")], Map.of_pairs([("to", :year(1920))]), 2) is :disagrees(found)
    and found.closest[0].conflicts.map(each => "{each.in_code} {each.in_record}") == ["2020 1920"]
}

test "readings that are spelled alike are listed once, though each names its own conflict" {
  record: Record = Map.of_pairs([("from", :year(1920)), ("to", :year(1920))])
  expect judge([season("from"), season("to")], record, 2) is :disagrees(found)
    and found.segments == ["from", "to"]
    and found.closest.size == 1
    and not found.has_more
}
