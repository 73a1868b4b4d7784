// Codes with a check, and far too many readings to try them all.

import refcode { Format, Reading, Record, Segment, Value, letters }

fn checked(layout: [Segment]) -> Format {
  Format(layout + [Segment.check("check", :mod_97)], ["0OQ", "?0123456789"], "-")
}

fn batch_of(text: Str) -> Record { Map.of_pairs([("batch", :text(text))]) }

fn passes(format: Format, reading: Reading) -> Bool {
  format.issue(batch_of(reading.parts[0].spelling)) == reading.spelling
}

test "a batch with 2^40 readings gets its exact verdict" {
  format = checked([Segment.text("batch", letters, 40)])
  typed = "0".repeat(40) + "91"
  expect format.check(typed) is :ambiguous(found)
    and found.has_more
    and Set.of(found.readings.map(reading => reading.spelling)).size == 20
    and found.readings.all(reading => passes(format, reading))
  expect format.check(typed, batch_of("Q".repeat(40))) is :accepted(reading)
    and reading.spelling == "Q".repeat(40) + "-91"

  expect format.issue(batch_of("O".repeat(40))) == "O".repeat(40) + "-02"
  expect format.check(typed, batch_of("O".repeat(40))) is :disagrees(wrong)
    and wrong.segments == ["batch"]
    and wrong.has_more
    and wrong.closest.all(mismatch => passes(format, mismatch.reading))
}

test "a batch with 2^40 readings is mistyped if none has its check" {
  format = checked([Segment.text("batch", letters, 40)])
  typed = "0".repeat(40) + each("00", "01", "99")
  expect format.check(typed) is :mistyped(found) and found.segments.is_empty()
  expect format.check(typed, batch_of("A".repeat(40))) is :mistyped(wrong)
    and wrong.segments == ["batch"]
}

test "a batch of 50,000 lookalikes gets its exact verdict" {
  format = checked([Segment.text("batch", letters, 1, Int.max_value())])
  expect format.check("0".repeat(50_000) + "-91", max_listed: 2) is :ambiguous(found)
    and found.has_more
    and found.readings.all(reading => passes(format, reading))
}

test "of forty segments with two readings each, every one that could be at fault is named" {
  layout = List.filled_by(40, i => {
    if i % 2 == 0 { Segment.text("{i}", letters, 1) } else { Segment.one_of("{i}", ["O", "Q"]) }
  })

  format = checked(layout)
  record = Map.of(layout, segment => (segment.name, Value.text("O")))

  // No single Q gives this check, so the closest readings are the pairs that do.
  var at_fault = Set<Text>()
  for first in 0..40 {
    for second in 0..=first {
      var other = copy record
      other["{first}"] = :text("Q")
      other["{second}"] = :text("Q")
      if not format.issue(other).ends_with("-07") { continue }

      expect first != second
      at_fault.extend(["{first}", "{second}"])
    }
  }

  expect at_fault.size > 6
  expect format.check("0".repeat(40) + "07", record, 2) is :disagrees(found)
    and found.has_more
    and Set.of(found.segments) == at_fault
}

test "numbers that may have any count of leading zeros get their exact verdict" {
  format = checked([Segment.number("row", 1, 18), Segment.number("bin", 1, 18)])
  smudged = "?".repeat(36)
  record: Record = Map.of_pairs([("row", :number(1)), ("bin", :number(23))])
  code = format.issue(record)
  expect format.check(smudged + code.last_bytes(2), record) is :accepted(reading)
    and reading.spelling == code
  expect format.check(smudged + "40") is :ambiguous(found) and found.has_more
  expect format.check(smudged + "99") is :mistyped(_)
}

test "a code with a check and thousands of splits gets its exact verdict" {
  layout = List.filled_by(8, i => Segment.text("{i}", letters, 1, 4))
  format = checked(layout)
  record = Map.of(layout, segment => (segment.name, Value.text("OQO")))
  code = format.issue(record)
  typed = "0".repeat(24) + code.last_bytes(2)
  expect format.check(typed) is :ambiguous(found) and found.has_more
  expect format.check(typed, record) is :accepted(reading) and reading.spelling == code
}
