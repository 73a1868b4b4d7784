// Rules 1 and 6 from a user's side, on wide formats, with no model of how a code is read.

import random { Rng }
import refcode { Reading, Record, Verdict }
import ./samples { Code, Layout }

fn readings_in(verdict: Verdict) -> List<Reading> {
  match verdict {
    :accepted(reading) => [reading]
    :ambiguous(found) => found.readings
    :disagrees(found) => found.closest.map(each => each.reading)
    :mistyped(_) => panic("the format has no check")
    :unreadable(_) => []
  }
}

fn as_if_typed_right(reading: Reading) -> Reading {
  Reading {
    ..reading,
    parts: reading.parts.map(part => refcode.Part { ..part, corrections: [], full_year: none }),
  }
}

test "any code's standard spelling reads back uncorrected, with the same facts" {
  var rng = random.new(1)
  for _ in 0..3_000 {
    (layout, format) = samples.usable_layout(edit rng)
    code = samples.random_code(edit rng, layout)
    text = samples.standard_code(layout, code)
    facts = List.filled_by(code.size, i => samples.fact_of(layout.fields[i], code[i]))

    verdict = format.check(text, samples.full_record(edit rng, layout, code), 1000)
    expect verdict is :accepted(_) | :ambiguous(_)
    expect readings_in(verdict).any(reading => {
      reading.spelling == text
        and reading.parts.map(part => part.fact) == facts
        and reading.corrections().is_empty()
    })

    if layout.fields[1..].all(field => field.separator != "") {
      expect format.check(text) is :accepted(_)
    }
  }
}

test "every spelling that a verdict offers reads back as that reading" {
  var rng = random.new(2), offered = 0
  for _ in 0..2_000 {
    (layout, format) = samples.usable_layout(edit rng)
    text = samples.mistyped(edit rng, layout, samples.random_code(edit rng, layout))
    for reading in readings_in(format.check(text, max_listed: 3)) {
      offered += 1
      expect readings_in(format.check(reading.spelling, max_listed: 1000))
        .has(as_if_typed_right(reading))
    }
  }

  expect offered >= 1_000
}

test "a correct code is never corrected, whatever record it's checked against" {
  var rng = random.new(3)
  for _ in 0..3_000 {
    (layout, format) = samples.usable_layout(edit rng)
    code = samples.random_code(edit rng, layout)
    for text in [code.join(""), samples.standard_code(layout, code)] {
      record = samples.random_record(edit rng, layout, samples.random_code(edit rng, layout))
      readings = readings_in(format.check(text, record))
      expect not readings.is_empty() and readings.all(reading => reading.corrections().is_empty())
    }
  }
}
