// What a year in full must never cost, from a user's side, with no model of how a code is read.

import random { Rng }
import refcode { Format, IssueError, Record, digits }
import ./samples { Code, Field, Layout }

// A short year among numbers of varying width, and perhaps a check.
fn year_among_numbers(edit rng: Rng, has_check: Bool) -> Layout {
  var fields = List.filled_by(1 + rng.below(2), i => {
    kind: samples.Kind = :number(1 + rng.below(4))
    Field { name: "{i}", kind, alphabet: digits, min_width: 1, max_width: 4 + rng.below(3) }
  })

  year = Field { name: "year", kind: :year, alphabet: digits, min_width: 2, max_width: 2 }
  fields.insert(rng.below(fields.size + 1), year)
  if has_check {
    check = samples.Check { scheme: :luhn, covers: fields.map(field => field.name) }
    fields.push(Field { ..year, name: "check", kind: :text, min_width: 1, max_width: 1, check })
  }

  separator = ["", "-"][rng.below(2)]
  for edit field in fields[1..] { field.separator = separator }

  Layout { fields, groups: [] }
}

// Its year is from 1900 to 2099. Returns none if its code would be ambiguous.
fn random_issued(edit rng: Rng, layout: Layout, format: Format) -> (Record, Code)? {
  var record = samples.full_record(edit rng, layout, samples.random_code(edit rng, layout))
  record.swap_remove("check")
  record["year"] = :year(1900 + rng.below(200))
  code = format.issue(record) catch IssueError.ambiguous { return none }

  :accepted(reading) = format.check(code) else panic("{code} isn't accepted")
  (record, reading.parts.map(part => part.spelling))
}

test "a code with its year in full and its separators left out still has its own reading" {
  var rng = random.new(1), ambiguous = 0
  for _ in 0..2_000 {
    layout = year_among_numbers(edit rng, rng.below(2) == 0)
    if layout.fields[1].separator == "" { continue }

    format = samples.format_of(layout)
    (record, code) = random_issued(edit rng, layout, format) else panic("it has separators")
    typed = List
      .filled_by(code.size, i => {
        if layout.fields[i].name == "year" { "{record["year"]}" } else { code[i] }
      })
      .join("")

    standard = samples.standard_code(layout, code)
    expect format.check(typed, record) is :accepted(reading) and reading.spelling == standard
    match format.check(typed, max_listed: 1000) {
      :ambiguous(found) => {
        ambiguous += 1
        expect found.readings.any(each => each.spelling == standard)
      }
      verdict => expect verdict is :accepted(only) and only.spelling == standard
    }
  }

  expect ambiguous >= 100
}

test "a wrong digit that leaves each segment in a standard spelling never makes a year in full" {
  var rng = random.new(2), mistyped = 0
  for _ in 0..300 {
    layout = year_among_numbers(edit rng, true)
    format = samples.format_of(layout)
    (_, code) = random_issued(edit rng, layout, format) else continue
    for i, word in code {
      for at in 0..word.size {
        for digit in [0, 1, 2, 9] {
          var wrong = copy code
          wrong[i] = "{word[..at]}{digit}{word[at + 1..]}"
          if samples.standard_word(layout.fields[i], wrong[i]) != wrong[i] { continue }

          verdict = format.check(samples.standard_code(layout, wrong))
          if verdict is :mistyped(_) { mistyped += 1 }
          if verdict is :accepted(reading) {
            expect reading.parts.all(part => part.full_year is none)
          }
        }
      }
    }
  }

  expect mistyped >= 1_000
}
