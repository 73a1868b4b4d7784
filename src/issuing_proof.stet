// Why an issued code is accepted with its record too. Nothing here is compiled.

part of formats

// A code that has one reading with no record can't have more with one.
proof fn a_record_adds_no_reading(format: Format, written: Reading, record: Record) {
  require format.is_standard_code(written), format.passes(spellings_of(written.parts))
  require agrees(written, record), format.check(written.spelling) returns :accepted(_)

  claim format.accepts_as_spelled(written.spelling, record)

  prove every limit: ListLimit {
    if format.check(written.spelling, record, limit) returns verdict {
      verdict is not :ambiguous(_)
    }
  } by {
    if format.check(written.spelling, record, limit) returns :ambiguous(found)
        and format.check(written.spelling) returns alone {
      prove is_real_choice(found.readings, record)
      prove allows_for(alone, found.readings[0]) and allows_for(alone, found.readings[1])
    }
  }
}
