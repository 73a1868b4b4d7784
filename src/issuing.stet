// The steps that take a record to its code.

part of formats

// Why a good record has no code. The first two name the segment.
pub type IssueError = missing_value(Text) | no_spelling(Text) | ambiguous

pub IssueError is Shown {
  fn text(self) -> Text {
    match self {
      :missing_value(name) => "the record has no value for \"{name}\""
      :no_spelling(name) => "the segment \"{name}\" has no spelling for the record's value"
      :ambiguous => "the record's code could also be read as another's"
    }
  }
}

// The standard spelling of a record's code. Values are never corrected, and only a year is
// shortened to fit.
pub fn Format.issue(self, record: Record) -> Text fails RecordError | IssueError {
  // Rule 8 of NOTES.md.
  claim if succeeds {
    @accepts_as_spelled(result, record) and @accepts_as_spelled(result, Map())
  }

  claim if succeeds {
    any reading: Reading { @is_code_for(reading, record) and reading.spelling == result }
  }

  // It only fails for a reason, and gives the first.
  claim (fails RecordError) == any name, value in record { not @can_compare(name, value) }
  claim if fails IssueError.missing_value(name) {
    @is_first_fault(name, record) and not record.has(name)
  }

  claim if fails IssueError.no_spelling(name) { @is_first_fault(name, record) and record.has(name) }
  claim if fails IssueError.ambiguous {
    any reading: Reading {
      @is_code_for(reading, record) and @check(reading.spelling) returns :ambiguous(_)
    }
  }

  @validate(record)

  written = @write(record)
  verdict = @check(written.spelling)
  if verdict is :ambiguous(_) { fail IssueError.ambiguous }

  proof a_record_adds_no_reading(self, written, record)

  // Rule 8 is also about checking with no record.
  proof a_record_adds_no_reading(self, written, Map())
  written.spelling
}

fn Format.write(self, record: Record) -> Reading fails IssueError {
  proved require every name, value in record { @can_compare(name, value) }

  claim if succeeds { @is_code_for(result, record) }
  claim if fails IssueError.missing_value(name) {
    @is_first_fault(name, record) and not record.has(name)
  }

  claim if fails IssueError.no_spelling(name) { @is_first_fault(name, record) and record.has(name) }
  claim never fails IssueError.ambiguous

  var parts = List<Part>(), spellings = List<Text>()
  for at, segment in @segments {
    invariant parts.size == at and spellings == spellings_of(parts)
    invariant every i, part in parts {
      is_part_of_record(part, @segments[i], record) and can_issue(@segments[i], record)
    }

    invariant at < @segments.size or @passes(spellings)

    word = match segment.own_check {
      some(check) => check.word_for(@segments, spellings)
      none => word_from(record, segment)
    }

    spelling = segments.standard_spelling(segment, word)
    fact = segments.decode(segment, word)
    parts.push(Part { segment: segment.name, spelling, fact, corrections: [] })
    spellings.push(spelling)
  }

  Reading { spelling: @join(spellings), parts }
}

fn word_from(record: Record, segment: Segment) -> Word fails IssueError {
  match record.get(segment.name) {
    some(value) => segments.encode(segment, value) else fail :no_spelling(segment.name)
    none => segments.only_word(segment) else fail :missing_value(segment.name)
  }
}

// The rest of this file defines the terms that the claims use.

spec fn Format.is_code_for(self, reading: Reading, record: Record) -> Bool {
  @is_standard_code(reading)
    and @passes(spellings_of(reading.parts))
    and every i, part in reading.parts {
      is_part_of_record(part, @segments[i], record) and can_issue(@segments[i], record)
    }
}

// It agrees with the record, and no spelling that's listed before it has the same meaning.
spec fn is_part_of_record(part: Part, segment: Segment, record: Record) -> Bool {
  is_standard(part, segment)
    and not is_wrong(part, record)
    and segment.is_first_listed(chars_in(part.spelling))
}

spec fn can_issue(segment: Segment, record: Record) -> Bool {
  if segment.own_check is not none { return true }
  value = record.get(segment.name)
    else return segment.kind is :choice(listing) and listing.choices.size == 1
  segment.can_spell(value)
}

spec fn Format.is_first_fault(self, name: Str, record: Record) -> Bool {
  any i, segment in @segments {
    segment.name == name
      and not can_issue(segment, record)
      and every earlier in @segments[..i] { can_issue(earlier, record) }
  }
}

spec fn Format.accepts_as_spelled(self, code: Str, record: Record) -> Bool {
  opaque

  every limit: ListLimit {
    if @check(code, record, limit) returns verdict {
      verdict is :accepted(reading) and reading.spelling == code
    }
  }
}
