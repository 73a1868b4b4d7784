// The steps that take a record to its code.

part of formats

// Why a good record has no code. The first two name the segment.
pub type IssueError = missing_value(Text) | no_spelling(Text) | ambiguous

pub IssueError is Shown {
  fn text(self) -> Text {
    match self {
      :missing_value(name) => "the record has no value for \"{name}\""
      :no_spelling(name) => "the segment \"{name}\" has no spelling for the record's value"
      :ambiguous => "the record's code could also be read as another's"
    }
  }
}

// The standard spelling of a record's code. Values are never corrected, and only a year is
// shortened to fit.
pub fn Format.issue(self, record: Record) -> Text fails RecordError | IssueError {
  @validate(record)

  var spellings = List<Text>()
  for segment in @segments {
    word = match segment.own_check {
      some(check) => check.word_for(@segments, spellings)
      none => word_from(record, segment)
    }

    spellings.push(segments.standard_spelling(segment, word))
  }

  code = @join(spellings)
  if @check(code, max_listed: 2) is :ambiguous(_) { fail IssueError.ambiguous }
  code
}

fn word_from(record: Record, segment: Segment) -> Word fails IssueError {
  match record.get(segment.name) {
    some(value) => segments.encode(segment, value) else fail :no_spelling(segment.name)
    none => segments.only_word(segment) else fail :missing_value(segment.name)
  }
}
