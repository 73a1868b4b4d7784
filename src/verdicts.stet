// Decides what to say of a code, given its readings and the record that it belongs to.

import ./facts { Fact, Record, Value }
import ./readings { Part, Reading }

pub type Verdict =
  | accepted(Reading)
  | ambiguous(Ambiguity)
  | disagrees(Disagreement)
  | mistyped(Mistyped)
  | unreadable(Unreadable)

// Two or more readings that agree with the record. has_more says that the list was cut short.
pub data Ambiguity { readings: List<Reading>, has_more: Bool }

// No reading agrees with the record. The closest are those with the fewest conflicts, and has_more
// says that their list was cut short. `segments` names each segment in which any of them conflicts.
pub data Disagreement { segments: List<Text>, closest: List<Mismatch>, has_more: Bool }

pub data Mismatch { reading: Reading, conflicts: List<Conflict> }
pub data Conflict { segment: Text, in_code: Fact, in_record: Value }

// The text has readings, but none has the right check. It has no spelling, since someone would copy
// it. `segments` names those that conflict in the closest readings, so it's empty if one agrees.
pub data Mistyped { segments: List<Text> }

// The text has no reading at all, and this segment is the likeliest to be mistyped.
pub data Unreadable { segment: Text }

// An ambiguity can't be shown with fewer than two readings.
pub type ListLimit = Size where it >= 2

pub fn judge(readings: [Reading], record: Record, max_listed: ListLimit) -> Verdict {
  require not readings.is_empty()

  spec agreeing_count = readings.count(reading => agrees(reading, record))

  claim (result is :disagrees(_)) == (agreeing_count == 0)
  claim (result is :accepted(_)) == (agreeing_count == 1)
  claim (result is :ambiguous(_)) == (agreeing_count >= 2)
  claim if result is :accepted(chosen) { readings.has(chosen) and agrees(chosen, record) }
  claim every offered in offered_by(result) { readings.has(offered) }

  // A code is never accepted on a guess.
  claim if result is :accepted(chosen) {
    every other in readings { other == chosen or not agrees(other, record) }
  }

  claim if result is :ambiguous(ambiguity) {
    every offered in ambiguity.readings { agrees(offered, record) }
  }

  claim if result is :ambiguous(ambiguity) {
    ambiguity.has_more == (agreeing_count > max_listed)
      and ambiguity.readings
        == readings.filter(reading => agrees(reading, record))[..min(agreeing_count, max_listed)]
  }

  claim if result is :disagrees(found) { reports_closest(found, readings, record) }

  agreeing = readings.filter(reading => conflicts(reading, record).is_empty())

  match agreeing.size {
    0 => :disagrees(disagreement(readings, record, max_listed))
    1 => :accepted(agreeing[0])
    else => :ambiguous(Ambiguity {
      readings: agreeing.first_items(max_listed),
      has_more: agreeing.size > max_listed,
    })
  }
}

// What's left of a verdict if none of the readings that it judged has the right check.
pub fn mistyped(verdict: Verdict) -> Verdict {
  :disagrees(found) = verdict else return :mistyped(Mistyped { segments: [] })
  :mistyped(Mistyped { segments: found.segments })
}

fn disagreement(readings: [Reading], record: Record, max_listed: ListLimit) -> Disagreement {
  require not readings.is_empty()

  claim reports_closest(result, readings, record)

  mismatches = readings.map(reading => Mismatch { reading, conflicts: conflicts(reading, record) })
  fewest = mismatches.map(mismatch => mismatch.conflicts.size).min()
  closest = mismatches.filter(mismatch => mismatch.conflicts.size == fewest)
  names = closest.flat_map(mismatch => mismatch.conflicts.map(conflict => conflict.segment))

  prove every i, reading in readings {
    mismatches[i].reading == reading
      and mismatches[i].conflicts == conflicts_of(reading.parts, record)
  }

  prove every i, reading in readings {
    (mismatches[i].conflicts.size == fewest) == is_closest(reading, readings, record)
  }

  prove every mismatch in closest {
    readings.has(mismatch.reading)
      and is_closest(mismatch.reading, readings, record)
      and mismatch.conflicts == conflicts_of(mismatch.reading.parts, record)
  }

  prove every i, reading in readings {
    if is_closest(reading, readings, record) { closest.has(mismatches[i]) }
  }

  prove every name: Text {
    names.has(name) == any mismatch in closest {
      any conflict in mismatch.conflicts { conflict.segment == name }
    }
  }

  prove every name: Text {
    names.has(name) == any mismatch in closest { is_wrong_in(mismatch.reading, name, record) }
  }

  listed = one_per_spelling(closest)
  Disagreement {
    segments: Set.of(names).keys(),
    closest: listed.first_items(max_listed),
    has_more: listed.size > max_listed,
  }
}

// Readings that are spelled alike may conflict in different years, if each has another in full.
fn one_per_spelling(mismatches: [Mismatch]) -> List<Mismatch> {
  claim result.is_empty() == mismatches.is_empty()
  claim every kept in result { mismatches.has(kept) }

  if mismatches.size <= 1 { return copy mismatches }
  Map.of(mismatches, each => (each.reading.parts.map(part => part.spelling), each)).values()
}

fn conflicts(reading: Reading, record: Record) -> List<Conflict> {
  claim result.is_empty() == agrees(reading, record)
  claim result == conflicts_of(reading.parts, record)

  reading.parts.filter_map(part => conflict_in(part, record))
}

pub fn conflicts_in(reading: Reading, segment: Str, record: Record) -> Bool {
  claim result == is_wrong_in(reading, segment, record)

  reading.parts.any(part => part.segment == segment and conflict_in(part, record) is not none)
}

pub fn conflict_in(part: Part, record: Record) -> Conflict? {
  claim (result is not none) == is_wrong(part, record)

  in_record = try record.get(part.segment)
  if facts.both_agree(part.fact, part.full_year, in_record) { return none }
  Conflict { segment: part.segment, in_code: facts.as_typed(part.fact, part.full_year), in_record }
}

// The rest of this file defines the terms that the claims use.

// The readings that a verdict lists.
pub spec fn offered_by(verdict: Verdict) -> [Reading] {
  match verdict {
    :accepted(reading) => [reading]
    :ambiguous(found) => found.readings
    :disagrees(found) => found.closest.map(mismatch => mismatch.reading)
    :mistyped(_) | :unreadable(_) => []
  }
}

pub spec fn agrees(reading: Reading, record: Record) -> Bool {
  every part in reading.parts {
    if record.get(part.segment) is some(value) { is_true_of(part, value) }
  }
}

pub spec fn is_wrong(part: Part, record: Record) -> Bool {
  record.get(part.segment) is some(value) and not is_true_of(part, value)
}

// A year that's typed in full stands only for itself.
pub spec fn is_true_of(part: Part, value: Value) -> Bool {
  part.fact.agrees_with(value)
    and (part.full_year is none or (value is :year(year) and part.full_year == year))
}

pub spec fn is_wrong_in(reading: Reading, segment: Str, record: Record) -> Bool {
  any part in reading.parts { part.segment == segment and is_wrong(part, record) }
}

pub spec fn conflict_count(parts: [Part], record: Record) -> Int {
  parts.count(part => is_wrong(part, record))
}

pub spec fn conflicts_of(parts: [Part], record: Record) -> [Conflict] {
  claim result.size == conflict_count(parts, record)
  claim every name: Text {
    (any conflict in result { conflict.segment == name })
      == any part in parts { part.segment == name and is_wrong(part, record) }
  }

  last = parts.last() else return []
  before = conflicts_of(parts[..parts.size - 1], record)
  in_record = record.get(last.segment) else return before
  if is_true_of(last, in_record) { return before }
  in_code = facts.as_typed(last.fact, last.full_year)
  before + [Conflict { segment: last.segment, in_code, in_record }]
}

pub spec fn is_closest(reading: Reading, readings: [Reading], record: Record) -> Bool {
  every other in readings {
    conflict_count(reading.parts, record) <= conflict_count(other.parts, record)
  }
}

pub spec fn reports_closest(found: Disagreement, readings: [Reading], record: Record) -> Bool {
  found.closest.size > 0
    and (every mismatch in found.closest {
      readings.has(mismatch.reading)
        and is_closest(mismatch.reading, readings, record)
        and mismatch.conflicts == conflicts_of(mismatch.reading.parts, record)
    })
    and every name: Text {
      found.segments.has(name) == any reading in readings {
        is_closest(reading, readings, record) and is_wrong_in(reading, name, record)
      }
    }
}
