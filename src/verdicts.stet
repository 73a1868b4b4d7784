// Decides what to say of a code, given its readings and the record that it belongs to.

import ./facts { Fact, Record, Value }
import ./readings { Part, Reading }

pub type Verdict =
  | accepted(Reading)
  | ambiguous(Ambiguity)
  | disagrees(Disagreement)
  | unreadable(Unreadable)

// Two or more readings that agree with the record. has_more says that the list was cut short.
pub data Ambiguity { readings: List<Reading>, has_more: Bool }

// No reading agrees with the record. The closest are those with the fewest conflicts, and has_more
// says that their list was cut short. `segments` names each segment in which any of them conflicts.
pub data Disagreement { segments: List<Text>, closest: List<Mismatch>, has_more: Bool }

pub data Mismatch { reading: Reading, conflicts: List<Conflict> }
pub data Conflict { segment: Text, in_code: Fact, in_record: Value }

// The text has no reading at all, and this segment is the likeliest to be mistyped.
pub data Unreadable { segment: Text }

// An ambiguity can't be shown with fewer than two readings.
pub type ListLimit = Size where it >= 2

pub spec fn agrees(reading: Reading, record: Record) -> Bool {
  every part in reading.parts {
    if record.get(part.segment) is some(value) { part.fact.agrees_with(value) }
  }
}

pub fn judge(readings: [Reading], record: Record, max_listed: ListLimit) -> Verdict {
  require not readings.is_empty()

  spec agreeing_count = readings.count(reading => agrees(reading, record))

  claim (result is :disagrees(_)) == (agreeing_count == 0)
  claim (result is :accepted(_)) == (agreeing_count == 1)
  claim (result is :ambiguous(_)) == (agreeing_count >= 2)
  claim if result is :accepted(chosen) { readings.has(chosen) and agrees(chosen, record) }

  // A code is never accepted on a guess.
  claim if result is :accepted(chosen) {
    every other in readings { other == chosen or not agrees(other, record) }
  }

  claim if result is :ambiguous(ambiguity) {
    every offered in ambiguity.readings { agrees(offered, record) }
  }

  agreeing = readings.filter(reading => conflicts(reading, record).is_empty())
  match agreeing.size {
    0 => :disagrees(disagreement(readings, record, max_listed))
    1 => :accepted(agreeing[0])
    else => :ambiguous(Ambiguity {
      readings: agreeing.first_items(max_listed),
      has_more: agreeing.size > max_listed,
    })
  }
}

fn disagreement(readings: [Reading], record: Record, max_listed: ListLimit) -> Disagreement {
  mismatches = readings.map(reading => Mismatch { reading, conflicts: conflicts(reading, record) })
  fewest = mismatches.map(mismatch => mismatch.conflicts.size).min()
  closest = mismatches.filter(mismatch => mismatch.conflicts.size == fewest)
  names = closest.flat_map(mismatch => mismatch.conflicts.map(conflict => conflict.segment))

  Disagreement {
    segments: Set.of(names).keys(),
    closest: closest.first_items(max_listed),
    has_more: closest.size > max_listed,
  }
}

fn conflicts(reading: Reading, record: Record) -> List<Conflict> {
  claim result.is_empty() == agrees(reading, record)

  reading.parts.filter_map(part => conflict_in(part, record))
}

pub fn conflict_in(part: Part, record: Record) -> Conflict? {
  in_record = try record.get(part.segment)
  if part.fact.agrees_with(in_record) { return none }
  Conflict { segment: part.segment, in_code: part.fact, in_record }
}
