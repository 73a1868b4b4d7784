// Guesses which segment is mistyped, in a code that has no splits.

import ./lookalikes { Lookalikes }
import ./segments { Segment }
import ./splitting { is_stray, readable_spans, valid_splits }
import ./typing { Keystroke }

// The index of the segment that's likeliest to be mistyped.
pub fn segment_at_fault(segments: [Segment], keys: [Keystroke], lookalikes: Lookalikes) -> Int {
  require valid_splits(segments, keys, lookalikes).is_empty()

  // Reading from the left would let a group that's too long spill over, and blame a later one.
  fault_by_groups(segments, keys, lookalikes)
    else first_unreadable(segments, keys, lookalikes)
    else panic("the code has no splits")
}

// Reads the groups one by one, if there's one for each segment or for each group of the standard
// spelling. Returns none if there isn't, or if they don't single out a segment.
fn fault_by_groups(segments: [Segment], keys: [Keystroke], lookalikes: Lookalikes) -> Int? {
  key_bounds = typing.group_bounds(keys)
  group_count = key_bounds.size - 1
  is_fully_separated = group_count == segments.size
  bounds = segment_bounds(segments, is_fully_separated)
  if bounds.size != key_bounds.size { return none }

  var found: Int? = none
  for i in 0..group_count {
    group = keys[key_bounds[i]..key_bounds[i + 1]]
    own = segments[bounds[i]..bounds[i + 1]]
    fault = if i > 0 and has_overrun(group[0].gap, own[0]) {
      bounds[i] - 1
    } else {
      bounds[i] + (first_unreadable(own, group, lookalikes) else continue)
    }

    if is_fully_separated { return fault }

    // With several faults, it's likelier that the separators were typed in other places.
    if found is some(earlier) and earlier != fault { return none }
    found = fault
  }

  found
}

// The index of the segment that starts each group, and then their end.
fn segment_bounds(segments: [Segment], is_fully_separated: Bool) -> List<Int> {
  var bounds = List<Int>()
  for i, segment in segments {
    if i == 0 or is_fully_separated or not segment.separator.is_empty() { bounds.push(i) }
  }

  bounds.push(segments.size)
  bounds
}

// Whether the gap before a segment has a stray on the end of the group before, as in "104N-7".
fn has_overrun(gap: [Char], segment: Segment) -> Bool {
  gap is [first, .., last] and is_stray(first, segment) and not is_stray(last, segment)
}

fn first_unreadable(segments: [Segment], keys: [Keystroke], lookalikes: Lookalikes) -> Int? {
  readable_spans(segments, keys, lookalikes).find_where(spans => spans.is_empty())
}
