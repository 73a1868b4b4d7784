// What a split has to replace in a typed code, and which splits replace the least.

import ./lookalikes { is_case_of, needs_lookalike }
import ./segments { Segment }
import ./splitting { Span }
import ./typing { Keystroke }

// The keystrokes that a split has to replace, and those of them that no change of case would mend.
pub data Slips { replaced: List<Int>, lookalikes: List<Int> }

pub fn slips_in(split: [Span], segments: [Segment], keys: [Keystroke]) -> Slips {
  require split.size == segments.size

  claim result.are_those_of(split, segments, keys)

  var replaced = List<Int>(), lookalikes = List<Int>()
  for i, span in split {
    spec replaced_before = replaced
    spec lookalikes_before = lookalikes
    for offset, key in keys[span.start..span.end] {
      invariant every index: Int {
        replaced.has(index)
          == (replaced_before.has(index)
            or (index < span.start + offset and is_illegal(index, span, segments[i], keys)))
      }

      invariant every index: Int {
        lookalikes.has(index)
          == (lookalikes_before.has(index)
            or (index < span.start + offset
              and is_illegal_in_any_case(index, span, segments[i], keys)))
      }

      legal = segments[i].legal_at(span.end - span.start, offset)
      if legal.has(key.char) { continue }
      replaced.push(span.start + offset)
      if needs_lookalike(key.char, legal) { lookalikes.push(span.start + offset) }
    }
  }

  Slips { replaced, lookalikes }
}

// Says of each whether there's none with fewer.
pub fn which_are_fewest(all: [Slips]) -> List<Bool> {
  claim result.size == all.size
  claim every i, own in all { result[i] == own.are_fewest_of(all) }
  claim all.is_empty() or any i in 0..all.size { result[i] }

  // Comparing each with only these takes far less time than comparing every pair.
  rivals = unbeaten(all)

  all.map(own => rivals.all(rival => not rival.are_within(own) or own.are_within(rival)))
}

fn unbeaten(all: [Slips]) -> List<Slips> {
  claim every best in result { all.has(best) and best.are_fewest_of(result) }
  claim every slips in all {
    any best in result { best.lie_within(slips) }
  }

  var kept = List<Slips>()
  for at, slips in all {
    // None that's kept beats another.
    invariant every best in kept { all.has(best) and best.are_fewest_of(kept) }

    // Each that's dropped is no better than one that's kept.
    invariant every earlier in all[..at] {
      any best in kept { best.lie_within(earlier) }
    }

    if kept.any(best => best.are_within(slips)) { continue }
    kept.retain(best => not slips.are_within(best))
    kept.push(slips)
  }

  kept
}

// Lookalikes count first, since the wrong case is a much likelier slip.
fn Slips.are_within(self, other: Slips) -> Bool {
  claim result == @lie_within(other)

  is_subset(@lookalikes, other.lookalikes)
    and (not is_subset(other.lookalikes, @lookalikes) or is_subset(@replaced, other.replaced))
}

fn is_subset(indexes: [Int], others: [Int]) -> Bool { indexes.all(index => others.has(index)) }

// The rest of this file defines the terms that the claims use.

// Whether a split is at least as close to what was typed as another is.
pub spec fn slips_no_more(
  split: [Span],
  other: [Span],
  segments: [Segment],
  keys: [Keystroke],
) -> Bool {
  confuses_no_more(split, other, segments, keys)
    and (not confuses_no_more(other, split, segments, keys)
      or replaces_no_more(split, other, segments, keys))
}

spec fn replaces_no_more(
  split: [Span],
  other: [Span],
  segments: [Segment],
  keys: [Keystroke],
) -> Bool {
  every index: Int {
    if replaces(split, index, segments, keys) { replaces(other, index, segments, keys) }
  }
}

spec fn confuses_no_more(
  split: [Span],
  other: [Span],
  segments: [Segment],
  keys: [Keystroke],
) -> Bool {
  every index: Int {
    if confuses(split, index, segments, keys) { confuses(other, index, segments, keys) }
  }
}

pub spec fn replaces(split: [Span], index: Int, segments: [Segment], keys: [Keystroke]) -> Bool {
  any i in 0..min(split.size, segments.size) { is_illegal(index, split[i], segments[i], keys) }
}

pub spec fn confuses(split: [Span], index: Int, segments: [Segment], keys: [Keystroke]) -> Bool {
  any i in 0..min(split.size, segments.size) {
    is_illegal_in_any_case(index, split[i], segments[i], keys)
  }
}

pub spec fn is_illegal(index: Int, span: Span, segment: Segment, keys: [Keystroke]) -> Bool {
  span.start <= index < span.end <= keys.size
    and not segment.legal_chars(span.end - span.start, index - span.start).has(keys[index].char)
}

spec fn is_illegal_in_any_case(
  index: Int,
  span: Span,
  segment: Segment,
  keys: [Keystroke],
) -> Bool {
  span.start <= index < span.end <= keys.size
    and every c in segment.legal_chars(span.end - span.start, index - span.start) {
      not is_case_of(keys[index].char, c)
    }
}

pub spec fn Slips.are_those_of(
  self,
  split: [Span],
  segments: [Segment],
  keys: [Keystroke],
) -> Bool {
  every index: Int {
    @replaced.has(index) == replaces(split, index, segments, keys)
      and @lookalikes.has(index) == confuses(split, index, segments, keys)
  }
}

pub spec fn Slips.are_fewest_of(self, all: [Slips]) -> Bool {
  every rival in all {
    if rival.lie_within(self) { @lie_within(rival) }
  }
}

pub spec fn Slips.lie_within(self, other: Slips) -> Bool {
  opaque

  has_all(other.lookalikes, @lookalikes)
    and (not has_all(@lookalikes, other.lookalikes) or has_all(other.replaced, @replaced))
}

spec fn has_all(indexes: [Int], wanted: [Int]) -> Bool {
  every index in wanted { indexes.has(index) }
}

proof fn within_is_transitive(a: Slips, b: Slips, c: Slips) {
  about a.lie_within(b), b.lie_within(c)
  claim if a.lie_within(b) and b.lie_within(c) { a.lie_within(c) }
}

pub proof fn compare(
  a: Slips,
  first: [Span],
  b: Slips,
  second: [Span],
  segments: [Segment],
  keys: [Keystroke],
) {
  require a.are_those_of(first, segments, keys), b.are_those_of(second, segments, keys)

  claim a.lie_within(b) == slips_no_more(first, second, segments, keys)
}
