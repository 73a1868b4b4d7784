// The ways to cut a typed code into its segments.

import ./correcting { may_be_meant, possible_words }
import ./lookalikes { Lookalikes }
import ./segments { Segment, Word }
import ./slips { Slips, confuses, replaces, slips_in, slips_no_more }
import ./typing { Keystroke }

// The keystrokes from start up to end, which isn't included.
pub data Span { start: Size, end: Size }

// A span for each segment.
pub type Split = List<Span>

// The splits in which every segment can be read and nothing is replaced needlessly. The record has
// no say here, or it could turn another record's correct code into its own.
pub fn valid_splits(segments: [Segment], keys: [Keystroke], lookalikes: Lookalikes) -> List<Split> {
  claim every split: Split {
    result.has(split) == is_valid(split, segments, keys, lookalikes)
  }

  claim result.is_empty()
    == every split: Split { not is_readable(split, segments, keys, lookalikes) }

  splits = readable_splits(segments, keys, lookalikes)
  all_slips = splits.map(split => slips_in(split, segments, keys))

  are_fewest = slips.which_are_fewest(all_slips)
  prove every i, split in splits {
    are_fewest[i] == is_valid(split, segments, keys, lookalikes)
  } by {
    fewest_are_valid(i, splits, all_slips, segments, keys, lookalikes)
  }

  var valid = List<Split>()
  for at, split in splits {
    invariant every each: Split {
      valid.has(each) == (splits[..at].has(each) and is_valid(each, segments, keys, lookalikes))
    }

    if are_fewest[at] { valid.push(split) }
  }

  valid
}

// A code that can be read as it was typed always is, and is never read in any other way.
pub proof fn an_exact_split_wins(
  exact: Split,
  other: Split,
  segments: [Segment],
  keys: [Keystroke],
  lookalikes: Lookalikes,
) {
  require is_readable(exact, segments, keys, lookalikes)
  require every index: Int { not replaces(exact, index, segments, keys) }

  claim is_valid(exact, segments, keys, lookalikes)
  claim if is_valid(other, segments, keys, lookalikes) {
    every index: Int { not replaces(other, index, segments, keys) }
  }

  prove every index: Int { not confuses(exact, index, segments, keys) }
}

// A code that can be read without lookalikes is never read with them.
pub proof fn lookalikes_come_last(
  plain: Split,
  other: Split,
  segments: [Segment],
  keys: [Keystroke],
  lookalikes: Lookalikes,
) {
  require is_readable(plain, segments, keys, lookalikes),
    is_valid(other, segments, keys, lookalikes)
  require every index: Int { not confuses(plain, index, segments, keys) }

  claim every index: Int { not confuses(other, index, segments, keys) }
}

// The index of the segment that's likeliest to be mistyped, in a code that has no splits.
pub fn unreadable_segment(segments: [Segment], keys: [Keystroke], lookalikes: Lookalikes) -> Int {
  require valid_splits(segments, keys, lookalikes).is_empty()

  // Reading from the left would let a group that's too long spill over, and blame a later one.
  groups = typing.groups(keys)
  if groups.size == segments.size {
    for i, group in groups {
      if not can_read(segments[i], group, lookalikes) { return i }
    }
  }

  layers = readable_spans(segments, keys, lookalikes)
  layers.find_where(spans => spans.is_empty()) else panic("the code has no splits")
}

fn can_read(segment: Segment, keys: [Keystroke], lookalikes: Lookalikes) -> Bool {
  claim result == is_legible(keys, segment, lookalikes)

  // Reading across a separator would make "LON-24-042" of "LON-2-4042", which has lost a digit.
  segment.min_width <= keys.size <= segment.max_width
    and typing.is_unbroken(keys)
    and not possible_words(segment, typing.chars_of(keys), lookalikes, none, 1).is_empty()
}

// The spans are found from the left and joined from the right, so no time goes on dead ends.
fn readable_splits(segments: [Segment], keys: [Keystroke], lookalikes: Lookalikes) -> List<Split> {
  // A split that was missed could hide an ambiguity.
  claim every split: Split {
    result.has(split) == is_readable(split, segments, keys, lookalikes)
  }

  layers = readable_spans(segments, keys, lookalikes)
  prove every split: Split {
    is_chain(split, layers, keys.size) == is_readable(split, segments, keys, lookalikes)
  } by {
    chain_meaning(split, layers, keys.size)
  }

  chains(layers, keys.size)
}

// For each segment, the spans that it can be read from once those before it have been read.
fn readable_spans(
  segments: [Segment],
  keys: [Keystroke],
  lookalikes: Lookalikes,
) -> List<List<Span>> {
  claim result.size == segments.size
  claim every i, spans in result {
    every span in spans { fits(span, segments[i], keys, lookalikes) }
  }

  claim every split: Split {
    if is_readable(split, segments, keys, lookalikes) { passes_through(split, result) }
  }

  var layers = List<List<Span>>(), starts: List<Size> = [0]
  for at, segment in segments {
    invariant layers.size == at

    invariant every split: Split {
      if is_readable(split, segments, keys, lookalikes) {
        passes_through(split, layers) and (at == segments.size or starts.has(split[at].start))
      }
    }

    first_end = if at == segments.size - 1 { keys.size } else { 0 }
    found = starts.flat_map(start => spans_from(start, first_end, segment, keys, lookalikes))
    starts = Set.of(found.map(span => span.end)).keys()
    prove every split: Split {
      if is_readable(split, segments, keys, lookalikes) { found.has(split[at]) }
    }

    layers.push(found)
  }

  layers
}

fn spans_from(
  start: Size,
  first_end: Size,
  segment: Segment,
  keys: [Keystroke],
  lookalikes: Lookalikes,
) -> List<Span> {
  claim every span: Span {
    result.has(span)
      == (span.start == start and span.end >= first_end and fits(span, segment, keys, lookalikes))
  }

  last_end = start + min(segment.max_width, keys.size - start)
  var spans = List<Span>()
  for end in max(start, first_end)..last_end + 1 {
    invariant every span: Span {
      spans.has(span)
        == (span.start == start
          and first_end <= span.end < end
          and fits(span, segment, keys, lookalikes))
    }

    if can_read(segment, keys[start..end], lookalikes) { spans.push(Span { start, end }) }
  }

  spans
}

// The ways to get from 0 to end by one span from each layer.
fn chains(layers: [List<Span>], end: Size) -> List<Split> {
  claim terminates
  claim every split in result { is_chain(split, layers, end) }
  claim every split: Split {
    if is_chain(split, layers, end) { result.has(split) }
  }

  last_layer = layers.last() else return if end == 0 { [[]] } else { [] }

  var found = List<Split>()
  for span in last_layer {
    if span.end != end { continue }

    // allow(deep-input): It goes one level deep for each segment, whatever is typed.
    for before in chains(layers[..layers.size - 1], span.start) { found.push(before + [span]) }
  }

  found
}

// The rest of this file defines the terms that the claims use.

// A split is valid if it can be read, and none that can has fewer slips.
pub spec fn is_valid(
  split: [Span],
  segments: [Segment],
  keys: [Keystroke],
  lookalikes: Lookalikes,
) -> Bool {
  is_readable(split, segments, keys, lookalikes) and every rival: Split {
    if is_readable(rival, segments, keys, lookalikes)
        and slips_no_more(rival, split, segments, keys) {
      slips_no_more(split, rival, segments, keys)
    }
  }
}

pub spec fn is_readable(
  split: [Span],
  segments: [Segment],
  keys: [Keystroke],
  lookalikes: Lookalikes,
) -> Bool {
  split.size == segments.size
    and covers(split, keys.size)
    and every i, span in split { fits(span, segments[i], keys, lookalikes) }
}

// Whether a split's spans run from 0 to end, with no gap or overlap.
pub spec fn covers(split: [Span], end: Int) -> Bool {
  if split.size == 0 { return end == 0 }
  split[0].start == 0
    and split[split.size - 1].end == end
    and every i in 1..split.size { split[i].start == split[i - 1].end }
}

spec fn fits(span: Span, segment: Segment, keys: [Keystroke], lookalikes: Lookalikes) -> Bool {
  span.start <= span.end <= keys.size
    and span.end - span.start <= segment.max_width
    and is_legible(keys[span.start..span.end], segment, lookalikes)
}

pub spec fn is_legible(keys: [Keystroke], segment: Segment, lookalikes: Lookalikes) -> Bool {
  opaque

  (every i in 1..keys.size { keys[i].position == keys[i - 1].position + 1 }) and any word: Word {
    may_be_meant(word, keys.map(key => key.char), segment, lookalikes)
  }
}

spec fn passes_through(split: [Span], layers: [List<Span>]) -> Bool {
  layers.size <= split.size and every i, spans in layers { spans.has(split[i]) }
}

// This follows the recursion in `chains`, and the lemma below says what it comes to.
spec fn is_chain(split: [Span], layers: [List<Span>], end: Int) -> Bool {
  last = split.last() else return layers.size == 0 and end == 0
  layers.size == split.size
    and last.end == end
    and layers[layers.size - 1].has(last)
    and is_chain(split[..split.size - 1], layers[..layers.size - 1], last.start)
}

proof fn chain_meaning(split: [Span], layers: [List<Span>], end: Int) {
  claim is_chain(split, layers, end)
    == (split.size == layers.size and covers(split, end) and passes_through(split, layers))

  if split.last() is some(last) and layers.size > 0 {
    chain_meaning(split[..split.size - 1], layers[..layers.size - 1], last.start)
  }
}

proof fn fewest_are_valid(
  at: Int,
  splits: [Split],
  all_slips: [Slips],
  segments: [Segment],
  keys: [Keystroke],
  lookalikes: Lookalikes,
) {
  require 0 <= at < splits.size, all_slips.size == splits.size
  require every split: Split {
    splits.has(split) == is_readable(split, segments, keys, lookalikes)
  }

  require every i, split in splits { all_slips[i].are_those_of(split, segments, keys) }

  claim all_slips[at].are_fewest_of(all_slips) == is_valid(splits[at], segments, keys, lookalikes)

  prove every i, rival in splits {
    all_slips[i].lie_within(all_slips[at]) == slips_no_more(rival, splits[at], segments, keys)
      and all_slips[at].lie_within(all_slips[i]) == slips_no_more(splits[at], rival, segments, keys)
  } by {
    // The lists of slips compare as their splits do, both ways round.
    slips.compare(all_slips[i], rival, all_slips[at], splits[at], segments, keys)
    slips.compare(all_slips[at], splits[at], all_slips[i], rival, segments, keys)
  }
}
