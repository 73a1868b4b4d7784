// The ways to cut a typed code into its segments.

import ./correcting { possible_words }
import ./lookalikes { Lookalikes, needs_lookalike }
import ./segments { Segment }
import ./typing { Keystroke }

// The keystrokes from start up to end, which isn't included.
pub data Span { start: Size, end: Size }

// A span for each segment.
pub type Split = List<Span>

// The splits in which every segment can be read and nothing is replaced needlessly. The record has
// no say here, or it could turn another record's correct code into its own.
pub fn valid_splits(segments: [Segment], keys: [Keystroke], lookalikes: Lookalikes) -> List<Split> {
  splits = readable_splits(segments, keys, lookalikes)
  rivals = Set.of(splits.map(split => lookalike_indexes(split, segments, keys))).keys()
  splits.filter(split => {
    own = lookalike_indexes(split, segments, keys)
    not rivals.any(rival => rival.size < own.size and rival.all(index => own.has(index)))
  })
}

// The index of the segment that's likeliest to be mistyped, in a code that has no splits.
pub fn unreadable_segment(segments: [Segment], keys: [Keystroke], lookalikes: Lookalikes) -> Int {
  // Reading from the left would let a group that's too long spill over, and blame a later one.
  groups = typing.groups(keys)
  if groups.size == segments.size {
    for i, group in groups {
      if not can_read(segments[i], group, lookalikes) { return i }
    }
  }

  layers = readable_spans(segments, keys, lookalikes)
  layers.find_where(spans => spans.is_empty()) else panic("the code has no splits")
}

fn can_read(segment: Segment, keys: [Keystroke], lookalikes: Lookalikes) -> Bool {
  // Reading across a separator would make "LON-24-042" of "LON-2-4042", which has lost a digit.
  segment.min_width <= keys.size <= segment.max_width
    and typing.is_unbroken(keys)
    and not possible_words(segment, typing.chars_of(keys), lookalikes, none, 1).is_empty()
}

// The spans are found from the left and joined from the right, so no time goes on dead ends.
fn readable_splits(segments: [Segment], keys: [Keystroke], lookalikes: Lookalikes) -> List<Split> {
  chains(readable_spans(segments, keys, lookalikes), keys.size)
}

// For each segment, the spans that it can be read from once those before it have been read.
fn readable_spans(
  segments: [Segment],
  keys: [Keystroke],
  lookalikes: Lookalikes,
) -> List<List<Span>> {
  var layers = List<List<Span>>(), starts: List<Size> = [0]
  for i, segment in segments {
    var spans = List<Span>()
    for start in starts {
      first_end = if i == segments.size - 1 { keys.size } else { start }
      for end in first_end..=start + min(segment.max_width, keys.size - start) {
        if can_read(segment, keys[start..end], lookalikes) { spans.push(Span { start, end }) }
      }
    }

    starts = Set.of(spans.map(span => span.end)).keys()
    layers.push(spans)
  }

  layers
}

// The ways to get from 0 to end by one span from each layer.
fn chains(layers: [List<Span>], end: Size) -> List<Split> {
  last_layer = layers.last() else return if end == 0 { [[]] } else { [] }

  var found = List<Split>()
  for span in last_layer {
    if span.end != end { continue }
    for before in chains(layers[..layers.size - 1], span.start) { found.push(before + [span]) }
  }

  found
}

// The keystrokes that a split can only read as lookalikes.
fn lookalike_indexes(split: [Span], segments: [Segment], keys: [Keystroke]) -> List<Int> {
  var indexes = List<Int>()
  for i, span in split {
    for offset, key in keys[span.start..span.end] {
      legal = segments[i].legal_at(span.end - span.start, offset)
      if needs_lookalike(key.char, legal) { indexes.push(span.start + offset) }
    }
  }

  indexes
}
