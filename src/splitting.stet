// The ways to cut a typed code into its segments.

part splitting_proof

import ./correcting { may_be_meant, possible_words }
import ./lookalikes { Lookalikes }
import ./segments { Segment, Word }
import ./slips as slipping { Slip, Slips, has_reading_with, replaces, slips_in, slips_no_more }
import ./typing { Keystroke }

// The keystrokes from start up to end, which isn't included.
pub data Span { start: Size, end: Size }

// A span for each segment.
pub type Split = List<Span>

// The splits in which every segment can be read and nothing is replaced needlessly. The record has
// no say here, or it could turn another record's correct code into its own.
pub fn valid_splits(segments: [Segment], keys: [Keystroke], lookalikes: Lookalikes) -> List<Split> {
  claim every split: Split {
    result.has(split) == is_valid(split, segments, keys, lookalikes)
  }

  claim result.is_empty()
    == every split: Split { not is_readable(split, segments, keys, lookalikes) }

  splits = readable_splits(segments, keys, lookalikes)
  proof if splits.first() is some(first) {
    a_readable_code_has_a_valid_split(first, segments, keys, lookalikes)
  }

  if splits.size <= 1 { return splits }

  all_slips = splits.map(split => slips_in(split, segments, keys, lookalikes))

  are_fewest = slipping.which_have_fewest(all_slips)
  prove every i, split in splits {
    are_fewest[i] == is_valid(split, segments, keys, lookalikes)
  } by {
    fewest_are_valid(i, splits, all_slips, segments, keys, lookalikes)
  }

  var valid = List<Split>()
  for at, split in splits {
    invariant every each: Split {
      valid.has(each) == (splits[..at].has(each) and is_valid(each, segments, keys, lookalikes))
    }

    if are_fewest[at] { valid.push(split) }
  }

  valid
}

pub fn has_full_year(split: [Span], segments: [Segment]) -> Bool {
  require split.size == segments.size

  claim result == not is_short(split, segments)

  any i, span in split { segments[i].is_in_full(span.end - span.start) }
}

// Whether it's a letter or digit that mustn't be dropped just before this segment.
pub fn is_stray(c: Char, segment: Segment) -> Bool {
  claim result == not may_precede(c, segment)

  typing.is_letter_or_digit(c) and not segment.has_in_separator(c)
}

fn can_read(segment: Segment, keys: [Keystroke], lookalikes: Lookalikes) -> Bool {
  claim result == is_legible(keys, segment, lookalikes)

  // Reading across a separator would make "LON-24-042" of "LON-2-4042", which has lost a digit.
  segment.allows_width(keys.size)
    and typing.is_unbroken(keys)
    and not possible_words(segment, typing.chars_of(keys), lookalikes, none, 1).is_empty()
}

// The spans are found from the left and joined from the right, so no time goes on dead ends.
fn readable_splits(segments: [Segment], keys: [Keystroke], lookalikes: Lookalikes) -> List<Split> {
  // A split that was missed could hide an ambiguity.
  claim every split: Split {
    result.has(split) == is_readable(split, segments, keys, lookalikes)
  }

  layers = readable_spans(segments, keys, lookalikes)
  prove every split: Split {
    is_chain(split, layers, keys.size) == is_readable(split, segments, keys, lookalikes)
  } by {
    chain_meaning(split, layers, keys.size)
  }

  chains(layers, keys.size)
}

// For each segment, the spans that it can be read from once those before it have been read.
pub fn readable_spans(
  segments: [Segment],
  keys: [Keystroke],
  lookalikes: Lookalikes,
) -> List<List<Span>> {
  claim result.size == segments.size
  claim every i, spans in result {
    every span in spans { fits(span, segments[i], keys, lookalikes) }
  }

  claim every split: Split {
    if is_readable(split, segments, keys, lookalikes) { passes_through(split, result) }
  }

  var layers = List<List<Span>>(), starts: List<Size> = [0]
  for at, segment in segments {
    invariant layers.size == at

    invariant every split: Split {
      if is_readable(split, segments, keys, lookalikes) {
        passes_through(split, layers) and (at == segments.size or starts.has(split[at].start))
      }
    }

    is_last = at == segments.size - 1
    first_end = if is_last { keys.size } else { 0 }
    found = starts.flat_map(start => spans_from(start, first_end, segment, keys, lookalikes))
    if not is_last { starts = Set.of(found.map(span => span.end)).keys() }
    prove every split: Split {
      if is_readable(split, segments, keys, lookalikes) { found.has(split[at]) }
    }

    layers.push(found)
  }

  layers
}

// The spans that a segment can be read from, if they begin at start and end at first_end or later.
fn spans_from(
  start: Size,
  first_end: Size,
  segment: Segment,
  keys: [Keystroke],
  lookalikes: Lookalikes,
) -> List<Span> {
  claim every span: Span {
    result.has(span)
      == (span.start == start and span.end >= first_end and fits(span, segment, keys, lookalikes))
  }

  first = keys.get(start) else return []
  if first.gap.any(c => is_stray(c, segment)) { return [] }

  narrowest = max(segment.min_width, first_end - start)
  widest = min(segment.max_typed_width(), keys.size - start)

  // Up to this width, any run of the alphabet is a word, so each character is only tried once.
  widest_run = if segment.kind is :choice(_) { 0 } else { min(segment.max_width, widest) }
  reach = if narrowest <= widest_run {
    run_length(keys[start..start + widest_run], segment.alphabet, lookalikes)
  } else {
    0
  }

  prove every span: Span {
    if span.start == start and narrowest <= span.end - start <= widest_run {
      fits(span, segment, keys, lookalikes) == (span.end - start <= reach)
    }
  } by {
    legible_means_a_run(keys[start..span.end], segment, lookalikes)
  }

  var spans = List<Span>()
  for width in narrowest..reach + 1 {
    invariant every span: Span {
      spans.has(span) == (span.start == start and narrowest <= span.end - start < width)
    }

    spans.push(Span { start, end: start + width })
  }

  // Any wider word is a listed spelling or a year in full, and has to be read as a whole.
  for width in max(narrowest, widest_run + 1)..widest + 1 {
    invariant every span: Span {
      spans.has(span)
        == (span.start == start
          and narrowest <= span.end - start < width
          and fits(span, segment, keys, lookalikes))
    }

    end = start + width
    if can_read(segment, keys[start..end], lookalikes) { spans.push(Span { start, end }) }
  }

  spans
}

// How many keystrokes can be read in an alphabet, before a separator or one that can't.
fn run_length(keys: [Keystroke], alphabet: [Char], lookalikes: Lookalikes) -> Size {
  claim result <= keys.size
  claim every size in 0..=keys.size {
    is_run(keys[..size], alphabet, lookalikes) == (size <= result)
  }

  for i, key in keys {
    invariant is_run(keys[..i], alphabet, lookalikes)

    if i > 0 and key.follows_separator() { return i }
    if lookalikes.options(key.char, alphabet).is_empty() { return i }
  }

  keys.size
}

// The ways to get from 0 to end by one span from each layer.
fn chains(layers: [List<Span>], end: Size) -> List<Split> {
  claim terminates
  claim every split in result { is_chain(split, layers, end) }
  claim every split: Split {
    if is_chain(split, layers, end) { result.has(split) }
  }

  last_layer = layers.last() else return if end == 0 { [[]] } else { [] }

  var found = List<Split>()
  for span in last_layer {
    if span.end != end { continue }

    // allow(deep-input): It goes one level deep for each segment, whatever is typed.
    for before in chains(layers[..layers.size - 1], span.start) { found.push(before + [span]) }
  }

  found
}

// The rest of this file defines the terms that the claims use.

// A split is valid if it has a reading, and no reading of any split has fewer slips than that one.
pub spec fn is_valid(
  split: [Span],
  segments: [Segment],
  keys: [Keystroke],
  lookalikes: Lookalikes,
) -> Bool {
  opaque

  claim if result { is_readable(split, segments, keys, lookalikes) }

  is_readable(split, segments, keys, lookalikes) and any slips: Slips {
    has_reading_with(slips, split, segments, keys, lookalikes)
      and is_unbeaten(slips, segments, keys, lookalikes)
  }
}

spec fn is_unbeaten(
  slips: [Slip],
  segments: [Segment],
  keys: [Keystroke],
  lookalikes: Lookalikes,
) -> Bool {
  opaque

  every split: Split {
    every rival: Slips {
      if is_readable(split, segments, keys, lookalikes)
          and has_reading_with(rival, split, segments, keys, lookalikes)
          and slips_no_more(rival, slips) {
        slips_no_more(slips, rival)
      }
    }
  }
}

// Whether another split keeps every character that this one keeps, and some that it replaces.
pub spec fn replaces_needlessly(
  split: [Span],
  segments: [Segment],
  keys: [Keystroke],
  lookalikes: Lookalikes,
) -> Bool {
  any rival: Split {
    is_readable(rival, segments, keys, lookalikes)
      and (every index: Int {
        if replaces(rival, index, segments, keys) { replaces(split, index, segments, keys) }
      })
      and any index: Int {
        replaces(split, index, segments, keys) and not replaces(rival, index, segments, keys)
      }
  }
}

pub spec fn is_readable(
  split: [Span],
  segments: [Segment],
  keys: [Keystroke],
  lookalikes: Lookalikes,
) -> Bool {
  split.size == segments.size
    and covers(split, keys.size)
    and every i, span in split { fits(span, segments[i], keys, lookalikes) }
}

// Whether a split's spans run from 0 to end, with no gap or overlap.
pub spec fn covers(split: [Span], end: Int) -> Bool {
  if split.size == 0 { return end == 0 }
  split[0].start == 0
    and split[split.size - 1].end == end
    and every i in 1..split.size { split[i].start == split[i - 1].end }
}

pub spec fn fits(span: Span, segment: Segment, keys: [Keystroke], lookalikes: Lookalikes) -> Bool {
  span.start <= span.end <= keys.size
    and may_start_at(span.start, segment, keys)
    and segment.has_width(span.end - span.start)
    and is_legible(keys[span.start..span.end], segment, lookalikes)
}

// Whether all that's dropped just before a keystroke may be dropped before this segment.
pub spec fn may_start_at(start: Int, segment: Segment, keys: [Keystroke]) -> Bool {
  opaque

  keys.get(start) is some(key) and every c in key.gap { may_precede(c, segment) }
}

pub spec fn may_precede(c: Char, segment: Segment) -> Bool {
  not typing.is_alphanumeric(c) or segment.is_separated_by(c)
}

// Whether a split has no year in full.
pub spec fn is_short(split: [Span], segments: [Segment]) -> Bool {
  split.size == segments.size
    and every i, span in split { not segments[i].is_full_width(span.end - span.start) }
}

pub spec fn is_legible(keys: [Keystroke], segment: Segment, lookalikes: Lookalikes) -> Bool {
  opaque

  typing.are_adjacent(keys) and any word: Word {
    may_be_meant(word, keys.map(key => key.char), segment, lookalikes)
  }
}
