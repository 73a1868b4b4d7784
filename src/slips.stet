// What a split has to replace in a typed code, and which splits replace the least.

part slips_proof

import ./correcting { may_be_meant }
import ./lookalikes { Lookalikes }
import ./segments { Segment, Word }
import ./splitting { Span, covers, is_legible }
import ./typing { Keystroke }

// How a typed character differs from the one that it's read as, closest first. The last is for a
// lookalike that's only declared for the character's other case.
pub type Slip = exact | case_or_lookalike | case_and_lookalike

// There's one for each keystroke.
pub type Slips = List<Slip>

// A split's readings all have the same slips, since whatever a character may become in one position
// is equally close to it.
pub fn slips_in(
  split: [Span],
  segments: [Segment],
  keys: [Keystroke],
  lookalikes: Lookalikes,
) -> Slips {
  proved require splitting.is_readable(split, segments, keys, lookalikes)

  claim are_slips_of(result, split, segments, keys, lookalikes)

  var found = Slips()
  for i, span in split {
    // These are the slips of every reading of the spans so far.
    invariant are_slips_of(found, split[..i], segments, keys, lookalikes)

    found.append(segment_slips(segments[i], keys[span.start..span.end], lookalikes))
  }

  found
}

fn segment_slips(segment: Segment, keys: [Keystroke], lookalikes: Lookalikes) -> Slips {
  proved require is_legible(keys, segment, lookalikes)

  claim every slips: Slips {
    has_word_with(slips, segment, keys, lookalikes) == (slips == result)
  }

  found = List.filled_by(
    keys.size,
    i => slip_in(keys[i].char, segment.legal_at(keys.size, i), lookalikes),
  )
  prove every i, key in keys {
    every meant: Char {
      if lookalikes.may_mean(key.char, meant, segment.legal_chars(keys.size, i)) {
        found[i] == slip_to(key.char, meant, lookalikes)
      }
    }
  } by {
    spec legal = segment.legal_at(keys.size, i)
    only_the_members_matter(key.char, meant, legal, segment.legal_chars(keys.size, i), lookalikes)
  }

  found
}

fn slip_in(typed: Char, legal: [Char], lookalikes: Lookalikes) -> Slip {
  claim every meant in legal {
    if lookalikes.may_mean(typed, meant, legal) { result == slip_to(typed, meant, lookalikes) }
  }

  if legal.has(typed) {
    :exact
  } else if lookalikes.is_one_slip_from(typed, legal) {
    :case_or_lookalike
  } else {
    :case_and_lookalike
  }
}

// Says of each split whether none has fewer slips than it does.
pub fn which_have_fewest(by_split: [Slips]) -> List<Bool> {
  claim result.size == by_split.size
  claim every i, slips in by_split { result[i] == are_fewest_of(slips, by_split) }

  // Comparing each with only these takes far less time than comparing every pair.
  rivals = unbeaten(by_split)

  by_split.map(slips => not is_beaten(slips, rivals))
}

fn is_beaten(slips: [Slip], rivals: [Slips]) -> Bool {
  claim result == not are_fewest_of(slips, rivals)

  rivals.any(rival => are_within(rival, slips) and not are_within(slips, rival))
}

fn unbeaten(all: [Slips]) -> List<Slips> {
  claim every best in result { all.has(best) }
  claim every slips in all {
    any best in result { slips_no_more(best, slips) }
  }

  var kept = List<Slips>()
  for at, slips in all {
    // Each that's dropped is no better than one that's kept.
    invariant every earlier in all[..at] {
      any best in kept { slips_no_more(best, earlier) }
    }

    if kept.any(best => are_within(best, slips)) { continue }
    kept.retain(best => not are_within(slips, best))
    kept.push(slips)
  }

  kept
}

fn are_within(slips: [Slip], others: [Slip]) -> Bool {
  require slips.size == others.size

  claim result == slips_no_more(slips, others)

  every i, slip in slips { Int(slip) <= Int(others[i]) }
}

// The rest of this file defines the terms that the claims use.

// Whether a reading is at least as close to what was typed as another is, at every character.
pub spec fn slips_no_more(slips: [Slip], others: [Slip]) -> Bool {
  opaque

  slips.size == others.size and every i, slip in slips { rank_of(slip) <= rank_of(others[i]) }
}

spec fn rank_of(slip: Slip) -> Int {
  match slip {
    :exact => 1
    :case_or_lookalike => 2
    :case_and_lookalike => 3
  }
}

pub spec fn are_fewest_of(slips: [Slip], all: [Slips]) -> Bool {
  every rival in all {
    if slips_no_more(rival, slips) { slips_no_more(slips, rival) }
  }
}

spec fn slip_to(typed: Char, meant: Char, lookalikes: Lookalikes) -> Slip {
  if meant == typed { return :exact }
  if lookalikes.is_one_slip(typed, meant) { :case_or_lookalike } else { :case_and_lookalike }
}

spec fn are_slips(slips: [Slip], keys: [Keystroke], word: [Char], lookalikes: Lookalikes) -> Bool {
  slips.size == keys.size
    and word.size == keys.size
    and every i, key in keys { slips[i] == slip_to(key.char, word[i], lookalikes) }
}

// Whether the keystrokes can be read as a word of the segment, with just these slips.
spec fn has_word_with(
  slips: [Slip],
  segment: Segment,
  keys: [Keystroke],
  lookalikes: Lookalikes,
) -> Bool {
  opaque

  claim if result { slips.size == keys.size }

  any word: Word {
    may_be_meant(word, keys.map(key => key.char), segment, lookalikes)
      and are_slips(slips, keys, word, lookalikes)
  }
}

// The same for a split, or for its first few spans.
pub spec fn has_reading_with(
  slips: [Slip],
  split: [Span],
  segments: [Segment],
  keys: [Keystroke],
  lookalikes: Lookalikes,
) -> Bool {
  last = split.last() else return slips.size == 0
  split.size <= segments.size
    and last.start <= last.end <= keys.size
    and slips.size == last.end
    and has_reading_with(slips[..last.start], split[..split.size - 1], segments, keys, lookalikes)
    and has_word_with(
      slips[last.start..],
      segments[split.size - 1],
      keys[last.start..last.end],
      lookalikes,
    )
}

// Whether a split has a reading with these slips, and none with any others.
pub spec fn are_slips_of(
  found: [Slip],
  split: [Span],
  segments: [Segment],
  keys: [Keystroke],
  lookalikes: Lookalikes,
) -> Bool {
  opaque

  has_reading_with(found, split, segments, keys, lookalikes) and every slips: Slips {
    if has_reading_with(slips, split, segments, keys, lookalikes) { slips == found }
  }
}

pub spec fn replaces(split: [Span], index: Int, segments: [Segment], keys: [Keystroke]) -> Bool {
  any i in 0..min(split.size, segments.size) { is_illegal(index, split[i], segments[i], keys) }
}

pub spec fn is_illegal(index: Int, span: Span, segment: Segment, keys: [Keystroke]) -> Bool {
  span.start <= index < span.end <= keys.size
    and not segment.legal_chars(span.end - span.start, index - span.start).has(keys[index].char)
}

// Whether each keystroke is legal in some case, or has a lookalike of its own that is.
pub spec fn are_one_slip_off(keys: [Keystroke], segment: Segment, lookalikes: Lookalikes) -> Bool {
  opaque

  every i, key in keys {
    any c in segment.legal_chars(keys.size, i) { lookalikes.is_one_slip(key.char, c) }
  }
}
