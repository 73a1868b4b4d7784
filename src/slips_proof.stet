// What a split's slips say about it, and how slips compare. Nothing here is compiled.

part of slips

proof fn within_is_transitive(a: Slips, b: Slips, c: Slips) {
  about slips_no_more(a, b), slips_no_more(b, c)
  claim if slips_no_more(a, b) and slips_no_more(b, c) { slips_no_more(a, c) }
}

// A reading has a slip just where its split has an illegal character.
pub proof fn slips_are_replacements(
  slips: [Slip],
  split: [Span],
  segments: [Segment],
  keys: [Keystroke],
  lookalikes: Lookalikes,
) {
  require has_reading_with(slips, split, segments, keys, lookalikes)

  claim every index: Int {
    replaces(split, index, segments, keys) == (0 <= index < slips.size and slips[index] != :exact)
  }

  if split.last() is some(last) {
    slips_are_replacements(slips[..last.start], split[..split.size - 1], segments, keys, lookalikes)
  }
}

pub proof fn single_slips_stay_single(
  slips: [Slip],
  split: [Span],
  segments: [Segment],
  keys: [Keystroke],
  lookalikes: Lookalikes,
) {
  require has_reading_with(slips, split, segments, keys, lookalikes), split.size <= segments.size
  require every i, span in split {
    span.start <= span.end <= keys.size
      and are_one_slip_off(keys[span.start..span.end], segments[i], lookalikes)
  }

  claim every slip in slips { slip != :case_and_lookalike }

  if split.last() is some(last) {
    single_slips_stay_single(
      slips[..last.start],
      split[..split.size - 1],
      segments,
      keys,
      lookalikes,
    )
  }
}

pub proof fn a_split_has_a_reading(
  split: [Span],
  end: Int,
  segments: [Segment],
  keys: [Keystroke],
  lookalikes: Lookalikes,
) {
  require split.size <= segments.size, covers(split, end)
  require every i, span in split { splitting.fits(span, segments[i], keys, lookalikes) }

  claim any slips: Slips { has_reading_with(slips, split, segments, keys, lookalikes) }

  if split.last() is some(last) {
    spec own = keys[last.start..last.end]
    a_split_has_a_reading(split[..split.size - 1], last.start, segments, keys, lookalikes)
    prove every start: Slips {
      every word: Word {
        if has_reading_with(start, split[..split.size - 1], segments, keys, lookalikes)
            and may_be_meant(word, own.map(key => key.char), segments[split.size - 1], lookalikes) {
          any slips: Slips { has_reading_with(slips, split, segments, keys, lookalikes) }
        }
      }
    } by {
      spec ending = range_list(0, own.size).map(i => slip_to(own[i].char, word[i], lookalikes))
      prove has_reading_with(start + ending, split, segments, keys, lookalikes)
    }
  }
}

pub spec fn weight_of(slips: [Slip]) -> Int {
  opaque

  claim result >= 0

  slips.sum(slip => rank_of(slip))
}

pub proof fn fewer_slips_weigh_less(slips: [Slip], others: [Slip]) {
  require slips_no_more(slips, others)

  claim weight_of(slips) <= weight_of(others)
  claim if not slips_no_more(others, slips) { weight_of(slips) < weight_of(others) }

  if slips.size > 0 {
    fewer_slips_weigh_less(slips[..slips.size - 1], others[..others.size - 1])
  }
}

proof fn only_the_members_matter(
  typed: Char,
  meant: Char,
  legal: [Char],
  same: [Char],
  lookalikes: Lookalikes,
) {
  require every c: Char { legal.has(c) == same.has(c) }

  claim lookalikes.may_mean(typed, meant, legal) == lookalikes.may_mean(typed, meant, same)
}
