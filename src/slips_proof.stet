// Why the slips that are found are a split's best, and how slips compare. Nothing here is compiled.

part of slips

proof fn within_is_transitive(a: Slips, b: Slips, c: Slips) {
  about slips_no_more(a, b), slips_no_more(b, c)
  claim if slips_no_more(a, b) and slips_no_more(b, c) { slips_no_more(a, c) }
}

// Outside a list of spellings, each character can take its least slip, whatever the others do.
proof fn least_slips_are_best(
  least: Slips,
  segment: Segment,
  keys: [Keystroke],
  lookalikes: Lookalikes,
) {
  require segment.kind is not :choice(_),
    is_legible(keys, segment, lookalikes),
    least.size == keys.size
  require every i, key in keys {
    least[i] == least_slip_to(key.char, segment.alphabet, lookalikes)
  }

  claim are_best_in([least], segment, keys, lookalikes)

  spec word = keys.map(key => nearest(key.char, segment.alphabet, lookalikes))
  prove every key in keys {
    any c in segment.alphabet { lookalikes.may_mean(key.char, c, segment.alphabet) }
  }

  prove may_be_meant(word, keys.map(key => key.char), segment, lookalikes)
    and are_slips(least, keys, word, lookalikes)
}

pub spec fn nearest(typed: Char, legal: [Char], lookalikes: Lookalikes) -> Char {
  opaque

  claim if any c in legal { lookalikes.may_mean(typed, c, legal) } {
    lookalikes.may_mean(typed, result, legal)
      and slip_to(typed, result, lookalikes) == least_slip_to(typed, legal, lookalikes)
  }

  legal.first_where(c => lookalikes.may_mean(typed, c, legal)) else typed
}

proof fn best_slips_join(
  starts: [Slips],
  endings: [Slips],
  joined: [Slips],
  split: [Span],
  segments: [Segment],
  keys: [Keystroke],
  lookalikes: Lookalikes,
) {
  require 0 < split.size <= segments.size

  spec at = split.size - 1
  spec span = split[at]

  require covers(split, span.end), span.start <= span.end <= keys.size
  require are_best_of(starts, split[..at], segments, keys, lookalikes)
  require are_best_in(endings, segments[at], keys[span.start..span.end], lookalikes)
  require every slips in joined {
    any start in starts {
      any ending in endings { slips == start + ending }
    }
  }

  require every start in starts {
    every ending in endings {
      any slips in joined { slips == start + ending }
    }
  }

  claim are_best_of(joined, split, segments, keys, lookalikes)

  prove every slips: Slips {
    every start in starts {
      every ending in endings {
        if slips.size == span.end
            and slips_no_more(start, slips[..span.start])
            and slips_no_more(ending, slips[span.start..]) {
          slips_no_more(start + ending, slips)
        }
      }
    }
  }
}

// A split has a reading with no slips exactly if all of its characters are legal.
pub proof fn exact_means_legal(
  slips: [Slip],
  split: [Span],
  segments: [Segment],
  keys: [Keystroke],
  lookalikes: Lookalikes,
) {
  require split.size <= segments.size,
    covers(split, slips.size),
    every slip in slips { slip == :exact }
  require every i, span in split { splitting.fits(span, segments[i], keys, lookalikes) }

  claim has_reading_with(slips, split, segments, keys, lookalikes)
    == every index: Int { not replaces(split, index, segments, keys) }

  if split.last() is some(last) {
    exact_means_legal(slips[..last.start], split[..split.size - 1], segments, keys, lookalikes)
    an_exact_word_is_legal(slips[last.start..], last, segments[split.size - 1], keys, lookalikes)
  }
}

proof fn an_exact_word_is_legal(
  slips: [Slip],
  span: Span,
  segment: Segment,
  keys: [Keystroke],
  lookalikes: Lookalikes,
) {
  require splitting.fits(span, segment, keys, lookalikes),
    slips.size == span.end - span.start,
    every slip in slips { slip == :exact }

  claim has_word_with(slips, segment, keys[span.start..span.end], lookalikes)
    == every index: Int { not is_illegal(index, span, segment, keys) }
}

pub proof fn a_split_has_a_reading(
  split: [Span],
  end: Int,
  segments: [Segment],
  keys: [Keystroke],
  lookalikes: Lookalikes,
) {
  require split.size <= segments.size, covers(split, end)
  require every i, span in split { splitting.fits(span, segments[i], keys, lookalikes) }

  claim any slips: Slips { has_reading_with(slips, split, segments, keys, lookalikes) }

  if split.last() is some(last) {
    spec own = keys[last.start..last.end]
    a_split_has_a_reading(split[..split.size - 1], last.start, segments, keys, lookalikes)
    prove every start: Slips {
      every word: Word {
        if has_reading_with(start, split[..split.size - 1], segments, keys, lookalikes)
            and may_be_meant(word, own.map(key => key.char), segments[split.size - 1], lookalikes) {
          any slips: Slips { has_reading_with(slips, split, segments, keys, lookalikes) }
        }
      }
    } by {
      spec ending = range_list(0, own.size).map(i => slip_to(own[i].char, word[i], lookalikes))
      prove has_reading_with(start + ending, split, segments, keys, lookalikes)
    }
  }
}

pub spec fn weight_of(slips: [Slip]) -> Int {
  opaque

  claim result >= 0

  slips.sum(slip => rank_of(slip))
}

pub proof fn fewer_slips_weigh_less(slips: [Slip], others: [Slip]) {
  require slips_no_more(slips, others)

  claim weight_of(slips) <= weight_of(others)
  claim if not slips_no_more(others, slips) { weight_of(slips) < weight_of(others) }

  if slips.size > 0 {
    fewer_slips_weigh_less(slips[..slips.size - 1], others[..others.size - 1])
  }
}
