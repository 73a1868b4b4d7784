// Why no split is missed, and which splits are sure to be valid. Nothing here is compiled.

part of splitting

// A code that can be read as it was typed always is, and is never read in any other way.
pub proof fn an_exact_split_wins(
  exact: Split,
  other: Split,
  segments: [Segment],
  keys: [Keystroke],
  lookalikes: Lookalikes,
) {
  require is_readable(exact, segments, keys, lookalikes)
  require every index: Int { not replaces(exact, index, segments, keys) }

  claim is_valid(exact, segments, keys, lookalikes)
  claim if is_valid(other, segments, keys, lookalikes) {
    every index: Int { not replaces(other, index, segments, keys) }
  }

  spec no_slips = keys.map(_ => Slip.exact)
  slipping.a_split_has_a_reading(exact, keys.size, segments, keys, lookalikes)
  prove every slips: Slips {
    if has_reading_with(slips, exact, segments, keys, lookalikes) { slips == no_slips }
  } by {
    slipping.slips_are_replacements(slips, exact, segments, keys, lookalikes)
  }

  if is_valid(other, segments, keys, lookalikes) {
    prove every slips: Slips {
      if slips.size == keys.size and is_unbeaten(slips, segments, keys, lookalikes) {
        slips == no_slips
      }
    } by {
      prove slips_no_more(no_slips, slips)
    }

    slipping.slips_are_replacements(no_slips, other, segments, keys, lookalikes)
  }
}

// Changes of case and declared lookalikes never beat each other. So a split that needs nothing else
// only loses to one that keeps more of what was typed.
pub proof fn single_slips_tie(
  split: Split,
  segments: [Segment],
  keys: [Keystroke],
  lookalikes: Lookalikes,
) {
  require is_readable(split, segments, keys, lookalikes)
  require not replaces_needlessly(split, segments, keys, lookalikes)
  require every i, span in split {
    slipping.are_one_slip_off(keys[span.start..span.end], segments[i], lookalikes)
  }

  claim is_valid(split, segments, keys, lookalikes)

  slipping.a_split_has_a_reading(split, keys.size, segments, keys, lookalikes)
  prove every slips: Slips {
    every other: Split {
      every rival: Slips {
        if has_reading_with(slips, split, segments, keys, lookalikes)
            and is_readable(other, segments, keys, lookalikes)
            and has_reading_with(rival, other, segments, keys, lookalikes)
            and slips_no_more(rival, slips) {
          slips_no_more(slips, rival)
        }
      }
    }
  } by {
    slipping.single_slips_stay_single(slips, split, segments, keys, lookalikes)
    slipping.slips_are_replacements(slips, split, segments, keys, lookalikes)
    slipping.slips_are_replacements(rival, other, segments, keys, lookalikes)
  }
}

spec fn is_run(keys: [Keystroke], alphabet: [Char], lookalikes: Lookalikes) -> Bool {
  opaque

  typing.are_adjacent(keys) and every key in keys {
    any meant in alphabet { lookalikes.may_mean(key.char, meant, alphabet) }
  }
}

proof fn legible_means_a_run(keys: [Keystroke], segment: Segment, lookalikes: Lookalikes) {
  require segment.kind is not :choice(_), keys.size <= segment.max_width

  claim is_legible(keys, segment, lookalikes)
    == (segment.min_width <= keys.size <= segment.max_width
      and is_run(keys, segment.alphabet, lookalikes))

  spec word = keys.map(key => some_meaning(key.char, segment.alphabet, lookalikes))
  prove if segment.min_width <= keys.size <= segment.max_width
      and is_run(keys, segment.alphabet, lookalikes) {
    may_be_meant(word, keys.map(key => key.char), segment, lookalikes)
  }
}

spec fn some_meaning(typed: Char, legal: [Char], lookalikes: Lookalikes) -> Char {
  opaque

  claim if any c in legal { lookalikes.may_mean(typed, c, legal) } {
    lookalikes.may_mean(typed, result, legal)
  }

  legal.first_where(c => lookalikes.may_mean(typed, c, legal)) else typed
}

spec fn passes_through(split: [Span], layers: [List<Span>]) -> Bool {
  layers.size <= split.size and every i, spans in layers { spans.has(split[i]) }
}

// This follows the recursion in `chains`, and the lemma below says what it comes to.
spec fn is_chain(split: [Span], layers: [List<Span>], end: Int) -> Bool {
  last = split.last() else return layers.size == 0 and end == 0
  layers.size == split.size
    and last.end == end
    and layers[layers.size - 1].has(last)
    and is_chain(split[..split.size - 1], layers[..layers.size - 1], last.start)
}

proof fn chain_meaning(split: [Span], layers: [List<Span>], end: Int) {
  claim is_chain(split, layers, end)
    == (split.size == layers.size and covers(split, end) and passes_through(split, layers))

  if split.last() is some(last) and layers.size > 0 {
    chain_meaning(split[..split.size - 1], layers[..layers.size - 1], last.start)
  }
}

proof fn fewest_are_valid(
  at: Int,
  splits: [Split],
  all_slips: [Slips],
  segments: [Segment],
  keys: [Keystroke],
  lookalikes: Lookalikes,
) {
  require 0 <= at < splits.size, all_slips.size == splits.size
  require every split: Split {
    splits.has(split) == is_readable(split, segments, keys, lookalikes)
  }

  require every i, split in splits {
    slipping.are_slips_of(all_slips[i], split, segments, keys, lookalikes)
  }

  claim is_valid(splits[at], segments, keys, lookalikes)
    == slipping.are_fewest_of(all_slips[at], all_slips)

  prove every slips: Slips {
    is_unbeaten(slips, segments, keys, lookalikes) == slipping.are_fewest_of(slips, all_slips)
  }
}

proof fn a_readable_code_has_a_valid_split(
  split: Split,
  segments: [Segment],
  keys: [Keystroke],
  lookalikes: Lookalikes,
) {
  require is_readable(split, segments, keys, lookalikes)

  claim any valid: Split { is_valid(valid, segments, keys, lookalikes) }

  slipping.a_split_has_a_reading(split, keys.size, segments, keys, lookalikes)
  prove every slips: Slips {
    if has_reading_with(slips, split, segments, keys, lookalikes) {
      any valid: Split { is_valid(valid, segments, keys, lookalikes) }
    }
  } by {
    slips_run_out(slips, split, segments, keys, lookalikes)
  }
}

// Going from a reading to one with fewer slips has to end, at one that's unbeaten.
proof fn slips_run_out(
  slips: Slips,
  split: Split,
  segments: [Segment],
  keys: [Keystroke],
  lookalikes: Lookalikes,
) {
  require is_readable(split, segments, keys, lookalikes)
  require has_reading_with(slips, split, segments, keys, lookalikes)
  decreases slipping.weight_of(slips)

  claim any valid: Split { is_valid(valid, segments, keys, lookalikes) }

  prove every other: Split {
    every rival: Slips {
      if is_readable(other, segments, keys, lookalikes)
          and has_reading_with(rival, other, segments, keys, lookalikes)
          and slips_no_more(rival, slips)
          and not slips_no_more(slips, rival) {
        any valid: Split { is_valid(valid, segments, keys, lookalikes) }
      }
    }
  } by {
    // This is why the recursion ends.
    slipping.fewer_slips_weigh_less(rival, slips)
    slips_run_out(rival, other, segments, keys, lookalikes)
  }
}
