// Why `check` keeps its rules, given what its steps claim. Nothing here is compiled.

part of formats

spec fn Format.are_those_that_count(self, splits: [Split], keys: [Keystroke]) -> Bool {
  every split: Split { splits.has(split) == @counts(split, keys) }
}

// Whether judging these readings comes to the same as judging every one.
spec fn Format.stand_for_all(
  self,
  gathered: [Reading],
  keys: [Keystroke],
  record: Record,
  enough: Int,
) -> Bool {
  (every reading in gathered { @is_judged(reading, keys) })
    and gathered
      .filter(reading => agrees(reading, record))
      .all_distinct(reading => spellings_of(reading.parts))
    and @have_the_agreeing(gathered, keys, record, enough)
    and @have_the_closest(gathered, keys, record)
}

spec fn Format.have_the_agreeing(
  self,
  gathered: [Reading],
  keys: [Keystroke],
  record: Record,
  enough: Int,
) -> Bool {
  gathered.count(reading => agrees(reading, record)) >= enough or every other: Reading {
    if @is_judged(other, keys) and agrees(other, record) {
      any reading in gathered {
        agrees(reading, record) and are_spelled_alike(reading, other)
      }
    }
  }
}

spec fn Format.have_the_closest(
  self,
  gathered: [Reading],
  keys: [Keystroke],
  record: Record,
) -> Bool {
  opaque

  every other: Reading {
    if @is_judged(other, keys) {
      (any reading in gathered {
        conflict_count(reading.parts, record) <= conflict_count(other.parts, record)
      })
        and every name: Text {
          if @is_closest(other, keys, record) and is_wrong_in(other, name, record) {
            any reading in gathered {
              conflict_count(reading.parts, record) <= conflict_count(other.parts, record)
                and is_wrong_in(reading, name, record)
            }
          }
        }
    }
  }
}

proof fn readings_are_faithful(format: Format, keys: [Keystroke]) {
  claim every reading: Reading {
    if format.is_reading(reading, keys) { format.is_faithful(reading, keys) }
  }

  prove every reading: Reading {
    every split: Split {
      every i, span in split {
        if format.are_parts(reading.parts, split, keys) {
          is_standard(reading.parts[i], format.segments[i])
            and keeps_its_ending(reading.parts[i], format.segments[i])
            and every correction in reading.parts[i].corrections {
              is_allowed(
                correction,
                format.segments[i],
                keys[span.start..span.end],
                format.lookalikes,
              )
            }
        }
      }
    }
  } by {
    segment_parts.what_a_part_is(
      reading.parts[i],
      format.segments[i],
      keys[span.start..span.end],
      format.lookalikes,
    )
  }
}

proof fn letters_are_accounted_for(format: Format, chars: [Char], keys: [Keystroke]) {
  require typing.are_from(keys, chars)
  require every position, c in chars {
    not typing.is_alphanumeric(c) or any key in keys { position <= key.position }
  }

  claim every reading: Reading {
    if format.is_reading(reading, keys) { format.accounts_for(reading, chars, keys) }
  }

  prove every split: Split {
    if is_readable(split, format.segments, keys, format.lookalikes) {
      format.drops_in_place(split, chars, keys)
    }
  } by {
    a_split_drops_in_place(format, split, chars, keys)
  }
}

proof fn a_split_drops_in_place(format: Format, split: [Span], chars: [Char], keys: [Keystroke]) {
  require typing.are_from(keys, chars), is_readable(split, format.segments, keys, format.lookalikes)
  require every position, c in chars {
    not typing.is_alphanumeric(c) or any key in keys { position <= key.position }
  }

  claim format.drops_in_place(split, chars, keys)

  // A dropped character is in the gap of the next keystroke, and only a span's first has a gap.
  prove every position, c in chars {
    if typing.is_alphanumeric(c) and not typing.is_kept(position, keys) {
      any i, span in split {
        typing.lies_before(position, span.start, keys) and format.segments[i].is_separated_by(c)
      }
    }
  } by {
    if keys.find_where(key => position <= key.position) is some(next) {
      if split.find_where(span => next < span.end) is some(i) {
        // A span that can be read has no gap inside it.
        prove split[i].start == next
      }
    }
  }
}

proof fn plausible_readings_count(format: Format, keys: [Keystroke]) {
  claim every reading: Reading {
    if format.is_plausible(reading, keys) { format.is_reading(reading, keys) }
  }

  prove every reading: Reading {
    every split: Split {
      if format.is_plausible(reading, keys)
          and is_readable(split, format.segments, keys, format.lookalikes)
          and format.are_parts(reading.parts, split, keys)
          and not splitting.replaces_needlessly(split, format.segments, keys, format.lookalikes) {
        is_valid(split, format.segments, keys, format.lookalikes)
      }
    }
  } by {
    prove every i, span in split {
      slips.are_one_slip_off(keys[span.start..span.end], format.segments[i], format.lookalikes)
    } by {
      segment_parts.corrections_show_single_slips(
        reading.parts[i],
        format.segments[i],
        keys[span.start..span.end],
        format.lookalikes,
      )
    }

    splitting.single_slips_tie(split, format.segments, keys, format.lookalikes)
  }
}

proof fn correct_codes_stay(format: Format, keys: [Keystroke]) {
  claim if format.is_correct(keys) {
    (any split: Split { is_readable(split, format.segments, keys, format.lookalikes) })
      and every reading: Reading {
        if format.is_reading(reading, keys) { is_uncorrected(reading) }
      }
  }

  prove every exact: Split {
    if format.is_exact(exact, keys) { is_readable(exact, format.segments, keys, format.lookalikes) }
  }

  prove every exact: Split {
    every split: Split {
      every reading: Reading {
        if format.is_exact(exact, keys)
            and is_valid(split, format.segments, keys, format.lookalikes)
            and format.are_parts(reading.parts, split, keys) {
          is_uncorrected(reading)
        }
      }
    }
  } by {
    splitting.an_exact_split_wins(exact, split, format.segments, keys, format.lookalikes)
    prove every i, span in split { reading.parts[i].corrections.size == 0 } by {
      segment_parts.what_a_part_is(
        reading.parts[i],
        format.segments[i],
        keys[span.start..span.end],
        format.lookalikes,
      )

      prove reading.parts[i].corrections.first() is none
    }
  }
}

proof fn a_printed_split_is_valid(format: Format, keys: [Keystroke]) {
  claim every split: Split {
    if format.is_printed_in(split, keys) {
      is_valid(split, format.segments, keys, format.lookalikes)
    }
  } by {
    exact_replaces_nothing(format, split, keys)
    splitting.an_exact_split_wins(split, split, format.segments, keys, format.lookalikes)
  }
}

proof fn printed_codes_stay_short(format: Format, keys: [Keystroke]) {
  claim every reading: Reading {
    if format.is_as_printed(keys) and format.is_reading(reading, keys) { has_short_years(reading) }
  }
}

proof fn short_splits_have_short_years(
  format: Format,
  parts: [Part],
  split: [Span],
  keys: [Keystroke],
) {
  require is_short(split, format.segments), format.are_parts(parts, split, keys)

  claim every part in parts { part.full_year is none }
}

proof fn exact_replaces_nothing(format: Format, split: [Span], keys: [Keystroke]) {
  require format.is_exact(split, keys)

  claim is_readable(split, format.segments, keys, format.lookalikes)
  claim every index: Int { not slips.replaces(split, index, format.segments, keys) }

  prove every i, span in split {
    splitting.is_legible(keys[span.start..span.end], format.segments[i], format.lookalikes)
      and every index: Int { not slips.is_illegal(index, span, format.segments[i], keys) }
  } by {
    segment_parts.a_word_means_itself(
      keys[span.start..span.end],
      format.segments[i],
      format.lookalikes,
    )
  }
}

proof fn the_next_is_unlisted(
  format: Format,
  agreeing: [Reading],
  count: Int,
  keys: [Keystroke],
  record: Record,
) {
  require 0 <= count < agreeing.size, agreeing.all_distinct(reading => spellings_of(reading.parts))
  require every reading in agreeing { format.is_passing(reading, keys) and agrees(reading, record) }

  claim format.has_unlisted(agreeing[..count], keys, record)
}

proof fn represented_is_enough(
  format: Format,
  gathered: [Reading],
  keys: [Keystroke],
  record: Record,
  enough: Int,
) {
  require every reading in gathered { format.is_judged(reading, keys) }
  require every other: Reading {
    if format.is_judged(other, keys) { is_represented(other.parts, gathered, record, enough) }
  }

  claim format.have_the_agreeing(gathered, keys, record, enough)
  claim format.have_the_closest(gathered, keys, record)

  prove every reading in gathered {
    every other: Reading {
      if format.is_judged(other, keys) and is_no_worse(reading.parts, other.parts, record) {
        conflict_count(reading.parts, record) <= conflict_count(other.parts, record)
          and every name: Text {
            if format.is_closest(other, keys, record) and is_wrong_in(other, name, record) {
              is_wrong_in(reading, name, record)
            }
          }
      }
    }
  } by {
    // Being no worse than a closest reading means being wrong in just the same segments.
    no_worse_counts(reading.parts, other.parts, record)
  }
}

// The closest of the readings that were gathered are as close as any, and are wrong in the same
// places.
proof fn closest_of_all(
  format: Format,
  found: Disagreement,
  gathered: [Reading],
  keys: [Keystroke],
  record: Record,
) {
  require verdicts.reports_closest(found, gathered, record)
  require format.have_the_closest(gathered, keys, record)
  require every reading in gathered {
    format.is_judged(reading, keys) and not agrees(reading, record)
  }

  claim format.blames_rightly(found, keys, record)
  claim format.are_to_blame(found.segments, keys, record)

  prove every reading in gathered {
    verdicts.is_closest(reading, gathered, record) == format.is_closest(reading, keys, record)
  }

  prove format.are_to_blame(found.segments, keys, record)

  spec first = found.closest[0].reading
  prove every part in first.parts {
    if is_wrong(part, record) { found.segments.has(part.segment) }
  }
}

proof fn none_is_blamed(format: Format, gathered: [Reading], keys: [Keystroke], record: Record) {
  require any reading in gathered { format.is_judged(reading, keys) and agrees(reading, record) }

  claim format.are_to_blame([], keys, record)

  prove every reading: Reading {
    agrees(reading, record) == (conflict_count(reading.parts, record) == 0)
  }
}

proof fn no_worse_counts(parts: [Part], others: [Part], record: Record) {
  require is_no_worse(parts, others, record)

  spec count = conflict_count(parts, record)
  spec other_count = conflict_count(others, record)

  claim count <= other_count
  claim if count == other_count { is_no_worse(others, parts, record) }

  if parts.size > 0 {
    no_worse_counts(parts[..parts.size - 1], others[..parts.size - 1], record)
  }
}
