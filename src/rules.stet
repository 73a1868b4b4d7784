// The terms in which `check` states its rules. They speak of every reading that a code has, and not
// only of those that the search builds. Nothing here is compiled.

part of formats

// Whether some valid split has a span for each of the reading's parts that can be read as it.
spec fn Format.is_reading(self, reading: Reading, keys: [Keystroke]) -> Bool {
  opaque

  claim if result {
    reading.parts.size == @segments.size
      and every i, part in reading.parts { part.segment == @segments[i].name }
  }

  reading.spelling == @joined(spellings_of(reading.parts)) and any split: Split {
    is_valid(split, @segments, keys, @lookalikes) and @are_parts(reading.parts, split, keys)
  }
}

// Every reading that agrees with the record is offered.
spec fn Format.loses_no_reading(self, verdict: Verdict, keys: [Keystroke], record: Record) -> Bool {
  every other: Reading {
    if @is_reading(other, keys) and agrees(other, record) { allows_for(verdict, other) }
  }
}

// So is every one that's plausible, whichever splits are called valid.
spec fn Format.makes_no_guess(self, verdict: Verdict, keys: [Keystroke], record: Record) -> Bool {
  every other: Reading {
    if @is_plausible(other, keys) and agrees(other, record) { allows_for(verdict, other) }
  }
}

// Whether a verdict lists a reading, or is an ambiguity that says it has more.
spec fn allows_for(verdict: Verdict, other: Reading) -> Bool {
  match verdict {
    :accepted(reading) => are_spelled_alike(reading, other)
    :ambiguous(found) => found.has_more
      or any reading in found.readings { are_spelled_alike(reading, other) }
    :disagrees(_) | :mistyped(_) | :unreadable(_) => false
  }
}

// Each character that it replaces becomes its other case or a lookalike of its own, and no split
// keeps all the characters that it keeps, and more.
spec fn Format.is_plausible(self, reading: Reading, keys: [Keystroke]) -> Bool {
  opaque

  reading.spelling == @joined(spellings_of(reading.parts))
    and (every part in reading.parts {
      every correction in part.corrections {
        @lookalikes.is_one_slip(correction.typed, correction.meant)
      }
    })
    and any split: Split {
      is_readable(split, @segments, keys, @lookalikes)
        and @are_parts(reading.parts, split, keys)
        and not splitting.replaces_needlessly(split, @segments, keys, @lookalikes)
    }
}

spec fn Format.has_unlisted(self, listed: [Reading], keys: [Keystroke], record: Record) -> Bool {
  opaque

  any other: Reading {
    @is_reading(other, keys)
      and agrees(other, record)
      and every reading in listed { not are_spelled_alike(reading, other) }
  }
}

spec fn are_spelled_alike(a: Reading, b: Reading) -> Bool {
  spellings_of(a.parts) == spellings_of(b.parts)
}

spec fn is_real_choice(readings: [Reading], record: Record) -> Bool {
  readings.size >= 2
    and readings.all_distinct(reading => spellings_of(reading.parts))
    and every reading in readings { agrees(reading, record) }
}

// A segment is named exactly if it's wrong in a reading that's wrong in as few as any.
spec fn Format.blames_rightly(
  self,
  found: Disagreement,
  keys: [Keystroke],
  record: Record,
) -> Bool {
  opaque

  found.segments.size > 0
    and found.closest.size > 0
    and (every mismatch in found.closest {
      @is_closest(mismatch.reading, keys, record)
        and mismatch.conflicts == verdicts.conflicts_of(mismatch.reading.parts, record)
    })
    and every name: Text {
      found.segments.has(name) == any reading: Reading {
        @is_closest(reading, keys, record) and verdicts.is_wrong_in(reading, name, record)
      }
    }
}

spec fn Format.is_closest(self, reading: Reading, keys: [Keystroke], record: Record) -> Bool {
  @is_reading(reading, keys) and every other: Reading {
    if @is_reading(other, keys) { wrong_count(reading, record) <= wrong_count(other, record) }
  }
}

// It has a part for each segment, with the fact that its spelling says, and only allowed
// corrections.
spec fn Format.is_faithful(self, reading: Reading, keys: [Keystroke]) -> Bool {
  opaque

  reading.parts.size == @segments.size and any split: Split {
    split.size == @segments.size and splitting.covers(split, keys.size) and every i, span in split {
      span.start <= span.end <= keys.size
        and is_standard(reading.parts[i], @segments[i])
        and every correction in reading.parts[i].corrections {
          is_allowed(correction, @segments[i], keys[span.start..span.end], @lookalikes)
        }
    }
  }
}

// Whether the code can be cut into words of its segments, just as it was typed.
spec fn Format.is_correct(self, keys: [Keystroke]) -> Bool {
  opaque

  any split: Split { @is_exact(split, keys) }
}

spec fn Format.is_exact(self, split: [Span], keys: [Keystroke]) -> Bool {
  split.size == @segments.size and splitting.covers(split, keys.size) and every i, span in split {
    span.start <= span.end <= keys.size and are_exact(keys[span.start..span.end], @segments[i])
  }
}

spec fn is_uncorrected(reading: Reading) -> Bool {
  every part in reading.parts { part.corrections.size == 0 }
}

proof fn readings_are_faithful(format: Format, keys: [Keystroke]) {
  claim every reading: Reading {
    if format.is_reading(reading, keys) { format.is_faithful(reading, keys) }
  }

  prove every reading: Reading {
    every split: Split {
      every i, span in split {
        if format.are_parts(reading.parts, split, keys) {
          is_standard(reading.parts[i], format.segments[i])
            and every correction in reading.parts[i].corrections {
              is_allowed(
                correction,
                format.segments[i],
                keys[span.start..span.end],
                format.lookalikes,
              )
            }
        }
      }
    }
  } by {
    segment_parts.what_a_part_is(
      reading.parts[i],
      format.segments[i],
      keys[span.start..span.end],
      format.lookalikes,
    )
  }
}

proof fn plausible_readings_count(format: Format, keys: [Keystroke]) {
  claim every reading: Reading {
    if format.is_plausible(reading, keys) { format.is_reading(reading, keys) }
  }

  prove every reading: Reading {
    every split: Split {
      if format.is_plausible(reading, keys)
          and is_readable(split, format.segments, keys, format.lookalikes)
          and format.are_parts(reading.parts, split, keys)
          and not splitting.replaces_needlessly(split, format.segments, keys, format.lookalikes) {
        is_valid(split, format.segments, keys, format.lookalikes)
      }
    }
  } by {
    prove every i, span in split {
      slips.are_one_slip_off(keys[span.start..span.end], format.segments[i], format.lookalikes)
    } by {
      segment_parts.corrections_show_single_slips(
        reading.parts[i],
        format.segments[i],
        keys[span.start..span.end],
        format.lookalikes,
      )
    }

    splitting.single_slips_tie(split, format.segments, keys, format.lookalikes)
  }
}

proof fn correct_codes_stay(format: Format, keys: [Keystroke]) {
  claim if format.is_correct(keys) {
    (any split: Split { is_readable(split, format.segments, keys, format.lookalikes) })
      and every reading: Reading {
        if format.is_reading(reading, keys) { is_uncorrected(reading) }
      }
  }

  prove every exact: Split {
    if format.is_exact(exact, keys) { is_readable(exact, format.segments, keys, format.lookalikes) }
  }

  prove every exact: Split {
    every split: Split {
      every reading: Reading {
        if format.is_exact(exact, keys)
            and is_valid(split, format.segments, keys, format.lookalikes)
            and format.are_parts(reading.parts, split, keys) {
          is_uncorrected(reading)
        }
      }
    }
  } by {
    exact_replaces_nothing(format, exact, keys)
    splitting.an_exact_split_wins(exact, split, format.segments, keys, format.lookalikes)
    prove every i, span in split { reading.parts[i].corrections.size == 0 } by {
      segment_parts.what_a_part_is(
        reading.parts[i],
        format.segments[i],
        keys[span.start..span.end],
        format.lookalikes,
      )

      prove reading.parts[i].corrections.first() is none
    }
  }
}

proof fn exact_replaces_nothing(format: Format, split: [Span], keys: [Keystroke]) {
  require format.is_exact(split, keys)

  claim is_readable(split, format.segments, keys, format.lookalikes)
  claim every index: Int { not slips.replaces(split, index, format.segments, keys) }

  prove every i, span in split {
    splitting.is_legible(keys[span.start..span.end], format.segments[i], format.lookalikes)
      and every index: Int { not slips.is_illegal(index, span, format.segments[i], keys) }
  } by {
    segment_parts.a_word_means_itself(
      keys[span.start..span.end],
      format.segments[i],
      format.lookalikes,
    )
  }
}

proof fn the_next_is_unlisted(
  format: Format,
  agreeing: [Reading],
  count: Int,
  keys: [Keystroke],
  record: Record,
) {
  require 0 <= count < agreeing.size, agreeing.all_distinct(reading => spellings_of(reading.parts))
  require every reading in agreeing { format.is_reading(reading, keys) and agrees(reading, record) }

  claim format.has_unlisted(agreeing[..count], keys, record)
}

// The closest of the readings that were gathered are as close as any, and are wrong in the same
// places.
proof fn closest_of_all(
  format: Format,
  found: Disagreement,
  gathered: [Reading],
  keys: [Keystroke],
  record: Record,
  enough: Int,
) {
  require verdicts.reports_closest(found, gathered, record)
  require every reading in gathered {
    format.is_reading(reading, keys) and not agrees(reading, record)
  }

  require every other: Reading {
    if format.is_reading(other, keys) {
      any reading in gathered { is_no_worse(reading.parts, other.parts, record) }
    }
  }

  claim format.blames_rightly(found, keys, record)

  prove every reading in gathered {
    verdicts.is_closest(reading, gathered, record) == format.is_closest(reading, keys, record)
  }

  prove every reading in gathered {
    every other: Reading {
      every i, part in other.parts {
        if format.is_closest(other, keys, record)
            and is_no_worse(reading.parts, other.parts, record)
            and is_wrong(part, record) {
          found.segments.has(part.segment)
        }
      }
    }
  } by {
    // Being no worse than a closest reading means being wrong in just the same segments.
    no_worse_counts(reading.parts, other.parts, record)
    prove is_wrong(reading.parts[i], record)
    prove verdicts.is_wrong_in(reading, part.segment, record)
  }

  spec first = found.closest[0].reading
  prove every part in first.parts {
    if is_wrong(part, record) { found.segments.has(part.segment) }
  }
}

proof fn no_worse_counts(parts: [Part], others: [Part], record: Record) {
  require is_no_worse(parts, others, record)

  spec count = parts.count(part => is_wrong(part, record))
  spec other_count = others.count(part => is_wrong(part, record))

  claim count <= other_count
  claim if count == other_count { is_no_worse(others, parts, record) }

  if parts.size > 0 {
    no_worse_counts(parts[..parts.size - 1], others[..parts.size - 1], record)
  }
}
