// The terms in which `check` states its rules. They speak of every reading that a code has, and not
// only of those that the search builds. Nothing here is compiled, and the proofs are elsewhere.
//
// They build on the terms that follow the code in other modules:
// - typing.stet says what was typed, and lookalikes.stet what a character may mean.
// - splitting.stet and slips.stet say which splits are valid.
// - parts.stet, correcting.stet and segments.stet say what a span may be read as.
// - checks.stet and schemes.stet say which check is right.
// - verdicts.stet and facts.stet say what agrees with a record.

part of formats

// Whether some split that counts has a span for each of the reading's parts that can be read as it.
spec fn Format.is_reading(self, reading: Reading, keys: [Keystroke]) -> Bool {
  opaque

  claim if result {
    reading.parts.size == @segments.size
      and every i, part in reading.parts { part.segment == @segments[i].name }
  }

  reading.spelling == @joined(spellings_of(reading.parts)) and any split: Split {
    @counts(split, keys) and @are_parts(reading.parts, split, keys)
  }
}

spec fn spellings_of(parts: [Part]) -> [Text] { parts.map(part => part.spelling) }

spec fn Format.joined(self, spellings: [Text]) -> [u8] {
  last = spellings.last() else return []
  @joined(spellings[..spellings.size - 1])
    + (@segments.get(spellings.size - 1)?.separator else "")
    + last
}

// Whether there's a part for each segment, which its span can be read as.
spec fn Format.are_parts(self, parts: [Part], split: [Span], keys: [Keystroke]) -> Bool {
  parts.size == @segments.size and split.size == @segments.size and every i, span in split {
    span.start <= span.end <= keys.size
      and is_part(parts[i], @segments[i], keys[span.start..span.end], @lookalikes)
  }
}

spec fn Format.counts(self, split: [Span], keys: [Keystroke]) -> Bool {
  is_valid(split, @segments, keys, @lookalikes) and @may_be_read(split, keys)
}

// A year in full is read like anything else, unless the code is typed as printed.
spec fn Format.may_be_read(self, split: [Span], keys: [Keystroke]) -> Bool {
  is_short(split, @segments) or not @is_as_printed(keys)
}

spec fn Format.is_as_printed(self, keys: [Keystroke]) -> Bool {
  opaque

  any split: Split { @is_printed_in(split, keys) }
}

// Whether each segment is typed in its standard spelling, and is apart from the one before wherever
// that spelling has a separator. The check needn't be right.
spec fn Format.is_printed_in(self, split: [Span], keys: [Keystroke]) -> Bool {
  opaque

  claim if result { is_short(split, @segments) and @is_exact(split, keys) }

  is_short(split, @segments) and @is_exact(split, keys) and every i, span in split {
    @segments[i].standard(typed_in(span, keys)) == typed_in(span, keys)
      and (i == 0 or @segments[i].separator.size == 0 or keys[span.start].gap.size > 0)
  }
}

spec fn typed_in(span: Span, keys: [Keystroke]) -> [Char] {
  if span.start <= span.end <= keys.size {
    keys[span.start..span.end].map(key => key.char)
  } else {
    []
  }
}

spec fn has_short_years(reading: Reading) -> Bool {
  every part in reading.parts { part.full_year is none }
}

// Whether a code's last segment has the check that's worked out for the others. With no check
// segment, every code passes.
spec fn Format.passes(self, spellings: [Text]) -> Bool {
  opaque

  claim result or @segments.last()?.own_check is not none

  check = @segments.last()?.own_check else return true
  last = spellings.last() else return false
  check.is_right(chars_in(last), @segments, spellings[..spellings.size - 1])
}

spec fn Format.is_passing(self, reading: Reading, keys: [Keystroke]) -> Bool {
  @is_reading(reading, keys) and @passes(spellings_of(reading.parts))
}

spec fn Format.has_passing(self, keys: [Keystroke]) -> Bool {
  any reading: Reading { @is_passing(reading, keys) }
}

// The record judges the readings that pass, or all of them if none does.
spec fn Format.is_judged(self, reading: Reading, keys: [Keystroke]) -> Bool {
  if @has_passing(keys) { @is_passing(reading, keys) } else { @is_reading(reading, keys) }
}

// Every reading that passes and agrees with the record is offered.
spec fn Format.loses_no_reading(self, verdict: Verdict, keys: [Keystroke], record: Record) -> Bool {
  every other: Reading {
    if @is_passing(other, keys) and agrees(other, record) { allows_for(verdict, other) }
  }
}

// So is every one that's plausible, whichever splits are called valid.
spec fn Format.makes_no_guess(self, verdict: Verdict, keys: [Keystroke], record: Record) -> Bool {
  every other: Reading {
    if @is_plausible(other, keys) and @passes(spellings_of(other.parts)) and agrees(other, record) {
      allows_for(verdict, other)
    }
  }
}

// Whether a verdict lists a reading, or is an ambiguity that says it has more.
spec fn allows_for(verdict: Verdict, other: Reading) -> Bool {
  match verdict {
    :accepted(reading) => are_spelled_alike(reading, other)
    :ambiguous(found) => found.has_more
      or any reading in found.readings { are_spelled_alike(reading, other) }
    :disagrees(_) | :mistyped(_) | :unreadable(_) => false
  }
}

// Each character that it replaces becomes its other case or a lookalike of its own, and no split
// keeps all the characters that it keeps, and more.
spec fn Format.is_plausible(self, reading: Reading, keys: [Keystroke]) -> Bool {
  opaque

  reading.spelling == @joined(spellings_of(reading.parts))
    and (every part in reading.parts {
      every correction in part.corrections {
        @lookalikes.is_one_slip(correction.typed, correction.meant)
      }
    })
    and any split: Split {
      is_readable(split, @segments, keys, @lookalikes)
        and @may_be_read(split, keys)
        and @are_parts(reading.parts, split, keys)
        and not splitting.replaces_needlessly(split, @segments, keys, @lookalikes)
    }
}

spec fn Format.has_unlisted(self, listed: [Reading], keys: [Keystroke], record: Record) -> Bool {
  opaque

  any other: Reading {
    @is_passing(other, keys)
      and agrees(other, record)
      and every reading in listed { not are_spelled_alike(reading, other) }
  }
}

spec fn are_spelled_alike(a: Reading, b: Reading) -> Bool {
  spellings_of(a.parts) == spellings_of(b.parts)
}

spec fn is_real_choice(readings: [Reading], record: Record) -> Bool {
  readings.size >= 2
    and readings.all_distinct(reading => spellings_of(reading.parts))
    and every reading in readings { agrees(reading, record) }
}

spec fn Format.blames_rightly(
  self,
  found: Disagreement,
  keys: [Keystroke],
  record: Record,
) -> Bool {
  opaque

  found.segments.size > 0
    and found.closest.size > 0
    and (every mismatch in found.closest {
      @is_closest(mismatch.reading, keys, record)
        and mismatch.conflicts == verdicts.conflicts_of(mismatch.reading.parts, record)
    })
    and @are_to_blame(found.segments, keys, record)
}

// A segment is named exactly if it's wrong in a reading that's wrong in as few as any.
spec fn Format.are_to_blame(self, names: [Text], keys: [Keystroke], record: Record) -> Bool {
  opaque

  every name: Text {
    names.has(name) == any reading: Reading {
      @is_closest(reading, keys, record) and is_wrong_in(reading, name, record)
    }
  }
}

spec fn Format.is_closest(self, reading: Reading, keys: [Keystroke], record: Record) -> Bool {
  @is_judged(reading, keys) and every other: Reading {
    if @is_judged(other, keys) {
      conflict_count(reading.parts, record) <= conflict_count(other.parts, record)
    }
  }
}

// It has a part for each segment, with the fact that its spelling says, and only allowed
// corrections.
spec fn Format.is_faithful(self, reading: Reading, keys: [Keystroke]) -> Bool {
  opaque

  reading.parts.size == @segments.size and any split: Split {
    split.size == @segments.size and splitting.covers(split, keys.size) and every i, span in split {
      span.start <= span.end <= keys.size
        and is_standard(reading.parts[i], @segments[i])
        and keeps_its_ending(reading.parts[i], @segments[i])
        and every correction in reading.parts[i].corrections {
          is_allowed(correction, @segments[i], keys[span.start..span.end], @lookalikes)
        }
    }
  }
}

// Each typed letter or digit is read into one of its parts, or is dropped in its own place.
spec fn Format.accounts_for(self, reading: Reading, chars: [Char], keys: [Keystroke]) -> Bool {
  opaque

  any split: Split {
    splitting.covers(split, keys.size)
      and @are_parts(reading.parts, split, keys)
      and @drops_in_place(split, chars, keys)
  }
}

// Whether each letter or digit that's dropped is just before a segment whose own separator has it.
spec fn Format.drops_in_place(self, split: [Span], chars: [Char], keys: [Keystroke]) -> Bool {
  opaque

  split.size == @segments.size and every position, c in chars {
    if typing.is_alphanumeric(c) and not typing.is_kept(position, keys) {
      any i, span in split {
        typing.lies_before(position, span.start, keys) and @segments[i].is_separated_by(c)
      }
    }
  }
}

// Whether the code can be cut into words of its segments, just as it was typed.
spec fn Format.is_correct(self, keys: [Keystroke]) -> Bool {
  opaque

  any split: Split { @is_exact(split, keys) }
}

spec fn Format.is_exact(self, split: [Span], keys: [Keystroke]) -> Bool {
  split.size == @segments.size and splitting.covers(split, keys.size) and every i, span in split {
    span.start <= span.end <= keys.size
      and are_exact(keys[span.start..span.end], @segments[i])
      and splitting.may_start_at(span.start, @segments[i], keys)
  }
}

spec fn is_uncorrected(reading: Reading) -> Bool {
  every part in reading.parts { part.corrections.size == 0 }
}

// If the text is the standard spelling of some facts that agree with the record, and its check is
// right, the verdict offers those facts, unless it's an ambiguity that says it has more.
spec fn Format.reads_back(self, typed: Str, verdict: Verdict, record: Record) -> Bool {
  opaque

  every written: Reading {
    if @is_standard_code(written)
        and @passes(spellings_of(written.parts))
        and written.spelling == typed
        and agrees(written, record) {
      match verdict {
        :accepted(reading) => say_the_same(reading, written)
        :ambiguous(found) => found.has_more
          or any reading in found.readings { say_the_same(reading, written) }
        :disagrees(_) | :mistyped(_) | :unreadable(_) => false
      }
    }
  }
}

spec fn Format.is_standard_code(self, reading: Reading) -> Bool {
  reading.spelling == @joined(spellings_of(reading.parts))
    and reading.parts.size == @segments.size
    and every i, part in reading.parts { is_standard(part, @segments[i]) }
}

spec fn say_the_same(a: Reading, b: Reading) -> Bool {
  a.spelling == b.spelling
    and a.parts.size == b.parts.size
    and every i, part in a.parts { part.fact == b.parts[i].fact }
}

spec fn Format.can_compare(self, name: Str, value: Value) -> Bool {
  any segment in @segments {
    segment.name == name and segment.own_check is none and match value {
      :text(_) => segment.kind is :text | :choice(_)
      :number(_) => segment.kind is :number(_)
      :year(_) => segment.kind is :year(_)
    }
  }
}

// Whether there's a keystroke for just the characters that aren't separators, and for any strays at
// the end.
spec fn Format.are_keys_of(self, keys: [Keystroke], chars: [Char]) -> Bool {
  typing.are_from(keys, chars) and every position, c in chars {
    typing.is_kept(position, keys) == (not @may_drop(c) or @is_stray_at_end(position, chars))
  }
}

// Whether it's a separator's letter or digit that no segment comes after, so that it's out of
// place.
spec fn Format.is_stray_at_end(self, position: Int, chars: [Char]) -> Bool {
  chars.get(position) is some(c)
    and typing.is_alphanumeric(c)
    and every later in chars[position..] { @may_drop(later) }
}

spec fn Format.may_drop(self, c: Char) -> Bool {
  (typing.commonly_separates(c) or any segment in @segments { segment.is_separated_by(c) })
    and not may_be_content(c, @segments, @lookalikes)
}

spec fn may_be_content(c: Char, segments: [Segment], lookalikes: Lookalikes) -> Bool {
  any segment in segments {
    any meant in segment.alphabet { lookalikes.may_mean(c, meant, segment.alphabet) }
  }
}
