// Puts the parts of each split together into readings, without building all of them.

part of formats

// The best parts for a segment, by its index and its span.
type PartCache = Map<(Int, Span), List<Part>>

// Readings that conflict in the same segments, by the spellings of their parts.
type Group = Map<List<Text>, Reading>

// The readings that come closest to the record in each split. There can be millions, so of those
// that conflict in the same segments, any after the first `enough` may be left out.
fn Format.readings(
  self,
  splits: [Split],
  keys: [Keystroke],
  record: Record,
  enough: Int,
) -> List<Reading> {
  proved require enough > 0
  proved require every split in splits { is_readable(split, @segments, keys, @lookalikes) }

  claim splits.size == 0 or result.size > 0
  claim every reading in result { @comes_from(reading, splits, keys) }
  claim result
    .filter(reading => agrees(reading, record))
    .all_distinct(reading => spellings_of(reading.parts))

  claim every split in splits {
    every parts: List<Part> {
      if @are_parts(parts, split, keys) { is_represented(parts, result, record, enough) }
    }
  }

  var parts_at: PartCache = Map()
  var by_conflicts = Map<List<Int>, Group>()
  for at, split in splits {
    invariant @has_best_parts(parts_at, keys, record, enough)
    invariant every conflicting, group in by_conflicts {
      @is_group(group, conflicting, splits, keys, record)
    }

    invariant every earlier in splits[..at] {
      any conflicting, group in by_conflicts {
        @serves(group, conflicting, earlier, keys, record, enough)
      }
    }

    conflicting = @conflicting_in(split, edit parts_at, keys, record, enough)
    spec before = by_conflicts
    edit group = by_conflicts.get_or_insert(conflicting, Map())
    spec group_before = group
    spec best = range_list(0, split.size).map(i => parts_at[(i, split[i])])
    prove @are_choices(best, conflicting, split, keys, record, enough)

    if group.size < enough {
      choices = List.filled_by(split.size, i => parts_at[(i, split[i])])
      prove choices == best
      @add_readings(edit group, choices, enough)
      proof stays_a_group(
        self, group_before, group, best, conflicting, split, splits, keys, record, enough,
      )
    }

    proof serves_its_split(self, group, best, conflicting, split, keys, record, enough)
    prove every earlier in splits[..at] {
      if @serves(group_before, conflicting, earlier, keys, record, enough) {
        @serves(group, conflicting, earlier, keys, record, enough)
      }
    }
  }

  found = by_conflicts.values().flat_map(group => group.values())
  proof flattening(self, by_conflicts, found, splits, keys, record, enough)
  prove every _, group in by_conflicts { group.size == 0 or found.has(group.values()[0]) }
  prove splits.size == 0 or any conflicting, group in by_conflicts {
    @serves(group, conflicting, splits[0], keys, record, enough)
  }

  found
}

// The indexes of the segments that can't agree with the record in this split.
fn Format.conflicting_in(
  self,
  split: [Span],
  edit parts_at: PartCache,
  keys: [Keystroke],
  record: Record,
  enough: Int,
) -> List<Int> {
  proved require enough > 0 and is_readable(split, @segments, keys, @lookalikes)
  proved require @has_best_parts(parts_at, keys, record, enough)

  claim @has_best_parts(parts_at, keys, record, enough)
  claim every i in result { 0 <= i < split.size }
  claim every i, span in split {
    parts_at.get((i, span)) is some(parts)
      and parts.size > 0
      and result.has(i) == is_wrong(parts[0], record)
  }

  var conflicting = List<Int>()
  for i, span in split {
    invariant every j in conflicting { 0 <= j < i }
    invariant every j in 0..i {
      parts_at.get((j, split[j])) is some(parts)
        and parts.size > 0
        and conflicting.has(j) == is_wrong(parts[0], record)
    }

    edit parts = parts_at.get_or_insert_by((i, span), () => {
      best_parts(@segments[i], keys[span.start..span.end], @lookalikes, record, enough)
    })

    if verdicts.conflict_in(parts[0], record) is not none { conflicting.push(i) }
  }

  conflicting
}

fn Format.add_readings(self, edit group: Group, choices: [List<Part>], enough: Int) {
  proved require enough > 0 and every parts in choices { parts.all_distinct(part => part.spelling) }

  claim group.size >= (old group).size and every spellings, _ in old group { group.has(spellings) }
  claim every spellings, reading in group {
    (old group).get(spellings) == reading
      or (is_combination(reading.parts, choices)
        and spellings == spellings_of(reading.parts)
        and reading.spelling == @joined(spellings))
  }

  claim has_enough(group, choices, enough)

  combinations = first_combinations(choices, enough)
  for at, parts in combinations {
    invariant group.size >= (old group).size
      and every spellings, _ in old group { group.has(spellings) }
    invariant every earlier in combinations[..at] { group.has(spellings_of(earlier)) }
    invariant every spellings, reading in group {
      (old group).get(spellings) == reading
        or (is_combination(reading.parts, choices)
          and spellings == spellings_of(reading.parts)
          and reading.spelling == @joined(spellings))
    }

    // Splits that differ only in which number gets a leading zero are one reading.
    spellings = parts.map(part => part.spelling)
    group[spellings] = Reading { spelling: @join(spellings), parts }
  }

  prove every i in 0..combinations.size {
    every j in 0..i {
      spellings_of(combinations[i]) != spellings_of(combinations[j])
    }
  } by {
    spellings_tell_apart(combinations[i], combinations[j], choices)
  }

  proof pigeonhole(combinations, parts => spellings_of(parts), group.keys())
}

fn Format.join(self, spellings: [Text]) -> Text {
  claim result == @joined(spellings)

  var code = ""
  for i, spelling in spellings { code.add("{@segments[i].separator}{spelling}") }

  code
}

// The rest of this file defines the terms that the claims use.

spec fn Format.comes_from(self, reading: Reading, splits: [Split], keys: [Keystroke]) -> Bool {
  opaque

  reading.spelling == @joined(spellings_of(reading.parts))
    and any split in splits { @are_parts(reading.parts, split, keys) }
}

spec fn are_right(parts: [Part], record: Record) -> Bool {
  every part in parts { not is_wrong(part, record) }
}

// Some reading is wrong only where these parts are. If they're all right, it's spelled as they are,
// unless there are enough others that agree.
spec fn is_represented(parts: [Part], readings: [Reading], record: Record, enough: Int) -> Bool {
  (any reading in readings { is_no_worse(reading.parts, parts, record) })
    and (not are_right(parts, record)
      or readings.count(reading => agrees(reading, record)) >= enough
      or any reading in readings {
        agrees(reading, record) and spellings_of(reading.parts) == spellings_of(parts)
      })
}

spec fn is_no_worse(parts: [Part], others: [Part], record: Record) -> Bool {
  parts.size == others.size and every i, part in parts {
    if is_wrong(part, record) { is_wrong(others[i], record) }
  }
}
