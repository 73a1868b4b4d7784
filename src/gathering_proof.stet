// Why the readings that are gathered can stand in for all of them. Nothing here is compiled.

part of formats

spec fn Format.has_best_parts(
  self,
  parts_at: PartCache,
  keys: [Keystroke],
  record: Record,
  enough: Int,
) -> Bool {
  every place, parts in parts_at { @are_best_at(parts, place.0, place.1, keys, record, enough) }
}

spec fn Format.are_best_at(
  self,
  parts: [Part],
  i: Int,
  span: Span,
  keys: [Keystroke],
  record: Record,
  enough: Int,
) -> Bool {
  opaque

  claim if result { parts.size > 0 and parts.all_distinct(part => part.spelling) }

  0 <= i < @segments.size
    and span.start <= span.end <= keys.size
    and are_best(parts, @segments[i], keys[span.start..span.end], @lookalikes, record, enough)
}

spec fn Format.are_choices(
  self,
  choices: [List<Part>],
  conflicting: [Int],
  split: [Span],
  keys: [Keystroke],
  record: Record,
  enough: Int,
) -> Bool {
  choices.size == split.size
    and split.size == @segments.size
    and (every i in conflicting { 0 <= i < split.size })
    and every i, parts in choices {
      @are_best_at(parts, i, split[i], keys, record, enough)
        and conflicting.has(i) == is_wrong(parts[0], record)
    }
}

spec fn has_enough(group: Group, choices: [List<Part>], enough: Int) -> Bool {
  group.size >= enough
    or (count_of(choices) < enough and group.size >= count_of(choices) and every parts: List<Part> {
      if is_combination(parts, choices) { group.has(spellings_of(parts)) }
    })
}

spec fn Format.is_group(
  self,
  group: Group,
  conflicting: [Int],
  splits: [Split],
  keys: [Keystroke],
  record: Record,
) -> Bool {
  every spellings, reading in group {
    spellings == spellings_of(reading.parts)
      and @comes_from(reading, splits, keys)
      and is_wrong_at(reading.parts, conflicting, record)
  }
}

spec fn is_wrong_at(parts: [Part], conflicting: [Int], record: Record) -> Bool {
  (every i in conflicting { 0 <= i < parts.size })
    and every i, part in parts { is_wrong(part, record) == conflicting.has(i) }
}

// Whether a group can stand in for every reading of a split.
spec fn Format.serves(
  self,
  group: Group,
  conflicting: [Int],
  split: [Span],
  keys: [Keystroke],
  record: Record,
  enough: Int,
) -> Bool {
  opaque

  group.size > 0 and every parts: List<Part> {
    if @are_parts(parts, split, keys) {
      (every i in conflicting { 0 <= i < parts.size and is_wrong(parts[i], record) })
        and (not are_right(parts, record) or group.size >= enough or group.has(spellings_of(parts)))
    }
  }
}

proof fn spellings_tell_apart(a: [Part], b: [Part], choices: [List<Part>]) {
  require is_combination(a, choices), is_combination(b, choices)
  require every parts in choices { parts.all_distinct(part => part.spelling) }

  claim if spellings_of(a) == spellings_of(b) { a == b }
}

proof fn stays_a_group(
  format: Format,
  before: Group,
  group: Group,
  choices: [List<Part>],
  conflicting: [Int],
  split: Split,
  splits: [Split],
  keys: [Keystroke],
  record: Record,
  enough: Int,
) {
  require splits.has(split), format.are_choices(choices, conflicting, split, keys, record, enough)
  require format.is_group(before, conflicting, splits, keys, record)
  require every spellings, reading in group {
    before.get(spellings) == reading
      or (is_combination(reading.parts, choices)
        and spellings == spellings_of(reading.parts)
        and reading.spelling == format.joined(spellings))
  }

  claim format.is_group(group, conflicting, splits, keys, record)

  prove every _, reading in group {
    if is_combination(reading.parts, choices) {
      format.are_parts(reading.parts, split, keys)
        and is_wrong_at(reading.parts, conflicting, record)
    }
  }
}

proof fn serves_its_split(
  format: Format,
  group: Group,
  choices: [List<Part>],
  conflicting: [Int],
  split: [Span],
  keys: [Keystroke],
  record: Record,
  enough: Int,
) {
  require enough > 0, format.are_choices(choices, conflicting, split, keys, record, enough)
  require has_enough(group, choices, enough)

  claim format.serves(group, conflicting, split, keys, record, enough)

  prove every parts: List<Part> {
    if format.are_parts(parts, split, keys) and are_right(parts, record) and group.size < enough {
      group.has(spellings_of(parts))
    }
  } by {
    prove every i, part in parts {
      any listed in choices[i] { listed.spelling == part.spelling }
    }

    spec picks = range_list(0, parts.size).map(
      i => choices[i].first_where(listed => listed.spelling == parts[i].spelling) else parts[i]
    )
    prove is_combination(picks, choices) and spellings_of(picks) == spellings_of(parts)
  }
}

proof fn flattening(
  format: Format,
  by_conflicts: Map<List<Int>, Group>,
  found: [Reading],
  splits: [Split],
  keys: [Keystroke],
  record: Record,
  enough: Int,
) {
  require found == by_conflicts.values().flat_map(group => group.values())
  require every conflicting, group in by_conflicts {
    format.is_group(group, conflicting, splits, keys, record)
  }

  require every split in splits {
    any conflicting, group in by_conflicts {
      format.serves(group, conflicting, split, keys, record, enough)
    }
  }

  claim every reading in found { format.comes_from(reading, splits, keys) }
  claim found
    .filter(reading => agrees(reading, record))
    .all_distinct(reading => spellings_of(reading.parts))
  claim every split in splits {
    every parts: List<Part> {
      if format.are_parts(parts, split, keys) { is_represented(parts, found, record, enough) }
    }
  }

  spec conflicts = by_conflicts.keys()
  spec groups = by_conflicts.values()
  prove every i, group in groups {
    group.values().all_distinct(reading => spellings_of(reading.parts))
      and every reading in group.values() {
        format.comes_from(reading, splits, keys)
          and agrees(reading, record) == (conflicts[i].size == 0)
      }
  } by {
    what_a_group_holds(format, group, conflicts[i], splits, keys, record)
  }

  only_one_group_agrees(conflicts, groups, record)

  prove every split in splits {
    every conflicting, group in by_conflicts {
      every parts: List<Part> {
        if format.serves(group, conflicting, split, keys, record, enough)
            and format.are_parts(parts, split, keys) {
          is_represented(parts, found, record, enough)
        }
      }
    }
  } by {
    prove every reading in group.values() { found.has(reading) }

    a_group_represents(
      format, group, conflicting, parts, split, found, splits, keys, record, enough,
    )
  }
}

proof fn what_a_group_holds(
  format: Format,
  group: Group,
  conflicting: [Int],
  splits: [Split],
  keys: [Keystroke],
  record: Record,
) {
  require format.is_group(group, conflicting, splits, keys, record)

  claim group.values().all_distinct(reading => spellings_of(reading.parts))
  claim every reading in group.values() {
    format.comes_from(reading, splits, keys) and agrees(reading, record) == (conflicting.size == 0)
  }

  prove every reading in group.values() {
    if conflicting.size > 0 { is_wrong(reading.parts[conflicting[0]], record) }
  }
}

proof fn a_group_represents(
  format: Format,
  group: Group,
  conflicting: [Int],
  parts: List<Part>,
  split: [Span],
  found: [Reading],
  splits: [Split],
  keys: [Keystroke],
  record: Record,
  enough: Int,
) {
  require format.is_group(group, conflicting, splits, keys, record)
  require format.serves(group, conflicting, split, keys, record, enough),
    format.are_parts(parts, split, keys)
  require every reading in group.values() { found.has(reading) }
  require conflicting.size > 0 or found.filter(reading => agrees(reading, record)) == group.values()

  claim is_represented(parts, found, record, enough)

  prove group.size > 0
    and every i in conflicting { 0 <= i < parts.size and is_wrong(parts[i], record) }

  spec first = group.values()[0]
  prove found.has(first)
    and format.comes_from(first, splits, keys)
    and is_wrong_at(first.parts, conflicting, record)
  prove is_no_worse(first.parts, parts, record)

  if are_right(parts, record) {
    prove conflicting.size == 0
    prove found.count(reading => agrees(reading, record)) == group.size
    if group.size < enough {
      prove group.has(spellings_of(parts))
      spec same = group[spellings_of(parts)]
      prove group.values().has(same) and spellings_of(same.parts) == spellings_of(parts)
      prove found.has(same) and agrees(same, record)
    }
  }
}

proof fn only_one_group_agrees(conflicts: [List<Int>], groups: [Group], record: Record) {
  require conflicts.size == groups.size, conflicts.all_distinct(conflicting => conflicting)
  require every i, group in groups {
    every reading in group.values() { agrees(reading, record) == (conflicts[i].size == 0) }
  }

  claim groups.flat_map(group => group.values()).filter(reading => agrees(reading, record))
    == if conflicts.find([]) is some(i) { groups[i].values() } else { [] }

  if groups.size > 0 {
    only_one_group_agrees(conflicts[..groups.size - 1], groups[..groups.size - 1], record)
  }
}
