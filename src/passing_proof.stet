// Why the search skips no reading that passes. Nothing here is compiled.
//
// It's enough that no cost is too high. That none is too low is what makes the search quick.

part of formats

// Whether the last segment is this check, and the record has no value for it.
spec fn Format.ends_with(self, check: Check, record: Record) -> Bool {
  @segments.last() is some(last) and last.own_check == check and not record.has(last.name)
}

spec fn Format.are_passing(self, parts: [Part], split: [Span], keys: [Keystroke]) -> Bool {
  opaque

  claim if result { parts.size == split.size }

  @are_parts(parts, split, keys) and @passes(spellings_of(parts))
}

// Whether it's a reading of one of these splits that passes with no more than `budget` conflicts.
spec fn Format.is_within(
  self,
  reading: Reading,
  splits: [Split],
  keys: [Keystroke],
  record: Record,
  budget: Int,
) -> Bool {
  @comes_from(reading, splits, keys)
    and @passes(spellings_of(reading.parts))
    and conflict_count(reading.parts, record) <= budget
}

spec fn Format.are_first_within(
  self,
  found: [Reading],
  splits: [Split],
  keys: [Keystroke],
  record: Record,
  budget: Int,
  enough: Int,
) -> Bool {
  found.all_distinct(reading => spellings_of(reading.parts))
    and (every reading in found { @is_within(reading, splits, keys, record, budget) })
    and (found.size >= enough or every other: Reading {
      if @is_within(other, splits, keys, record, budget) {
        any reading in found { are_spelled_alike(reading, other) }
      }
    })
}

// If any reading within the budget conflicts in a segment, one of these does.
spec fn Format.show_conflict(
  self,
  found: [Reading],
  name: Str,
  splits: [Split],
  keys: [Keystroke],
  record: Record,
  budget: Int,
) -> Bool {
  (any reading in found { is_wrong_in(reading, name, record) }) or every other: Reading {
    if @is_within(other, splits, keys, record, budget) { not is_wrong_in(other, name, record) }
  }
}

spec fn Format.is_floor(self, cost: Int, split: [Span], keys: [Keystroke], record: Record) -> Bool {
  opaque

  every parts: List<Part> {
    if @are_passing(parts, split, keys) { cost <= conflict_count(parts, record) }
  }
}

spec fn Format.are_patterns_at(
  self,
  found: [Pattern],
  i: Int,
  span: Span,
  keys: [Keystroke],
  record: Record,
) -> Bool {
  opaque

  segment = @segments.get(i) else return false
  patterns.are_patterns_for(
    found,
    segment,
    typed_in(span, keys),
    @lookalikes,
    record.get(segment.name),
  )
}

spec fn Format.are_check_options(self, options: [List<Char>], keys: [Keystroke]) -> Bool {
  opaque

  last = @segments.last() else return false
  options.size == min(last.min_width, keys.size) and every i, list in options {
    every c: Char {
      list.has(c) == @lookalikes.may_mean(keys[keys.size - options.size + i].char, c, last.alphabet)
    }
  }
}

spec fn Search.can_read(self, split: [Span]) -> Bool {
  opaque

  claim if result { split.size == @format.segments.size and split.size >= 2 }
  claim if result {
    every span in split { span.start <= span.end <= @keys.size }
  }

  is_readable(split, @format.segments, @keys, @format.lookalikes)
}

spec fn Search.wants(self, parts: [Part], split: [Span], budget: Int) -> Bool {
  @format.are_passing(parts, split, @keys) and conflict_count(parts, @record) <= budget
}

spec fn Search.tallied(self, start: [Part]) -> schemes.Tally {
  opaque

  @check.tallied(@format.segments, spellings_of(start))
}

// Whether no reading that passes has fewer conflicts than these costs say, from segment i on.
spec fn Search.are_floors(self, costs: Costs, i: Int, split: [Span]) -> Bool {
  opaque

  0 <= i < split.size and every parts: List<Part> {
    if @format.are_passing(parts, split, @keys) {
      costs[@tallied(parts[..i])] <= conflict_count(parts[i..], @record)
    }
  }
}

// Whether part i is on this route, at no more than the reading really costs from there on.
spec fn Search.takes(self, parts: [Part], route: Route, i: Int) -> Bool {
  0 <= i < parts.size
    and is_combination(chars_in(parts[i].spelling), route.options)
    and route.cost_of(@tallied(parts[..i]), chars_in(parts[i].spelling))
      <= conflict_count(parts[i..], @record)
}

spec fn Search.can_spell(self, spelling: [Char], i: Int, split: [Span]) -> Bool {
  opaque

  segment = @format.segments.get(i) else return false
  span = split.get(i) else return false
  typed = typed_in(span, @keys)
  every word: Word {
    if patterns.is_typed_for(word, spelling, segment, typed, @format.lookalikes) {
      may_be_meant(word, typed, segment, @format.lookalikes)
    }
  }
}

spec fn Search.are_routes_at(self, found: [Route], i: Int, split: [Span]) -> Bool {
  (every route in found {
    every spelling: Word {
      if is_combination(spelling, route.options) { @can_spell(spelling, i, split) }
    }
  })
    and every parts: List<Part> {
      if @format.are_passing(parts, split, @keys) {
        any route in found { @takes(parts, route, i) }
      }
    }
}

spec fn Search.are_routes_for(self, by_segment: [List<Route>], split: [Span]) -> Bool {
  by_segment.size == split.size - 1
    and every i, found in by_segment { @are_routes_at(found, i, split) }
}

// Whether these are parts for the first few segments, though not for the check. None conflicts if
// another of its spelling wouldn't.
spec fn Search.can_start(self, start: [Part], split: [Span]) -> Bool {
  opaque

  claim if result { start.size < split.size }

  @can_read(split) and start.size < split.size and every i, part in start {
    is_part(part, @format.segments[i], @keys[split[i].start..split[i].end], @format.lookalikes)
      and @is_best_so_spelled(part, @format.segments[i], @keys[split[i].start..split[i].end])
  }
}

spec fn Search.is_best_so_spelled(self, part: Part, segment: Segment, keys: [Keystroke]) -> Bool {
  opaque

  every other: Part {
    if is_part(other, segment, keys, @format.lookalikes) and other.spelling == part.spelling {
      is_wrong(other, @record) or not is_wrong(part, @record)
    }
  }
}

spec fn starts_like(parts: [Part], start: [Part]) -> Bool {
  start.size <= parts.size and every i, part in start { parts[i].spelling == part.spelling }
}

// Whether a group has lost nothing, and gained only readings that are wanted.
spec fn Search.has_grown(self, found: Group, before: Group, split: [Span], budget: Int) -> Bool {
  found.size >= before.size
    and (every spellings, _ in before { found.has(spellings) })
    and every spellings, reading in found {
      before.get(spellings) == reading
        or (@wants(reading.parts, split, budget)
          and spellings == spellings_of(reading.parts)
          and reading.spelling == @format.joined(spellings))
    }
}

// Parts that are spelled alike have the same fact, whatever was typed for them.
proof fn alike_parts_say_the_same(
  format: Format,
  segment: Segment,
  a: Part,
  a_keys: [Keystroke],
  b: Part,
  b_keys: [Keystroke],
) {
  require is_part(a, segment, a_keys, format.lookalikes),
    is_part(b, segment, b_keys, format.lookalikes)
  require a.spelling == b.spelling

  claim a.segment == b.segment and a.fact == b.fact

  segment_parts.what_a_part_is(a, segment, a_keys, format.lookalikes)
  segments.a_word_has_one_fact(segment, chars_in(a.spelling), a.fact, b.fact)
}

proof fn what_is_left_to_spend(search: Search, start: [Part], split: [Span], budget: Int) {
  require search.can_start(start, split)

  claim every parts: List<Part> {
    if search.wants(parts, split, budget) and starts_like(parts, start) {
      conflict_count(parts[start.size..], search.record)
          <= budget - conflict_count(start, search.record)
        and search.tallied(parts[..start.size])
          == search.check.tallied(search.format.segments, spellings_of(start))
    }
  } by {
    // Each part so far is the best of its spelling, so no reading that starts alike has spent less.
    prove is_no_worse(start, parts[..start.size], search.record)
  }
}

proof fn what_a_check_may_be(search: Search, split: [Span]) {
  require search.can_read(split)

  spec segment = search.format.segments[split.size - 1]
  spec span = split[split.size - 1]

  claim every word: Word {
    may_be_meant(word, typed_in(span, search.keys), segment, search.format.lookalikes)
      == is_combination(word, search.check_options)
  }

  claim every part: Part {
    if is_part(part, segment, search.keys[span.start..span.end], search.format.lookalikes) {
      is_combination(chars_in(part.spelling), search.check_options)
    }
  }

  prove every i, list in search.check_options {
    every c: Char {
      list.has(c)
        == search.format.lookalikes.may_mean(typed_in(span, search.keys)[i], c, segment.alphabet)
    }
  }
}

proof fn check_costs_are_floors(search: Search, split: [Span]) {
  require search.can_read(split)

  spec last = split.size - 1

  claim search.are_floors(search.check_costs, last, split)

  what_a_check_may_be(search, split)
  prove every parts: List<Part> {
    if search.format.are_passing(parts, split, search.keys) {
      search.check_costs[search.tallied(parts[..last])] == 0
    }
  } by {
    spec before = spellings_of(parts[..last])
    schemes.a_tally_is_enough(
      search.check.scheme,
      search.check.counted(search.format.segments, before),
    )
  }
}

spec fn Search.scheme_at(self, i: Int) -> schemes.Scheme? {
  if @format.segments.get(i) is some(segment) and @check.is_over(segment) {
    @check.scheme
  } else {
    none
  }
}

proof fn a_part_adds_to_the_tally(search: Search, parts: [Part], i: Int) {
  require 0 <= i < parts.size

  spec chars = chars_in(parts[i].spelling)

  claim search.tallied(parts[..i + 1])
    == routes.tally_after(search.scheme_at(i), search.tallied(parts[..i]), chars)

  prove spellings_of(parts[..i + 1])[..i] == spellings_of(parts[..i])
  spec before = search.check.counted(search.format.segments, spellings_of(parts[..i]))
  schemes.tallies_carry_on(search.check.scheme, 0, before, chars)
}

proof fn a_part_has_a_pattern(
  format: Format,
  own: [Pattern],
  part: Part,
  i: Int,
  span: Span,
  keys: [Keystroke],
  record: Record,
) {
  require 0 <= i < format.segments.size, span.start <= span.end <= keys.size
  require format.are_patterns_at(own, i, span, keys, record)
  require is_part(part, format.segments[i], keys[span.start..span.end], format.lookalikes)

  claim any pattern in own {
    is_combination(chars_in(part.spelling), pattern.options)
      and pattern.cost <= if is_wrong(part, record) { 1 } else { 0 }
  }
}

proof fn patterns_make_routes(
  search: Search,
  own: [Pattern],
  found: [Route],
  i: Int,
  split: [Span],
  after: Costs,
) {
  require search.can_read(split), 0 <= i < split.size - 1, search.are_floors(after, i + 1, split)
  require search.format.are_patterns_at(own, i, split[i], search.keys, search.record)
  require found.size == own.size,
    every j, pattern in own { found[j].leads_to(after, pattern, search.scheme_at(i)) }

  claim search.are_routes_at(found, i, split)

  prove every parts: List<Part> {
    if search.format.are_passing(parts, split, search.keys) {
      any route in found { search.takes(parts, route, i) }
    }
  } by {
    a_part_has_a_pattern(search.format, own, parts[i], i, split[i], search.keys, search.record)
    a_part_adds_to_the_tally(search, parts, i)
  }
}

proof fn affordable_splits_suffice(
  format: Format,
  splits: [Split],
  costs: [Int],
  affordable: [Split],
  keys: [Keystroke],
  record: Record,
  budget: Int,
) {
  require format.are_those_that_count(splits, keys), costs.size == splits.size
  require every split in affordable { splits.has(split) }
  require every i, split in splits {
    format.is_floor(costs[i], split, keys, record) and (costs[i] > budget or affordable.has(split))
  }

  claim format.suffice(affordable, keys, record, budget)
}

// Whether these splits have all the readings that pass within the budget, and no false ones.
spec fn Format.suffice(
  self,
  splits: [Split],
  keys: [Keystroke],
  record: Record,
  budget: Int,
) -> Bool {
  every reading: Reading {
    @is_within(reading, splits, keys, record, budget)
      == (@is_passing(reading, keys) and conflict_count(reading.parts, record) <= budget)
  }
}

proof fn leaving_one_out(
  format: Format,
  name: Text,
  splits: [Split],
  keys: [Keystroke],
  record: Record,
  others: Record,
  fewest: Int,
) {
  require every each: Text {
    others.get(each) == if each == name { none } else { record.get(each) }
  }

  require every reading: Reading {
    not format.is_within(reading, splits, keys, record, fewest - 1)
  }

  claim every reading: Reading {
    format.is_within(reading, splits, keys, others, fewest - 1)
      == (format.is_within(reading, splits, keys, record, fewest)
        and is_wrong_in(reading, name, record))
  } by {
    if format.comes_from(reading, splits, keys) {
      one_conflict_less(reading.parts, name, record, others)
    }
  }
}

proof fn one_conflict_less(parts: [Part], name: Text, record: Record, others: Record) {
  require parts.all_distinct(part => part.segment)
  require every part in parts {
    is_wrong(part, others) == (is_wrong(part, record) and part.segment != name)
  }

  claim conflict_count(parts, record)
    == conflict_count(parts, others)
      + if any part in parts { part.segment == name and is_wrong(part, record) } { 1 } else { 0 }

  if parts.size > 0 {
    one_conflict_less(parts[..parts.size - 1], name, record, others)
  }
}

proof fn a_short_list_has_each_conflict(
  format: Format,
  found: [Reading],
  splits: [Split],
  keys: [Keystroke],
  record: Record,
  budget: Int,
  enough: Int,
) {
  require format.are_first_within(found, splits, keys, record, budget, enough)
  require budget <= 0
    or (found.size < enough and every split in splits { is_short(split, format.segments) })

  claim every name: Text {
    format.show_conflict(found, name, splits, keys, record, budget)
  }

  prove every reading in found {
    every other: Reading {
      if budget > 0
          and format.comes_from(other, splits, keys)
          and are_spelled_alike(reading, other) {
        every name: Text {
          is_wrong_in(reading, name, record) == is_wrong_in(other, name, record)
        }
      }
    }
  } by {
    alike_readings_say_the_same(format, reading, other, splits, keys)
  }
}

proof fn alike_readings_say_the_same(
  format: Format,
  a: Reading,
  b: Reading,
  splits: [Split],
  keys: [Keystroke],
) {
  require format.comes_from(a, splits, keys),
    format.comes_from(b, splits, keys),
    are_spelled_alike(a, b)
  require every split in splits { is_short(split, format.segments) }

  claim has_short_years(a) and has_short_years(b)
  claim a.parts.size == b.parts.size and every i, part in a.parts {
    part.segment == b.parts[i].segment and part.fact == b.parts[i].fact
  }

  if splits.first_where(split => format.are_parts(a.parts, split, keys)) is some(a_split)
      and splits.first_where(split => format.are_parts(b.parts, split, keys)) is some(b_split) {
    short_splits_have_short_years(format, a.parts, a_split, keys)
    short_splits_have_short_years(format, b.parts, b_split, keys)
    prove every i, part in a.parts {
      part.segment == b.parts[i].segment and part.fact == b.parts[i].fact
    } by {
      spec a_keys = keys[a_split[i].start..a_split[i].end]
      spec b_keys = keys[b_split[i].start..b_split[i].end]
      alike_parts_say_the_same(format, format.segments[i], part, a_keys, b.parts[i], b_keys)
    }
  }
}

proof fn the_closest_stand_for_all(
  format: Format,
  closest: [Reading],
  splits: [Split],
  keys: [Keystroke],
  record: Record,
  fewest: Int,
  enough: Int,
) {
  require closest.size > 0, format.suffice(splits, keys, record, fewest)
  require every reading in closest { format.is_within(reading, splits, keys, record, fewest) }
  require fewest > 0 or format.are_first_within(closest, splits, keys, record, fewest, enough)
  require every name: Text {
    format.show_conflict(closest, name, splits, keys, record, fewest)
  }

  require every other: Reading {
    if format.is_passing(other, keys) { conflict_count(other.parts, record) >= fewest }
  }

  claim format.has_passing(keys) and format.stand_for_all(closest, keys, record, enough)

  prove every reading: Reading {
    agrees(reading, record) == (conflict_count(reading.parts, record) == 0)
  }

  prove every reading in closest {
    format.is_passing(reading, keys) and conflict_count(reading.parts, record) == fewest
  }

  prove closest.filter(reading => agrees(reading, record)) == if fewest > 0 { [] } else { closest }

  prove format.have_the_closest(closest, keys, record)

  // This is the other half of standing for all.
  prove format.have_the_agreeing(closest, keys, record, enough)
}
