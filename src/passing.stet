// Finds the readings that pass a format's check, among however many that don't.
//
// A scheme has at most 100 tallies. So working back from the check, each position of a split gets a
// table that says, for each tally, how few conflicts the rest of the code can pass with. Readings
// are then built from the left, and the tables keep them out of every dead end.

part of formats

// One typed code and a record, with what all of its splits have in common.
type Search {
  format: read Format,
  check: Check,
  keys: [Keystroke],
  record: read Record,
  patterns_at: Map<(Int, Span), List<Pattern>>,
  check_options: List<List<Char>>,
  check_costs: Costs,
}
  claim @format.ends_with(@check, @record)
  claim every place, found in @patterns_at {
    @format.are_patterns_at(found, place.0, place.1, @keys, @record)
  }
  claim @format.are_check_options(@check_options, @keys)
  claim routes.are_costs_of_check(@check_costs, @check_options, @check.scheme)

// The readings that pass and come closest to the record. Any after the first `enough` are left out,
// unless they conflict in a segment that the others don't.
fn Format.passing_readings(
  self,
  check: Check,
  splits: [Split],
  keys: [Keystroke],
  record: Record,
  enough: Int,
) -> List<Reading> {
  proved require enough > 0 and @are_those_that_count(splits, keys)
  proved require @ends_with(check, record)

  claim result.is_empty() == not @has_passing(keys)
  claim result.is_empty() or @stand_for_all(result, keys, record, enough)

  search = Search(self, check, splits, keys, record)
  costs = splits.map(split => search.cost_of(split))

  for budget in 0..@segments.size + 1 {
    invariant every other: Reading {
      if @is_passing(other, keys) { conflict_count(other.parts, record) >= budget }
    }

    affordable = within_budget(splits, costs, budget)
    proof affordable_splits_suffice(self, splits, costs, affordable, keys, record, budget)

    var closest = search.readings(affordable, budget, enough)
    if closest.is_empty() { continue }

    // With a year in full, one spelling may conflict in different segments in different splits.
    if budget > 0
        and (closest.size >= enough or affordable.any(split => has_full_year(split, @segments))) {
      search.add_each_conflict(edit closest, affordable, budget)
    } else {
      proof a_short_list_has_each_conflict(self, closest, affordable, keys, record, budget, enough)
    }

    proof the_closest_stand_for_all(self, closest, affordable, keys, record, budget, enough)
    return closest
  }

  []
}

fn within_budget(splits: [Split], costs: [Int], budget: Int) -> List<Split> {
  proved require costs.size == splits.size

  claim every split in result { splits.has(split) }
  claim every i, split in splits { costs[i] > budget or result.has(split) }

  var found = List<Split>()
  for i, split in splits {
    if costs[i] <= budget { found.push(split) }
  }

  found
}

fn Search.new(
  format: Format,
  check: Check,
  splits: [Split],
  keys: [Keystroke],
  record: Record,
) -> Search {
  proved require format.ends_with(check, record)

  claim identical(result.format, format)
    and result.keys == keys
    and identical(result.record, record)

  var patterns_at = Map<(Int, Span), List<Pattern>>()
  for split in splits {
    invariant every place, found in patterns_at {
      format.are_patterns_at(found, place.0, place.1, keys, record)
    }

    for i, span in split[..split.size - 1] {
      invariant every place, found in patterns_at {
        format.are_patterns_at(found, place.0, place.1, keys, record)
      }

      if patterns_at.has((i, span)) { continue }

      segment = format.segments[i]
      typed = typing.chars_of(keys[span.start..span.end])
      patterns_at[(i, span)] =
        patterns_for(segment, typed, format.lookalikes, record.get(segment.name))
    }
  }

  // A check has a fixed width, so every split gives it the same keystrokes.
  typed_check = typing.chars_of(keys.last_items(check.scheme.width))
  last = format.segments[format.segments.size - 1]
  check_options = options_for(last, typed_check, format.lookalikes)
  check_costs = routes.costs_of_check(check_options, check.scheme)
  Search { format, check, keys, record, patterns_at, check_options, check_costs }
}

// Adds a reading for each other segment that conflicts in one of the closest, which have `fewest`
// conflicts. Such a reading has one less if the record leaves that segment out.
fn Search.add_each_conflict(self, edit closest: List<Reading>, splits: [Split], fewest: Int) {
  proved require every split in splits { @can_read(split) }
  proved require every other: Reading {
    not @format.is_within(other, splits, @keys, @record, fewest - 1)
  }

  proved require every reading in closest {
    @format.is_within(reading, splits, @keys, @record, fewest)
  }

  claim closest.size >= (old closest).size
  claim every reading in closest { @format.is_within(reading, splits, @keys, @record, fewest) }
  claim every name: Text {
    @format.show_conflict(closest, name, splits, @keys, @record, fewest)
  }

  names = @record.keys()
  for at, name in names {
    invariant closest.size >= (old closest).size
    invariant every reading in closest {
      @format.is_within(reading, splits, @keys, @record, fewest)
    }

    invariant every earlier in names[..at] {
      @format.show_conflict(closest, earlier, splits, @keys, @record, fewest)
    }

    if closest.any(reading => verdicts.conflicts_in(reading, name, @record)) { continue }

    var others = copy @record
    others.swap_remove(name)
    proof leaving_one_out(@format, name, splits, @keys, @record, others, fewest)
    closest.append(Search(@format, @check, splits, @keys, others).readings(splits, fewest - 1, 1))
  }
}

// The fewest conflicts with which a reading of this split can pass.
fn Search.cost_of(self, split: [Span]) -> Int {
  proved require @can_read(split)

  claim @format.is_floor(result, split, @keys, @record)

  first = @routes_for(split)[0]
  costs = routes.cheapest(first)
  prove @are_floors(costs, 0, split)
  costs[0]
}

// The routes through each segment before the check.
fn Search.routes_for(self, split: [Span]) -> List<List<Route>> {
  proved require @can_read(split)

  claim @are_routes_for(result, split)

  proof check_costs_are_floors(self, split)
  var found = List.filled(split.size - 1, List<Route>()), after = @check_costs
  for i in reverse 0..split.size - 1 {
    // No reading that passes has fewer conflicts in the later segments than these costs say.
    invariant found.size == split.size - 1 and @are_floors(after, i, split)

    found[i] = @routes_at(i, split, after)
    after = routes.cheapest(found[i])
  }

  found
}

fn Search.routes_at(self, i: Size, split: [Span], after: Costs) -> List<Route> {
  proved require @can_read(split) and i < split.size - 1 and @are_floors(after, i + 1, split)

  claim @are_routes_at(result, i, split)

  scheme = if @check.covers(@format.segments[i]) { some(@check.scheme) } else { none }
  own = @patterns_at[(i, split[i])]
  found = own.map(pattern => Route(pattern, scheme, after))
  proof patterns_make_routes(self, own, found, i, split, after)
  found
}

// The first `enough` readings that pass with no more than `budget` conflicts.
fn Search.readings(self, splits: [Split], budget: Int, enough: Int) -> List<Reading> {
  proved require every split in splits { @can_read(split) }

  claim @format.are_first_within(result, splits, @keys, @record, budget, enough)

  var found: Group = Map()
  for at, split in splits {
    invariant every spellings, reading in found {
      spellings == spellings_of(reading.parts)
        and @format.is_within(reading, splits, @keys, @record, budget)
    }

    invariant found.size >= enough or every earlier in splits[..at] {
      every parts: List<Part> {
        if @wants(parts, earlier, budget) { found.has(spellings_of(parts)) }
      }
    }

    if found.size >= enough { break }
    @add_readings(edit found, [], split, @routes_for(split), budget, enough)
  }

  found.values()
}

// Adds those of one split that start with these parts.
fn Search.add_readings(
  self,
  edit found: Group,
  start: [Part],
  split: [Span],
  by_segment: [List<Route>],
  budget: Int,
  enough: Int,
) {
  proved require @can_read(split)
    and @are_routes_for(by_segment, split)
    and @can_start(start, split)

  claim @has_grown(found, old found, split, budget)
  claim found.size >= enough or every parts: List<Part> {
    if @wants(parts, split, budget) and starts_like(parts, start) { found.has(spellings_of(parts)) }
  }

  spare = budget - start.count(part => verdicts.conflict_in(part, @record) is not none)
  prove spare == budget - conflict_count(start, @record)
  proof what_is_left_to_spend(self, start, split, budget)
  if spare < 0 { return }

  if start.size == by_segment.size {
    parts = @with_check(start, split) else return
    spellings = parts.map(part => part.spelling)
    found[spellings] = Reading { spelling: @format.join(spellings), parts }
    return
  }

  tally = @check.tally_for(@format.segments, start.map(part => part.spelling))
  for at, route in by_segment[start.size] {
    invariant @has_grown(found, old found, split, budget)
    invariant found.size >= enough or every parts: List<Part> {
      if @wants(parts, split, budget) and starts_like(parts, start) {
        found.has(spellings_of(parts)) or every earlier in by_segment[start.size][..at] {
          not @takes(parts, earlier, start.size)
        }
      }
    }

    var walk = Walk(route, tally, spare)
    spec before = found
    while found.size < enough {
      invariant walk.is_on(route) and @has_grown(found, before, split, budget)
      invariant found.size >= enough or every parts: List<Part> {
        if @wants(parts, split, budget)
            and starts_like(parts, start)
            and @takes(parts, route, start.size) {
          found.has(spellings_of(parts))
            or walk.will_give(chars_in(parts[start.size].spelling), route)
        }
      }

      spelling = walk.next(route) else break
      longer = @with_part(start, spelling, split)

      // allow(may-not-terminate): It goes one level deep for each segment, whatever is typed.
      @add_readings(edit found, longer, split, by_segment, budget, enough)
    }
  }
}

// Adds the next segment's part, which has this spelling.
fn Search.with_part(self, start: [Part], spelling: [Char], split: [Span]) -> List<Part> {
  proved require @can_read(split) and @can_start(start, split) and start.size < split.size - 1
  proved require @can_spell(spelling, start.size, split)

  claim @can_start(result, split)
  claim every parts: List<Part> {
    if starts_like(parts, start)
        and parts.size > start.size
        and chars_in(parts[start.size].spelling) == spelling
        and @format.are_parts(parts, split, @keys) {
      starts_like(parts, result)
    }
  }

  segment = @format.segments[start.size]
  keys = @keys[split[start.size].start..split[start.size].end]
  known = @record.get(segment.name)
  word = patterns.word_spelled(spelling, segment, typing.chars_of(keys), @format.lookalikes, known)
  part = part_for(segment, keys, word)
  prove may_be_meant(word, keys.map(key => key.char), segment, @format.lookalikes)
  prove every other: Part {
    every other_word: Word {
      if may_be_meant(other_word, keys.map(key => key.char), segment, @format.lookalikes)
          and is_part_for(other, other_word, segment, keys)
          and (chars_in(other.spelling) == spelling or other.spelling == part.spelling) {
        other.spelling == part.spelling
          and (is_wrong(other, @record) or not is_wrong(part, @record))
      }
    }
  } by {
    segment_parts.a_stand_in_is_no_worse(part, word, other, other_word, segment, keys, @record)
  }

  prove @is_best_so_spelled(part, segment, keys)

  start + [part]
}

// Adds the check that's worked out for the other parts. Returns none if that isn't what was typed.
fn Search.with_check(self, start: [Part], split: [Span]) -> List<Part>? {
  proved require @can_read(split) and @can_start(start, split) and start.size == split.size - 1

  claim if result is some(whole) { @wants(whole, split, conflict_count(start, @record)) }
  claim every parts: List<Part> {
    if @format.are_passing(parts, split, @keys) and starts_like(parts, start) {
      result is some(whole) and spellings_of(whole) == spellings_of(parts)
    }
  }

  word = @check.word_for(@format.segments, start.map(part => part.spelling))
  proof what_a_check_may_be(self, split)
  prove every parts: List<Part> {
    if @format.are_passing(parts, split, @keys) and starts_like(parts, start) {
      chars_in(parts[start.size].spelling) == word
    }
  } by {
    prove spellings_of(parts)[..start.size] == spellings_of(start)
  }

  if not is_among(word, @check_options) { return none }

  span = split[start.size]
  part = part_for(@format.segments[start.size], @keys[span.start..span.end], word)
  prove every other: Text {
    if chars_in(other) == word { other == part.spelling }
  } by {
    segments.chars_tell_texts_apart(other, part.spelling)
  }

  prove spellings_of(start + [part])[..start.size] == spellings_of(start)
  prove @format.passes(spellings_of(start + [part]))
  prove not is_wrong(part, @record)
  start + [part]
}
