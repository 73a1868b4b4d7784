// Finds the readings that pass a format's check, among however many that don't.

part of formats

// One typed code and a record, with what all of its splits have in common.
type Search {
  format: read Format,
  check: Check,
  keys: [Keystroke],
  record: read Record,
  patterns_at: Map<(Int, Span), List<Pattern>>,
  check_options: List<List<Char>>,
  check_costs: Costs,
}

// The readings that pass and come closest to the record. Any after the first `enough` are left out,
// unless they conflict in a segment that the others don't.
fn Format.passing_readings(
  self,
  check: Check,
  splits: [Split],
  keys: [Keystroke],
  record: Record,
  enough: Int,
) -> List<Reading> {
  search = Search(self, check, splits, keys, record)
  costs = splits.map(split => search.cost_of(split))

  for budget in 0..@segments.size + 1 {
    var affordable = List<Split>()
    for i, split in splits {
      if costs[i] <= budget { affordable.push(split) }
    }

    closest = search.readings(affordable, budget, enough)
    if closest.is_empty() { continue }
    if budget == 0 or closest.size < enough { return closest }
    return search.with_each_conflict(closest, affordable, budget)
  }

  []
}

fn Search.new(
  format: Format,
  check: Check,
  splits: [Split],
  keys: [Keystroke],
  record: Record,
) -> Search {
  var patterns_at = Map<(Int, Span), List<Pattern>>()
  for split in splits {
    for i, span in split[..split.size - 1] {
      if patterns_at.has((i, span)) { continue }

      segment = format.segments[i]
      typed = typing.chars_of(keys[span.start..span.end])
      patterns_at[(i, span)] =
        patterns_for(segment, typed, format.lookalikes, record.get(segment.name))
    }
  }

  // A check has a fixed width, so every split gives it the same keystrokes.
  typed_check = typing.chars_of(keys.last_items(check.scheme.width))
  last = format.segments[format.segments.size - 1]
  check_options = options_for(last, typed_check, format.lookalikes)
  check_costs = routes.costs_of_check(check_options, check.scheme)
  Search { format, check, keys, record, patterns_at, check_options, check_costs }
}

// Adds a reading for each other segment that conflicts in one of the closest, which have `fewest`
// conflicts. Such a reading has one less if the record leaves that segment out.
fn Search.with_each_conflict(
  self,
  take closest: List<Reading>,
  splits: [Split],
  fewest: Int,
) -> List<Reading> {
  for name, _ in @record {
    if closest.any(reading => verdicts.conflicts_in(reading, name, @record)) { continue }

    var others = copy @record
    others.swap_remove(name)
    closest.append(Search(@format, @check, splits, @keys, others).readings(splits, fewest - 1, 1))
  }

  closest
}

// The fewest conflicts with which a reading of this split can pass.
fn Search.cost_of(self, split: [Span]) -> Int { routes.cheapest(@routes_for(split)[0])[0] }

// The routes through each segment before the check.
fn Search.routes_for(self, split: [Span]) -> List<List<Route>> {
  var found = List.filled(split.size - 1, List<Route>()), after = @check_costs
  for i in reverse 0..split.size - 1 {
    scheme = if @check.covers(@format.segments[i]) { some(@check.scheme) } else { none }
    found[i] = @patterns_at[(i, split[i])].map(pattern => Route(pattern, scheme, after))
    after = routes.cheapest(found[i])
  }

  found
}

// The first `enough` readings that pass with no more than `budget` conflicts.
fn Search.readings(self, splits: [Split], budget: Int, enough: Int) -> List<Reading> {
  var found: Group = Map()
  for split in splits {
    if found.size >= enough { break }
    @add_readings(edit found, [], split, @routes_for(split), budget, enough)
  }

  found.values()
}

// Adds those of one split that start with these parts.
fn Search.add_readings(
  self,
  edit found: Group,
  start: [Part],
  split: [Span],
  by_segment: [List<Route>],
  budget: Int,
  enough: Int,
) {
  spare = budget - start.count(part => verdicts.conflict_in(part, @record) is not none)
  if spare < 0 { return }

  segment = @format.segments[start.size]
  keys = @keys[split[start.size].start..split[start.size].end]
  tally = @check.tally_for(@format.segments, start.map(part => part.spelling))

  if start.size == by_segment.size {
    word = schemes.finish(@check.scheme, tally)
    if not is_among(word, @check_options) { return }

    parts = start + [part_for(segment, keys, word)]
    spellings = parts.map(part => part.spelling)
    found[spellings] = Reading { spelling: @format.join(spellings), parts }
    return
  }

  for route in by_segment[start.size] {
    var walk = Walk(route, tally, spare)
    while found.size < enough {
      spelling = walk.next(route) else break
      part = part_for(segment, keys, patterns.word_spelled(spelling, segment, keys.size))

      // allow(may-not-terminate): It goes one level deep for each segment, whatever is typed.
      @add_readings(edit found, start + [part], split, by_segment, budget, enough)
    }
  }
}
