// Goes through the spellings of a pattern that can lead to a right check, and skips the rest.

import ./correcting { is_among }
import ./patterns { Pattern }
import ./schemes { Scheme, Tally, tally_count }
import ./segments { Word }

// For each tally, the fewest conflicts with which the rest of a code can pass its check.
pub type Costs = [Int; tally_count]

// The cost from a tally that can't pass at all. It's more than any count of segments.
pub const no_way = 1 << 60

// A pattern, with the costs from before each of its characters and from after the last. They all
// include its own cost. There's no scheme if the check doesn't cover the segment.
pub data Route { options: List<List<Char>>, scheme: Scheme?, costs: List<Costs> }

// `after` has the costs from the start of the next segment.
pub fn Route.new(pattern: Pattern, scheme: Scheme?, after: Costs) -> Route {
  var last = after
  for edit cost in last { cost += pattern.cost }

  var costs = List.filled(pattern.options.size + 1, last)
  if scheme is some(counting) {
    for i, options in reverse pattern.options {
      costs[i] = costs_before(options, counting, costs[i + 1])
    }
  }

  Route { options: pattern.options, scheme, costs }
}

fn costs_before(options: [Char], scheme: Scheme, after: Costs) -> Costs {
  var costs: Costs = [no_way; tally_count]
  for c in options {
    worth = schemes.worth_of(c)
    for tally in 0..tally_count {
      costs[tally] = min(costs[tally], after[schemes.advance(scheme, tally, worth)])
    }
  }

  costs
}

// The costs from the start of a check whose characters have these options.
pub fn costs_of_check(options: [List<Char>], scheme: Scheme) -> Costs {
  var costs: Costs = [no_way; tally_count]
  for tally in 0..tally_count {
    if is_among(schemes.finish(scheme, tally), options) { costs[tally] = 0 }
  }

  costs
}

// The costs from the start of a segment that has these routes.
pub fn cheapest(routes: [Route]) -> Costs {
  var costs: Costs = [no_way; tally_count]
  for route in routes {
    for tally in 0..tally_count { costs[tally] = min(costs[tally], route.costs[0][tally]) }
  }

  costs
}

// A depth-first search of one route, for the spellings that cost no more than `budget`. It doesn't
// recurse, since a segment may be of any width.
pub type Walk { budget: Int, spelling: Word, untried: List<Branch> }

// A character to try at an index of the spelling, and the tally after it.
data Branch { index: Size, char: Char, tally: Tally }

// `start` is the tally of the segments before this one.
pub fn Walk.new(route: Route, start: Tally, budget: Int) -> Walk {
  Walk { budget, spelling: [], untried: route.branches(0, start, budget) }
}

pub fn Walk.next(edit self, route: Route) -> Word? {
  while @untried.pop() is some(branch) {
    @spelling.truncate(branch.index)
    @spelling.push(branch.char)
    if @spelling.size == route.options.size { return @spelling }
    @untried.append(route.branches(@spelling.size, branch.tally, @budget))
  }

  none
}

// The first option comes last, to be the first that's tried.
fn Route.branches(self, index: Size, before: Tally, budget: Int) -> List<Branch> {
  var found = List<Branch>()
  for char in reverse @options[index] {
    tally = match @scheme {
      some(scheme) => schemes.advance(scheme, before, schemes.worth_of(char))
      none => before
    }

    if @costs[index + 1][tally] <= budget { found.push(Branch { index, char, tally }) }
  }

  found
}
