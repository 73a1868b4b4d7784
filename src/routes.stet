// Goes through the spellings of a pattern that can lead to a right check, and skips the rest.

part routes_proof

import ./combinations { is_combination }
import ./correcting { is_among }
import ./patterns { Pattern }
import ./schemes { Scheme, Tally, tallied, tally_count }
import ./segments { Word }

// For each tally, the fewest conflicts with which the rest of a code can pass its check.
pub type Costs = [Int; tally_count]

// The cost from a tally that can't pass at all. It's more than any count of segments.
pub const no_way = 1 << 60

// A pattern, with the costs from before each of its characters and from after the last. They all
// include its own cost. There's no scheme if the check doesn't cover the segment.
pub type Route {
  pub readonly options: List<List<Char>>,
  pub readonly scheme: Scheme?,
  costs: List<Costs>,
}
  claim @costs.size == @options.size + 1
  claim every i, list in @options { are_floors(@costs[i], list, @scheme, @costs[i + 1]) }

// `after` has the costs from the start of the next segment.
pub fn Route.new(pattern: Pattern, scheme: Scheme?, after: Costs) -> Route {
  claim result.leads_to(after, pattern, scheme)

  var last = after
  for edit cost in last { cost += pattern.cost }

  var costs = List.filled(pattern.options.size + 1, last)
  if scheme is some(counting) {
    for i, options in reverse pattern.options {
      invariant every j in i..pattern.options.size {
        are_floors(costs[j], pattern.options[j], scheme, costs[j + 1])
      }

      costs[i] = costs_before(options, counting, costs[i + 1])
    }
  }

  Route { options: pattern.options, scheme, costs }
}

fn costs_before(options: [Char], scheme: Scheme, after: Costs) -> Costs {
  claim are_floors(result, options, scheme, after)

  var costs: Costs = [no_way; tally_count]
  for c in options {
    worth = schemes.worth_of(c)
    for tally in 0..tally_count {
      costs[tally] = min(costs[tally], after[schemes.advance(scheme, tally, worth)])
    }
  }

  costs
}

// The costs from the start of a check whose characters have these options.
pub fn costs_of_check(options: [List<Char>], scheme: Scheme) -> Costs {
  claim are_costs_of_check(result, options, scheme)

  var costs: Costs = [no_way; tally_count]
  for tally in 0..tally_count {
    if is_among(schemes.finish(scheme, tally), options) { costs[tally] = 0 }
  }

  costs
}

// The costs from the start of a segment that has these routes.
pub fn cheapest(routes: [Route]) -> Costs {
  claim every route in routes {
    every start: Tally {
      every spelling: Word {
        if is_combination(spelling, route.options) {
          result[start] <= route.cost_of(start, spelling)
        }
      }
    }
  } by {
    if is_combination(spelling, route.options) { costs_are_floors(route, start, spelling, 0) }
  }

  var costs: Costs = [no_way; tally_count]
  for at, route in routes {
    invariant every earlier in routes[..at] {
      every tally in 0..tally_count { costs[tally] <= earlier.costs[0][tally] }
    }

    for tally in 0..tally_count { costs[tally] = min(costs[tally], route.costs[0][tally]) }
  }

  costs
}

// A depth-first search of one route, for the spellings that cost no more than `budget`. It doesn't
// recurse, since a segment may be of any width.
pub type Walk { start: ProofOnly<Tally>, budget: Int, spelling: Word, untried: List<Branch> }

// A character to try at an index of the spelling, and the tally after it.
data Branch { index: Size, char: Char, tally: Tally }

// `start` is the tally of the segments before this one.
pub fn Walk.new(route: Route, start: Tally, budget: Int) -> Walk {
  claim result.is_on(route)
  claim every spelling: Word {
    if is_combination(spelling, route.options) and route.cost_of(start, spelling) <= budget {
      result.will_give(spelling, route)
    }
  } by {
    if is_combination(spelling, route.options) and spelling.size > 0 {
      costs_are_floors(route, start, spelling, 1)
    }
  }

  Walk { start: proof_only(start), budget, spelling: [], untried: route.branches(0, start, budget) }
}

pub fn Walk.next(edit self, route: Route) -> Word? {
  proved require @is_on(route)

  claim @is_on(route)
  claim if result is some(spelling) { is_combination(spelling, route.options) }
  claim every spelling: Word {
    if (old self).will_give(spelling, route) {
      result is some(given) and (given == spelling or @will_give(spelling, route))
    }
  }

  while not @untried.is_empty() {
    invariant every spelling: Word {
      if (old self).will_give(spelling, route) { @will_give(spelling, route) }
    }

    @take_branch(route)
    if @spelling.size == route.options.size { return @spelling }
  }

  none
}

fn Walk.take_branch(edit self, route: Route) {
  proved require @is_on(route) and @untried.size > 0

  claim @is_on(route)
  claim every spelling: Word {
    if (old self).will_give(spelling, route) {
      spelling == @spelling or @will_give(spelling, route)
    }
  }

  branch = @untried.remove(@untried.size - 1)
  @spelling.truncate(branch.index)
  @spelling.push(branch.char)
  prove every other in @untried { @path_to(other) == (old self).path_to(other) }
  if @spelling.size == route.options.size { return }

  next = route.branches(@spelling.size, branch.tally, @budget)

  prove every spelling: Word {
    if @wants(spelling, route) and @spelling.is_prefix_of(spelling) {
      any other in next { @path_to(other).is_prefix_of(spelling) }
    }
  } by {
    costs_are_floors(route, @start, spelling, @spelling.size + 1)
  }

  @untried.append(next)
}

// The first option comes last, to be the first that's tried.
fn Route.branches(self, index: Size, before: Tally, budget: Int) -> List<Branch> {
  claim index < @options.size
  claim every branch in result {
    branch.index == index
      and @options[index].has(branch.char)
      and branch.tally == step(@scheme, before, branch.char)
  }

  claim every char in @options[index] {
    if @costs[index + 1][step(@scheme, before, char)] <= budget {
      any branch in result { branch.char == char }
    }
  }

  var found = List<Branch>()
  for char in reverse @options[index] {
    tally = match @scheme {
      some(scheme) => schemes.advance(scheme, before, schemes.worth_of(char))
      none => before
    }

    if @costs[index + 1][tally] <= budget { found.push(Branch { index, char, tally }) }
  }

  found
}

// The rest of this file defines the terms that the claims use.

pub spec fn are_costs_of_check(costs: Costs, options: [List<Char>], scheme: Scheme) -> Bool {
  opaque

  every tally: Tally {
    every check: Word {
      if schemes.follows(check, scheme, tally) and is_combination(check, options) {
        costs[tally] == 0
      }
    }
  }
}

pub spec fn tally_after(scheme: Scheme?, start: Tally, chars: [Char]) -> Tally {
  if scheme is some(counting) { tallied(counting, start, chars) } else { start }
}

// The least that a code can cost from here on, if it has this spelling.
pub spec fn Route.cost_of(self, start: Tally, spelling: [Char]) -> Int {
  @costs[@options.size][tally_after(@scheme, start, spelling)]
}

pub spec fn Route.leads_to(self, after: Costs, pattern: Pattern, scheme: Scheme?) -> Bool {
  @options == pattern.options and @scheme == scheme and every tally in 0..tally_count {
    @costs[@options.size][tally] == after[tally] + pattern.cost
  }
}

pub spec fn Walk.is_on(self, route: Route) -> Bool {
  opaque

  @spelling.size <= route.options.size
    and (every i, c in @spelling { route.options[i].has(c) })
    and every i, branch in @untried {
      @can_take(branch, route) and every j in 0..i { @untried[j].index <= branch.index }
    }
}

pub spec fn Walk.will_give(self, spelling: [Char], route: Route) -> Bool {
  opaque

  @wants(spelling, route) and any branch in @untried { @path_to(branch).is_prefix_of(spelling) }
}
