// Why a walk skips no spelling that it can afford. Nothing here is compiled.

part of routes

spec fn step(scheme: Scheme?, tally: Tally, c: Char) -> Tally {
  counting = scheme else return tally
  schemes.advance(counting, tally, schemes.counted_as(c))
}

// Whether no option leads from a cost to a lower one.
spec fn are_floors(costs: Costs, options: [Char], scheme: Scheme?, after: Costs) -> Bool {
  opaque

  every c in options {
    every tally in 0..tally_count { costs[tally] <= after[step(scheme, tally, c)] }
  }
}

spec fn Walk.wants(self, spelling: [Char], route: Route) -> Bool {
  is_combination(spelling, route.options) and route.cost_of(@start, spelling) <= @budget
}

spec fn Walk.path_to(self, branch: Branch) -> [Char] {
  @spelling[..min(branch.index, @spelling.size)] + [branch.char]
}

spec fn Walk.can_take(self, branch: Branch, route: Route) -> Bool {
  branch.index <= @spelling.size
    and branch.index < route.options.size
    and route.options[branch.index].has(branch.char)
    and branch.tally == tally_after(route.scheme, @start, @path_to(branch))
}

proof fn costs_are_floors(route: Route, start: Tally, spelling: [Char], at: Int) {
  require is_combination(spelling, route.options), 0 <= at <= spelling.size
  decreases spelling.size - at

  claim route.costs[at][tally_after(route.scheme, start, spelling[..at])]
    <= route.cost_of(start, spelling)

  if at < spelling.size { costs_are_floors(route, start, spelling, at + 1) }
}
