import ./combinations { first_combinations }

// A route through the only segment of a code that ends in this check.
fn route_to(check: Str, scheme: Scheme, pattern: Pattern) -> Route {
  options: List<List<Char>> = check.char_list().map(c => [c])
  Route(pattern, scheme, costs_of_check(options, scheme))
}

fn walked(route: Route, budget: Int) -> List<Word> {
  var walk = Walk(route, 0, budget), found = List<Word>()
  while walk.next(route) is some(spelling) { found.push(spelling) }

  found
}

test "a walk gives just the spellings that have the check, in order, if it can afford them" {
  (scheme, check) = each((Scheme.luhn, "3"), (Scheme.mod_97, "40"), (Scheme.mod_37, "*"))
  options: List<List<Char>> = List.filled(6, ['0', '1', '7'])
  route = route_to(check, scheme, Pattern { options, cost: 1 })
  passing = first_combinations(options, 1000)
    .filter(word => schemes.check_for(scheme, word) == check.char_list())

  expect passing.size > 2 and walked(route, 1) == passing
  expect walked(route, 0).is_empty() and cheapest([route])[0] == 1
}

test "a walk doesn't try 2^40 spellings for a check that none has" {
  route = route_to("99", :mod_97, Pattern { options: List.filled(40, ['O', 'Q']), cost: 0 })
  expect walked(route, 1).is_empty() and cheapest([route])[0] == no_way
}

test "a segment that isn't covered leaves the tally alone" {
  var after: Costs = [no_way; tally_count]
  after[0] = 0
  expect walked(Route(Pattern { options: [['å', '1']], cost: 0 }, none, after), 0) == [['å'], ['1']]
}
