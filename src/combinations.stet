// The ways to pick one item from each list, in the order that an odometer would count them. Their
// number grows exponentially, so this stops at a limit.
pub fn first_combinations<T: Owned + Copy + Equal>(lists: [List<T>], limit: Int) -> List<List<T>> {
  claim every picks in result {
    picks.size == lists.size and every i, pick in picks { lists[i].has(pick) }
  }

  var found = List<List<T>>()
  for number in 0..limit {
    picks = combination(lists, number) else break
    found.push(picks)
  }

  found
}

// Returns none if there aren't that many.
fn combination<T: Owned + Copy + Equal>(lists: [List<T>], number: Int) -> List<T>? {
  require number >= 0

  claim if result is some(picks) {
    picks.size == lists.size and every i, pick in picks { lists[i].has(pick) }
  }

  var backward = List<T>(), rest = number
  for list in reverse lists {
    invariant every i, pick in backward { lists[lists.size - 1 - i].has(pick) }

    if list.is_empty() { return none }
    backward.push(list[rest % list.size])
    rest /= list.size
  }

  if rest == 0 { backward.reversed() } else { none }
}
