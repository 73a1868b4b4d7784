// The ways to pick one item from each list, in the order that an odometer would count them. Their
// number grows exponentially, so this stops at a limit.
pub fn first_combinations<T: Owned + Copy + Equal>(lists: [List<T>], limit: Int) -> List<List<T>> {
  claim every picks in result { is_combination(picks, lists) }
  claim result.size == min(max(limit, 0), count_of(lists))

  // None is left out until the limit is reached, and none is given twice.
  claim if count_of(lists) <= limit {
    every picks: List<T> {
      if is_combination(picks, lists) { result.has(picks) }
    }
  }

  claim if every list in lists { list.all_distinct(item => item) } {
    result.all_distinct(picks => picks)
  }

  var found = List<List<T>>()
  for number in 0..limit {
    invariant every i, picks in found { picks == nth(lists, i) }

    picks = combination(lists, number) else break
    found.push(picks)
  }

  prove every i, picks in found {
    is_combination(picks, lists)
      and if every list in lists { list.all_distinct(item => item) } {
        number_of(picks, lists) == i
      } else {
        true
      }
  } by {
    each_number_has_its_own(lists, i)
  }

  prove every picks: List<T> {
    if is_combination(picks, lists) and count_of(lists) <= limit { found.has(picks) }
  } by {
    each_has_a_number(picks, lists)
  }

  found
}

// It doesn't count them, since their number may not fit in an Int.
pub fn has_more_than<T: Owned + Copy + Equal>(lists: [List<T>], count: Size) -> Bool {
  claim result == (count_of(lists) > count)

  combination(lists, count) is not none
}

// Returns none if there aren't that many.
fn combination<T: Owned + Copy + Equal>(lists: [List<T>], number: Int) -> List<T>? {
  require number >= 0

  claim (result is none) == (number >= count_of(lists))
  claim if result is some(picks) { picks == nth(lists, number) }

  var backward = List<T>(), rest = number
  for at, list in reverse lists {
    invariant rest >= 0 and (rest >= count_of(lists[..at])) == (number >= count_of(lists))
    invariant nth(lists[..at], rest) + backward.reversed() == nth(lists, number)

    if list.is_empty() { return none }
    backward.push(list[rest % list.size])
    rest /= list.size
  }

  if rest == 0 { backward.reversed() } else { none }
}

// The rest of this file defines the terms that the claims use, and relates them.

pub spec fn is_combination<T: Exact>(picks: [T], lists: [List<T>]) -> Bool {
  picks.size == lists.size and every i, pick in picks { lists[i].has(pick) }
}

pub spec fn count_of<T: Exact>(lists: [List<T>]) -> Int {
  claim result >= 0
  claim (result == 0) == any list in lists { list.size == 0 }
  claim result == 0 or every list in lists { list.size <= result }

  last = lists.last() else return 1
  count_of(lists[..lists.size - 1]) * last.size
}

spec fn nth<T: Exact>(lists: [List<T>], number: Int) -> [T] {
  last = lists.last() else return []
  if last.size == 0 or number < 0 { return [] }
  nth(lists[..lists.size - 1], number / last.size) + [last[number % last.size]]
}

spec fn number_of<T: Exact>(picks: [T], lists: [List<T>]) -> Int {
  last = lists.last() else return 0
  pick = picks.last() else return 0
  number_of(picks[..picks.size - 1], lists[..lists.size - 1]) * last.size + (last.find(pick) else 0)
}

proof fn each_number_has_its_own<T: Exact>(lists: [List<T>], number: Int) {
  require 0 <= number < count_of(lists)

  claim is_combination(nth(lists, number), lists)
  claim if every list in lists { list.all_distinct(item => item) } {
    number_of(nth(lists, number), lists) == number
  }

  if lists.last() is some(last) {
    each_number_has_its_own(lists[..lists.size - 1], number / last.size)
  }
}

proof fn each_has_a_number<T: Exact>(picks: [T], lists: [List<T>]) {
  require is_combination(picks, lists)

  claim 0 <= number_of(picks, lists) < count_of(lists)
  claim nth(lists, number_of(picks, lists)) == picks

  if lists.last() is some(last) {
    each_has_a_number(picks[..picks.size - 1], lists[..lists.size - 1])
  }
}

pub proof fn count_is_bounded<T: Exact>(lists: [List<T>], most: Int) {
  require most >= 0, every list in lists { list.size <= most }

  claim count_of(lists) <= most.power(lists.size)

  if lists.size > 0 { count_is_bounded(lists[..lists.size - 1], most) }
}
