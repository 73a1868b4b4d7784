// Why a tally can stand for all the characters, and why one wrong character shows. Nothing here is
// compiled.

part of schemes

pub proof fn a_tally_is_enough(scheme: Scheme, covered: [Char]) {
  claim every check: Word {
    is_check(check, scheme, covered) == follows(check, scheme, tallied(scheme, 0, covered))
  }

  luhn_tally(covered)
  mod_97_tally(covered)
  mod_37_tally(covered)
}

pub proof fn tallies_carry_on(scheme: Scheme, start: Tally, before: [Char], after: [Char]) {
  claim tallied(scheme, start, before + after)
    == tallied(scheme, tallied(scheme, start, before), after)

  if after.size > 0 {
    tallies_carry_on(scheme, start, before, after[..after.size - 1])
  }
}

proof fn luhn_tally(chars: [Char]) {
  claim tallied(:luhn, 0, chars) / 10 == luhn_sum(chars, true) % 10
  claim tallied(:luhn, 0, chars) % 10 == luhn_sum(chars, false) % 10

  if chars.size > 0 { luhn_tally(chars[..chars.size - 1]) }
}

proof fn mod_97_tally(chars: [Char]) {
  claim tallied(:mod_97, 0, chars) == written_out(chars) % 97

  if chars.size > 0 { mod_97_tally(chars[..chars.size - 1]) }
}

proof fn mod_37_tally(chars: [Char]) {
  claim tallied(:mod_37, 0, chars) == doubled_total(chars) % 37

  if chars.size > 0 { mod_37_tally(chars[..chars.size - 1]) }
}

pub proof fn luhn_sums_differ(chars: [Char], at: Int, wrong: Char, doubles_last: Bool) {
  require 0 <= at < chars.size, chars[at] is '0'..='9', wrong is '0'..='9', wrong != chars[at]

  claim luhn_sum(chars, doubles_last) % 10
    != luhn_sum(chars.with_item_at(at, wrong), doubles_last) % 10

  before = chars[..chars.size - 1]
  if at < before.size { luhn_sums_differ(before, at, wrong, not doubles_last) }
}

pub proof fn doubled_totals_differ(chars: [Char], at: Int, wrong: Char) {
  require 0 <= at < chars.size, counted_as(wrong) != counted_as(chars[at])

  claim doubled_total(chars) % 37 != doubled_total(chars.with_item_at(at, wrong)) % 37

  before = chars[..chars.size - 1]
  if at < before.size { doubled_totals_differ(before, at, wrong) }
}
