// The ways to work out a check from the characters that it covers.

part schemes_proof

import ./segments { Word, digits, letters }

// A scheme's check is `width` characters of its alphabet.
pub table Scheme | width: Int | alphabet: Str {
  luhn           | 1          | digits
  mod_97         | 2          | digits
  mod_37         | 1          | digits + letters + "*"
}

pub const tally_count = 100

// All that a scheme has to remember of the characters so far, which is 0 before the first. Mod 97
// and mod 37 keep a remainder. Luhn doubles every other digit from the right, so it keeps the last
// digits of two sums: in the tens if the latest digit is doubled, and in the ones if it isn't.
pub type Tally = Int where 0 <= it < tally_count

// What a character counts as.
pub type Worth = Int where 0 <= it <= 36

pub fn can_cover(scheme: Scheme, c: Char) -> Bool {
  c is '0'..='9' or (c is 'A'..='Z' and scheme != :luhn)
}

pub fn check_for(scheme: Scheme, covered: [Char]) -> Word {
  require covered.all(c => can_cover(scheme, c))

  claim every word: Word { is_check(word, scheme, covered) == (word == result) }

  proof a_tally_is_enough(scheme, covered)
  finish(scheme, tally_of(scheme, covered))
}

pub fn tally_of(scheme: Scheme, covered: [Char]) -> Tally {
  claim result == tallied(scheme, 0, covered)

  var tally: Tally = 0
  for c in covered { tally = advance(scheme, tally, worth_of(c)) }

  tally
}

pub fn advance(scheme: Scheme, tally: Tally, worth: Worth) -> Tally {
  match scheme {
    :luhn => {
      doubled = if worth < 5 { 2 * worth } else { 2 * worth - 9 }
      (tally % 10 + doubled) % 10 * 10 + (tally / 10 + worth) % 10
    }
    :mod_97 => (if worth < 10 { tally * 10 + worth } else { tally * 100 + worth }) % 97
    :mod_37 => (tally + worth) * 2 % 37
  }
}

// The check, once all that it covers has been tallied.
pub fn finish(scheme: Scheme, tally: Tally) -> Word {
  claim follows(result, scheme, tally)
  claim every other: Word {
    if follows(other, scheme, tally) { other == result }
  }

  match scheme {
    :luhn => [char_for((10 - tally / 10) % 10)]
    :mod_97 => {
      check = 98 - tally * 100 % 97
      [char_for(check / 10), char_for(check % 10)]
    }
    :mod_37 => [char_for((38 - tally % 37) % 37)]
  }
}

pub fn worth_of(c: Char) -> Worth {
  claim result == counted_as(c)

  match c {
    '0'..='9' => Int(c) - Int('0')
    'A'..='Z' => Int(c) - Int('A') + 10
    else => panic("a check only covers digits and capitals")
  }
}

fn char_for(value: Worth) -> Char {
  claim counted_as(result) == value and result is '0'..='9' | 'A'..='Z' | '*'

  match value {
    0..=9 => Char(u8(Int('0') + value))
    36 => '*'
    else => Char(u8(Int('A') + value - 10))
  }
}

// The rest of this file defines the terms that the claims use.

// Each scheme as its standard defines it, with numbers of any size.
pub spec fn is_check(check: [Char], scheme: Scheme, covered: [Char]) -> Bool {
  opaque

  is_well_formed(check, scheme) and match scheme {
    :luhn => (luhn_sum(covered, true) + counted_as(check[0])) % 10 == 0
    :mod_97 =>
      counted_as(check[0]) * 10 + counted_as(check[1]) == 98 - written_out(covered) * 100 % 97
    :mod_37 => (doubled_total(covered) + counted_as(check[0])) % 37 == 1
  }
}

spec fn is_well_formed(check: [Char], scheme: Scheme) -> Bool {
  match scheme {
    :luhn => check is ['0'..='9']
    :mod_97 => check is ['0'..='9', '0'..='9']
    :mod_37 => check is ['0'..='9' | 'A'..='Z' | '*']
  }
}

pub spec fn counted_as(c: Char) -> Worth { c.to_digit(36) else 36 }

spec fn luhn_sum(chars: [Char], doubles_last: Bool) -> Int {
  claim result >= 0

  last = chars.last() else return 0
  digit = counted_as(last)
  doubled = if 2 * digit > 9 { 2 * digit - 9 } else { 2 * digit }
  luhn_sum(chars[..chars.size - 1], not doubles_last) + if doubles_last { doubled } else { digit }
}

// The number that the characters' values make, if they're written one after another.
spec fn written_out(chars: [Char]) -> Int {
  claim result >= 0

  last = chars.last() else return 0
  before = written_out(chars[..chars.size - 1])
  counted_as(last) + if counted_as(last) < 10 { before * 10 } else { before * 100 }
}

spec fn doubled_total(chars: [Char]) -> Int {
  claim result >= 0

  last = chars.last() else return 0
  (doubled_total(chars[..chars.size - 1]) + counted_as(last)) * 2
}

pub spec fn tallied(scheme: Scheme, start: Tally, chars: [Char]) -> Tally {
  last = chars.last() else return start
  advance(scheme, tallied(scheme, start, chars[..chars.size - 1]), counted_as(last))
}

// Whether this is the check for characters that have this tally.
pub spec fn follows(check: [Char], scheme: Scheme, tally: Tally) -> Bool {
  opaque

  is_well_formed(check, scheme) and match scheme {
    :luhn => (tally / 10 + counted_as(check[0])) % 10 == 0
    :mod_97 => counted_as(check[0]) * 10 + counted_as(check[1]) == 98 - tally * 100 % 97
    :mod_37 => (tally + counted_as(check[0])) % 37 == 1
  }
}
