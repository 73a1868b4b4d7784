// The ways to work out a check from the characters that it covers.

import ./segments { digits, letters }

// A scheme's check is `width` characters of its alphabet.
pub table Scheme | width: Int | alphabet: Str {
  luhn           | 1          | digits
  mod_97         | 2          | digits
  mod_37         | 1          | digits + letters + "*"
}

pub const tally_count = 100

// All that a scheme has to remember of the characters so far, which is 0 before the first. Mod 97
// and mod 37 keep a remainder. Luhn doubles every other digit from the right, so it keeps the last
// digits of two sums: in the tens if the latest digit is doubled, and in the ones if it isn't.
pub type Tally = Int where 0 <= it < tally_count

// What a character counts as.
pub type Worth = Int where 0 <= it <= 35

pub fn can_cover(scheme: Scheme, c: Char) -> Bool {
  c is '0'..='9' or (c is 'A'..='Z' and scheme != :luhn)
}

pub fn check_for(scheme: Scheme, covered: [Char]) -> List<Char> {
  finish(scheme, tally_of(scheme, covered))
}

pub fn tally_of(scheme: Scheme, covered: [Char]) -> Tally {
  var tally: Tally = 0
  for c in covered { tally = advance(scheme, tally, worth_of(c)) }

  tally
}

pub fn advance(scheme: Scheme, tally: Tally, worth: Worth) -> Tally {
  match scheme {
    :luhn => {
      doubled = if worth < 5 { 2 * worth } else { 2 * worth - 9 }
      (tally % 10 + doubled) % 10 * 10 + (tally / 10 + worth) % 10
    }
    :mod_97 => (if worth < 10 { tally * 10 + worth } else { tally * 100 + worth }) % 97
    :mod_37 => (tally + worth) * 2 % 37
  }
}

// The check, once all that it covers has been tallied.
pub fn finish(scheme: Scheme, tally: Tally) -> List<Char> {
  match scheme {
    :luhn => [char_for((10 - tally / 10) % 10)]
    :mod_97 => {
      check = 98 - tally * 100 % 97
      [char_for(check / 10), char_for(check % 10)]
    }
    :mod_37 => [char_for((38 - tally % 37) % 37)]
  }
}

pub fn worth_of(c: Char) -> Worth {
  match c {
    '0'..='9' => Int(c) - Int('0')
    'A'..='Z' => Int(c) - Int('A') + 10
    else => panic("a check only covers digits and capitals")
  }
}

fn char_for(value: Int) -> Char {
  require 0 <= value <= 36

  match value {
    0..=9 => Char(u8(Int('0') + value))
    36 => '*'
    else => Char(u8(Int('A') + value - 10))
  }
}
