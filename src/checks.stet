// A check segment: what it covers, and where it may stand.

import ./schemes { Scheme, Tally }
import ./segments { FormatError, Segment, Word, chars_in, flawed }

// With no names, it covers all the other segments.
pub data Check { scheme: Scheme, names: List<Text>? }

pub fn Check.covers(self, segment: Segment) -> Bool {
  claim result == @is_over(segment)

  segment.own_check is none and (if @names is some(names) { names.has(segment.name) } else { true })
}

// The check that goes with the standard spellings of the segments before it.
pub fn Check.word_for(self, segments: [Segment], spellings: [Text]) -> Word {
  claim every word: Word { @is_right(word, segments, spellings) == (word == result) }

  schemes.check_for(@scheme, @covered_chars(segments, spellings))
}

// The tally after the standard spellings of the first few segments.
pub fn Check.tally_for(self, segments: [Segment], spellings: [Text]) -> Tally {
  claim result == @tallied(segments, spellings)

  schemes.tally_of(@scheme, @covered_chars(segments, spellings))
}

fn Check.covered_chars(self, segments: [Segment], spellings: [Text]) -> List<Char> {
  claim result == @counted(segments, spellings)

  var covered = List<Char>()
  for i, spelling in spellings {
    if @covers(segments[i]) { covered.append(spelling.char_list()) }
  }

  covered
}

// Fails unless this check makes sense as the segment at that index.
pub fn Check.validate(self, segments: [Segment], at: Size) fails FormatError {
  claim succeeds == @suits(segments, at)

  name = segments[at].name
  earlier = segments[..at]
  if at != segments.size - 1 { fail flawed(name, :check_not_last) }
  if @names is some(names) and not names.all(each => earlier.any(other => other.name == each)) {
    fail flawed(name, :covers_unknown)
  }

  if not earlier.any(other => @covers(other)) { fail flawed(name, :covers_nothing) }
  for other in earlier {
    if @covers(other) and not other.alphabet.all(c => schemes.can_cover(@scheme, c)) {
      fail flawed(other.name, :not_coverable)
    }
  }
}

// The rest of this file defines the terms that the claims use.

pub spec fn Check.is_over(self, segment: Segment) -> Bool {
  if segment.own_check is not none { return false }
  names = @names else return true
  any name in names { name == segment.name }
}

// The characters of the covered segments' spellings, in the format's order.
pub spec fn Check.counted(self, segments: [Segment], spellings: [Text]) -> [Char] {
  last = spellings.last() else return []
  is_covered = segments.get(spellings.size - 1) is some(segment) and @is_over(segment)
  @counted(segments, spellings[..spellings.size - 1]) + if is_covered { chars_in(last) } else { [] }
}

pub spec fn Check.is_right(self, word: [Char], segments: [Segment], spellings: [Text]) -> Bool {
  schemes.is_check(word, @scheme, @counted(segments, spellings))
}

pub spec fn Check.tallied(self, segments: [Segment], spellings: [Text]) -> Tally {
  schemes.tallied(@scheme, 0, @counted(segments, spellings))
}

// It's last, names only earlier segments, covers one at least, and can count all that they allow.
pub spec fn Check.suits(self, segments: [Segment], at: Int) -> Bool {
  opaque

  claim if result { at >= 1 and at == segments.size - 1 }

  at >= 0
    and at == segments.size - 1
    and (every name in (@names else []) {
      any segment in segments[..at] { segment.name == name }
    })
    and (any segment in segments[..at] { @is_over(segment) })
    and every segment in segments[..at] {
      not @is_over(segment) or every c in segment.alphabet {
        if @scheme is :luhn { c is '0'..='9' } else { c is '0'..='9' | 'A'..='Z' }
      }
    }
}
