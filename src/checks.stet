// A check segment: what it covers, and where it may stand.

import ./schemes { Scheme, Tally }
import ./segments { FormatError, Segment, Word, flawed }

// With no names, it covers all the other segments.
pub data Check { scheme: Scheme, names: List<Text>? }

pub fn Check.covers(self, segment: Segment) -> Bool {
  segment.own_check is none and (if @names is some(names) { names.has(segment.name) } else { true })
}

// The check that goes with the standard spellings of the segments before it.
pub fn Check.word_for(self, segments: [Segment], spellings: [Text]) -> Word {
  schemes.check_for(@scheme, @covered_chars(segments, spellings))
}

// The tally after the standard spellings of the first few segments.
pub fn Check.tally_for(self, segments: [Segment], spellings: [Text]) -> Tally {
  schemes.tally_of(@scheme, @covered_chars(segments, spellings))
}

fn Check.covered_chars(self, segments: [Segment], spellings: [Text]) -> List<Char> {
  var covered = List<Char>()
  for i, spelling in spellings {
    if @covers(segments[i]) { covered.append(spelling.char_list()) }
  }

  covered
}

// Fails unless this check makes sense as the segment at that index.
pub fn Check.validate(self, segments: [Segment], at: Size) fails FormatError {
  name = segments[at].name
  earlier = segments[..at]
  if at != segments.size - 1 { fail flawed(name, :check_not_last) }
  if @names is some(names) and not names.all(each => earlier.any(other => other.name == each)) {
    fail flawed(name, :covers_unknown)
  }

  if not earlier.any(other => @covers(other)) { fail flawed(name, :covers_nothing) }
  for other in earlier {
    if @covers(other) and not other.alphabet.all(c => schemes.can_cover(@scheme, c)) {
      fail flawed(other.name, :not_coverable)
    }
  }
}
