// One way to understand a whole code.

import ./facts { Fact }

// The position counts the characters of the typed text from 0, separators included.
pub data Correction { position: Size, typed: Char, meant: Char }

// One segment of a code, in its standard spelling. If a year of two digits was typed with four, its
// fact still has two, and full_year has them all.
pub data Part {
  segment: Text,
  spelling: Text,
  fact: Fact,
  corrections: List<Correction>,
  full_year: Int? = none,
}

// A whole code in its standard spelling, with a part for each segment.
pub data Reading { spelling: Text, parts: List<Part> }

// Returns none if there's no segment of that name.
pub fn Reading.fact(self, segment: Str) -> Fact? {
  claim (result is not none) == any part in @parts { part.segment == segment }
  claim if result is some(fact) {
    any part in @parts { part.segment == segment and part.fact == fact }
  }

  @parts.first_where(part => part.segment == segment)?.fact
}

// Every character that was replaced, whether by a lookalike or by its other case.
pub fn Reading.corrections(self) -> List<Correction> {
  claim every correction: Correction {
    result.has(correction) == any part in @parts { part.corrections.has(correction) }
  }

  @parts.flat_map(part => part.corrections)
}
