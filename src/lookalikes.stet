// What a typed character may have been meant as, given what's legal in its position.

import unicode

// Two characters may be confused if some group has both. Groups don't chain, so with "0O" and "OQ",
// a Q is never read as a 0.
pub type Lookalikes { groups: List<List<Char>> }

pub fn Lookalikes.new(groups: [Str]) -> Lookalikes {
  claim result.are_declared_by(groups)

  Lookalikes { groups: groups.map(group => group.char_list()) }
}

pub fn Lookalikes.confuses(self, a: Char, b: Char) -> Bool {
  claim result == @look_alike(a, b)

  @groups.any(group => group.has(a) and group.has(b))
}

// The legal characters that a typed one may stand for. With several, nothing says which was meant.
pub fn Lookalikes.options(self, typed: Char, legal: [Char]) -> List<Char> {
  claim if legal.has(typed) { result == [typed] }

  claim every meant in result {
    legal.has(meant) and (is_case_of(typed, meant) or @look_alike_in_some_case(typed, meant))
  }

  // No lookalike is passed over, which would be a silent guess in favor of the others.
  claim if not legal.has(typed) {
    every meant in legal {
      if @look_alike(typed, meant) { result.has(meant) }
    }
  }

  // Nor is a character whose case was changed. Changing it back may give another, as with İ and i.
  claim if not legal.has(typed) {
    every meant in legal {
      if typed == unicode.upper_char(meant) or typed == unicode.lower_char(meant) {
        result.has(meant)
      }
    }
  }

  claim every meant: Char { result.has(meant) == @may_mean(typed, meant, legal) }
  claim if legal.all_distinct(c => c) { result.all_distinct(c => c) }

  if legal.has(typed) { return [typed] }

  one_slip = legal.filter(meant => match_in_some_case(typed, meant) or @confuses(typed, meant))
  if not one_slip.is_empty() { return one_slip }

  // This comes last, so that "8B" and "6b" can be told apart.
  similar = @groups.filter(group => group.any(c => match_in_some_case(typed, c)))
  legal.filter(meant => similar.any(group => group.has(meant)))
}

// Whether a character is legal in some case, or has a lookalike of its own that is.
pub fn Lookalikes.is_one_slip_from(self, typed: Char, legal: [Char]) -> Bool {
  claim result == any c in legal { @is_one_slip(typed, c) }

  legal.any(c => match_in_some_case(typed, c))
    or @groups.any(group => group.has(typed) and legal.any(c => group.has(c)))
}

// This looks both ways, since İ becomes i, but i becomes I.
pub fn match_in_some_case(a: Char, b: Char) -> Bool {
  claim result == is_case_of(a, b)

  cases_of(a).has(b) or cases_of(b).has(a)
}

fn cases_of(c: Char) -> [Char; 3] { [c, unicode.upper_char(c), unicode.lower_char(c)] }

// The rest of this file defines the terms that the claims use.

pub spec fn is_case_of(typed: Char, c: Char) -> Bool {
  c == typed
    or c == unicode.upper_char(typed)
    or c == unicode.lower_char(typed)
    or typed == unicode.upper_char(c)
    or typed == unicode.lower_char(c)
}

pub spec fn Lookalikes.look_alike(self, a: Char, b: Char) -> Bool {
  any group in @groups { group.has(a) and group.has(b) }
}

pub spec fn Lookalikes.are_declared_by(self, groups: [Str]) -> Bool {
  every a: Char {
    every b: Char {
      @look_alike(a, b) == any group in groups {
        group.chars.remaining().has(a) and group.chars.remaining().has(b)
      }
    }
  }
}

pub spec fn Lookalikes.look_alike_in_some_case(self, typed: Char, meant: Char) -> Bool {
  any group in @groups {
    group.has(meant) and any c in group { is_case_of(typed, c) }
  }
}

pub spec fn Lookalikes.is_one_slip(self, typed: Char, meant: Char) -> Bool {
  is_case_of(typed, meant) or @look_alike(typed, meant)
}

pub spec fn Lookalikes.may_mean(self, typed: Char, meant: Char, legal: [Char]) -> Bool {
  if not legal.has(meant) { return false }
  if legal.has(typed) { return meant == typed }
  if any c in legal { @is_one_slip(typed, c) } { return @is_one_slip(typed, meant) }
  @look_alike_in_some_case(typed, meant)
}
