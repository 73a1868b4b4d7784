// What a typed character may have been meant as, given what's legal in its position.

import unicode

// Two characters may be confused if some group has both. Groups don't chain, so with "0O" and "OQ",
// a Q is never read as a 0.
pub type Lookalikes { groups: List<List<Char>> }

pub fn Lookalikes.new(groups: [Str]) -> Lookalikes {
  Lookalikes { groups: groups.map(group => group.char_list()) }
}

pub fn Lookalikes.confuses(self, a: Char, b: Char) -> Bool {
  @groups.any(group => group.has(a) and group.has(b))
}

// The legal characters that a typed one may stand for. With several, nothing says which was meant.
pub fn Lookalikes.options(self, typed: Char, legal: [Char]) -> List<Char> {
  claim if legal.has(typed) { result == [typed] }

  claim every meant in result {
    legal.has(meant) and cases_of(typed).any(form => form == meant or @confuses(form, meant))
  }

  // No lookalike is passed over, which would be a silent guess in favor of the others.
  claim if not legal.has(typed) {
    every meant in legal {
      if @confuses(typed, meant) { result.has(meant) }
    }
  }

  if legal.has(typed) { return [typed] }

  forms = cases_of(typed)
  one_slip = legal.filter(meant => forms.has(meant) or @confuses(typed, meant))
  if not one_slip.is_empty() { return one_slip }

  // This comes last, so that "8B" and "6b" can be told apart.
  legal.filter(meant => forms.any(form => @confuses(form, meant)))
}

// Whether a character is illegal in both upper and lower case.
pub fn needs_lookalike(typed: Char, legal: [Char]) -> Bool {
  not cases_of(typed).any(form => legal.has(form))
}

fn cases_of(c: Char) -> [Char; 3] { [c, unicode.upper_char(c), unicode.lower_char(c)] }
