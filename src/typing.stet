// A typed code without its separators. Each one leaves a gap before the next keystroke.

import unicode

// The position counts the characters of the typed text from 0, separators included. The gap has
// those that were typed just before it.
pub data Keystroke { char: Char, position: Size, gap: List<Char> }

// What people put between segments, whatever the format says.
pub fn is_common_separator(c: Char) -> Bool {
  claim result == commonly_separates(c)

  c.is_space() or c is '/' | '.' | '_' or unicode.category(c) == :dash_punctuation
}

pub fn is_letter_or_digit(c: Char) -> Bool {
  claim result == is_alphanumeric(c)

  unicode.is_letter(c) or unicode.is_digit(c)
}

// No separator has its place after the last segment, so a letter or digit there is kept. No segment
// can read it, which leaves the code with no split.
pub fn keystrokes(text: Str, is_separator: fn(Char) -> Bool) -> List<Keystroke> {
  spec typed = text.char_list()

  claim are_from(result, typed)
  claim every position, c in typed {
    is_kept(position, result)
      == (not is_separator(c)
        or (is_alphanumeric(c) and every later in typed[position..] { is_separator(later) }))
  }

  claim every position, c in typed {
    not is_alphanumeric(c) or any key in result { position <= key.position }
  }

  chars = text.char_list()
  last = chars.find_last_where(c => not is_separator(c)) else -1
  var keys = List<Keystroke>(), gap_start = 0
  for position, char in chars {
    invariant are_from(keys, chars) and gap_start == end_of(keys) and gap_start <= position

    if not is_separator(char) or (position > last and is_letter_or_digit(char)) {
      keys.push(Keystroke { char, position, gap: chars[gap_start..position] })
      gap_start = position + 1
    }
  }

  keys
}

pub fn chars_of(keys: [Keystroke]) -> List<Char> { keys.map(key => key.char) }

pub fn Keystroke.follows_separator(self) -> Bool { not @gap.is_empty() }

// Whether these were typed with no separator between them.
pub fn is_unbroken(keys: [Keystroke]) -> Bool {
  claim result == are_adjacent(keys)

  every i in 1..keys.size { not keys[i].follows_separator() }
}

// The runs that the separators cut the code into.
pub fn groups(keys: [Keystroke]) -> List<List<Keystroke>> {
  var found = List<List<Keystroke>>()
  for i, key in keys {
    if i == 0 or key.follows_separator() { found.push([]) }
    found[found.size - 1].push(key)
  }

  found
}

// The rest of this file defines the terms that the claims use.

pub spec fn commonly_separates(c: Char) -> Bool {
  c.is_space() or c == '/' or c == '.' or c == '_' or unicode.category(c) == :dash_punctuation
}

// Whether each keystroke is the character at its position, they're in the order of typing, and
// their gaps have all that lies between them.
pub spec fn are_from(keys: [Keystroke], chars: [Char]) -> Bool {
  every i, key in keys {
    chars.get(key.position) == key.char
      and end_of(keys[..i]) <= key.position
      and key.gap == chars[end_of(keys[..i])..key.position]
  }
}

// Whether no separator was typed between any two of them.
pub spec fn are_adjacent(keys: [Keystroke]) -> Bool {
  every i in 1..keys.size { keys[i].gap.size == 0 }
}

pub spec fn end_of(keys: [Keystroke]) -> Int {
  if keys.last() is some(last) { last.position + 1 } else { 0 }
}

pub spec fn is_kept(position: Int, keys: [Keystroke]) -> Bool {
  any key in keys { key.position == position }
}

// Whether a position is among the separators that were typed just before a keystroke.
pub spec fn lies_before(position: Int, index: Int, keys: [Keystroke]) -> Bool {
  0 <= index < keys.size
    and position < keys[index].position
    and (index == 0 or keys[index - 1].position < position)
}

pub spec fn is_alphanumeric(c: Char) -> Bool { unicode.is_letter(c) or unicode.is_digit(c) }
