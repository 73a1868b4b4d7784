// A typed code without its separators. Each one leaves a gap in the positions.

import unicode

// The position counts the characters of the typed text from 0, separators included.
pub data Keystroke { char: Char, position: Size }

// What people put between segments, whatever the format says.
pub fn is_common_separator(c: Char) -> Bool {
  claim result == is_gap(c)

  c.is_space() or c is '/' | '.' | '_' or unicode.category(c) == :dash_punctuation
}

pub fn keystrokes(text: Str, is_separator: fn(Char) -> Bool) -> List<Keystroke> {
  spec chars = text.char_list()

  claim are_from(result, chars)
  claim every position, c in chars { is_kept(position, result) == not is_separator(c) }

  var keys = List<Keystroke>()
  for position, char in text.char_list() {
    invariant are_from(keys, chars) and every key in keys { key.position < position }

    if not is_separator(char) { keys.push(Keystroke { char, position }) }
  }

  keys
}

pub fn chars_of(keys: [Keystroke]) -> List<Char> { keys.map(key => key.char) }

// Whether these were typed with no separator between them.
pub fn is_unbroken(keys: [Keystroke]) -> Bool {
  every i in 1..keys.size { keys[i].position == keys[i - 1].position + 1 }
}

// The runs that the separators cut the code into.
pub fn groups(keys: [Keystroke]) -> List<List<Keystroke>> {
  var found = List<List<Keystroke>>()
  for i, key in keys {
    if i == 0 or not is_unbroken(keys[i - 1..i + 1]) { found.push([]) }
    found[found.size - 1].push(key)
  }

  found
}

// The rest of this file defines the terms that the claims use.

pub spec fn is_gap(c: Char) -> Bool {
  c.is_space() or c == '/' or c == '.' or c == '_' or unicode.category(c) == :dash_punctuation
}

// Whether each keystroke is the character at its position, and they're in the order of typing.
pub spec fn are_from(keys: [Keystroke], chars: [Char]) -> Bool {
  (every key in keys { chars.get(key.position) == key.char })
    and every i in 1..keys.size { keys[i - 1].position < keys[i].position }
}

pub spec fn is_kept(position: Int, keys: [Keystroke]) -> Bool {
  any key in keys { key.position == position }
}

pub spec fn follows_a_separator(index: Int, keys: [Keystroke]) -> Bool {
  0 < index < keys.size and keys[index].position != keys[index - 1].position + 1
}

// Whether a position is among the separators that were typed just before a keystroke.
pub spec fn lies_before(position: Int, index: Int, keys: [Keystroke]) -> Bool {
  0 <= index < keys.size
    and position < keys[index].position
    and (index == 0 or keys[index - 1].position < position)
}

pub spec fn is_alphanumeric(c: Char) -> Bool { unicode.is_letter(c) or unicode.is_digit(c) }
