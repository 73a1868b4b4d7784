// A typed code without its separators. Each one leaves a gap before the next keystroke.

import unicode

// The position counts the characters of the typed text from 0, separators included. The gap has
// those that were typed just before it.
pub data Keystroke { char: Char, position: Size, gap: List<Char> }

// What people put between segments, whatever the format says.
pub fn is_common_separator(c: Char) -> Bool {
  claim result == commonly_separates(c)

  c.is_space() or c is '/' | '.' | '_' or unicode.category(c) == :dash_punctuation
}

pub fn is_letter_or_digit(c: Char) -> Bool {
  claim result == is_alphanumeric(c)

  unicode.is_letter(c) or unicode.is_digit(c)
}

// The characters that aren't separators, and then any strays at the end.
//
// A separator's letter or digit belongs just before its segment, so one that ends the code mustn't
// be dropped. There's no later keystroke whose gap could hold it, so it's a keystroke itself. No
// segment can read it, which makes the code unreadable, and it helps to show where the fault is.
pub fn keystrokes(text: Str, is_separator: fn(Char) -> Bool) -> List<Keystroke> {
  spec typed = text.char_list()

  claim are_from(result, typed)
  claim every position, c in typed {
    is_kept(position, result)
      == (not is_separator(c)
        or (is_alphanumeric(c) and every later in typed[position..] { is_separator(later) }))
  }

  claim every position, c in typed {
    not is_alphanumeric(c) or any key in result { position <= key.position }
  }

  chars = text.char_list()
  var keys = List<Keystroke>()
  for position, char in chars {
    invariant every at, c in chars { is_kept(at, keys) == (at < position and not is_separator(c)) }

    if not is_separator(char) { add_key(edit keys, chars, position) }
  }

  tail = gap_start(keys)
  prove every at in 0..chars.size {
    (at >= tail) == every later in chars[at..] { is_separator(later) }
  }

  for position in tail..chars.size {
    invariant are_from(keys, chars) and tail <= end_of(keys) <= position
    invariant every at, c in chars {
      is_kept(at, keys) == (not is_separator(c) or (tail <= at < position and is_alphanumeric(c)))
    }

    if is_letter_or_digit(chars[position]) { add_key(edit keys, chars, position) }
  }

  keys
}

fn add_key(edit keys: List<Keystroke>, chars: [Char], position: Size) {
  proved require are_from(keys, chars) and end_of(keys) <= position < chars.size

  claim are_from(keys, chars) and end_of(keys) == position + 1
  claim every at: Int {
    is_kept(at, keys) == (at == position or is_kept(at, old keys))
  }

  keys.push(Keystroke { char: chars[position], position, gap: chars[gap_start(keys)..position] })
}

// Where the gap after these keystrokes starts.
fn gap_start(keys: [Keystroke]) -> Size {
  claim result == end_of(keys)

  if keys.last() is some(last) { last.position + 1 } else { 0 }
}

pub fn chars_of(keys: [Keystroke]) -> List<Char> { keys.map(key => key.char) }

pub fn Keystroke.follows_separator(self) -> Bool { not @gap.is_empty() }

// Whether these were typed with no separator between them.
pub fn is_unbroken(keys: [Keystroke]) -> Bool {
  claim result == are_adjacent(keys)

  every i in 1..keys.size { not keys[i].follows_separator() }
}

// The separators cut a code into groups. These are the index that starts each, and then their end.
pub fn group_bounds(keys: [Keystroke]) -> List<Int> {
  var bounds = List<Int>()
  for i, key in keys {
    if i == 0 or key.follows_separator() { bounds.push(i) }
  }

  bounds.push(keys.size)
  bounds
}

// The rest of this file defines the terms that the claims use.

pub spec fn commonly_separates(c: Char) -> Bool {
  c.is_space() or c == '/' or c == '.' or c == '_' or unicode.category(c) == :dash_punctuation
}

// Whether each keystroke is the character at its position, they're in the order of typing, and
// their gaps have all that lies between them.
pub spec fn are_from(keys: [Keystroke], chars: [Char]) -> Bool {
  every i, key in keys {
    chars.get(key.position) == key.char
      and end_of(keys[..i]) <= key.position
      and key.gap == chars[end_of(keys[..i])..key.position]
  }
}

// Whether no separator was typed between any two of them.
pub spec fn are_adjacent(keys: [Keystroke]) -> Bool {
  every i in 1..keys.size { keys[i].gap.size == 0 }
}

pub spec fn end_of(keys: [Keystroke]) -> Int {
  if keys.last() is some(last) { last.position + 1 } else { 0 }
}

pub spec fn is_kept(position: Int, keys: [Keystroke]) -> Bool {
  any key in keys { key.position == position }
}

// Whether a position is among the separators that were typed just before a keystroke.
pub spec fn lies_before(position: Int, index: Int, keys: [Keystroke]) -> Bool {
  0 <= index < keys.size
    and position < keys[index].position
    and (index == 0 or keys[index - 1].position < position)
}

pub spec fn is_alphanumeric(c: Char) -> Bool { unicode.is_letter(c) or unicode.is_digit(c) }
