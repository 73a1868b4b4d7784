// Which segment an unreadable code names, from a user's side, on wide formats.

import random { Rng }
import ./samples { Layout }

// Makes a word longer, smudges it, or makes it shorter if that leaves something.
fn damaged(edit rng: Rng, word: Str) -> Text {
  var chars = word.char_list()
  at = rng.below(chars.size)
  match rng.below(3) {
    0 => chars.insert(at, chars[at])
    1 if chars.size > 1 => _ = chars.remove(at)
    else => chars[at] = '?'
  }

  Text.from_chars(chars)
}

// Fields that no separator comes between are in the same group.
fn group_of(layout: Layout, name: Str) -> Int {
  at = layout.fields.find_where(field => field.name == name) else panic("it's a field's name")
  layout.fields[..at + 1].count(field => field.separator != "")
}

test "if one group of a well-separated code is mistyped, the segment that's named is in it" {
  var rng = random.new(1), unreadable = 0
  for _ in 0..5_000 {
    (layout, format) = samples.usable_layout(edit rng)
    wrong = rng.below(layout.fields.size)
    var text = ""
    for i, word in samples.random_code(edit rng, layout) {
      text.add(layout.fields[i].separator)
      text.add(if i == wrong { damaged(edit rng, word) } else { word })
    }

    :unreadable(found) = format.check(text) else continue
    unreadable += 1
    expect group_of(layout, found.segment) == group_of(layout, layout.fields[wrong].name)
  }

  expect unreadable >= 2_000
}
