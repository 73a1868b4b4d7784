// Random texts to check, each with a record, for the layouts of samples.tests.

import random { Rng }
import refcode { Record }
import ./samples { Layout }

pub data Trial { text: Text, record: Record }

// A code with slips of any kind.
pub fn sloppy(edit rng: Rng, layout: Layout) -> Trial {
  code = samples.random_code(edit rng, layout)
  text = samples.mistyped(edit rng, layout, code)
  Trial { text, record: samples.random_record(edit rng, layout, code) }
}

// Two of these characters for each field, which needn't make a code at all.
pub fn jumbled(edit rng: Rng, layout: Layout, chars: Str) -> Trial {
  record = samples.random_record(edit rng, layout, samples.random_code(edit rng, layout))
  Trial { text: samples.random_word(edit rng, chars, 2 * layout.fields.size), record }
}

// A smudged code, whose check is usually right.
pub fn with_check(edit rng: Rng, layout: Layout) -> Trial {
  var code = samples.random_code(edit rng, layout)
  if rng.below(4) > 0 {
    code[code.size - 1] = samples.right_check(layout, code) else panic("there's a check")
  }

  var record = samples.random_record(edit rng, layout, code)
  if rng.below(3) == 0 {
    record = samples.full_record(edit rng, layout, samples.random_code(edit rng, layout))
  }

  record.swap_remove("check")

  // Few readings pass, so it takes several smudges to leave a choice.
  var text = code.join("").char_list()
  for _ in 0..rng.below(5) { text[rng.below(text.size)] = '?' }
  if rng.below(4) == 0 { text = samples.mistyped(edit rng, layout, code).char_list() }
  Trial { text: Text.from_chars(text), record }
}

// Its years may be in full, and the record's may be of another century.
pub fn with_years(edit rng: Rng, layout: Layout) -> Trial {
  var code = samples.random_code(edit rng, layout), record: Record = Map(), text = List<Char>()
  for i, field in layout.fields {
    if samples.is_short_year(field) {
      year = [1900, 2000][rng.below(2)] + [19, 20, 20, 91][rng.below(4)]
      code[i] = if rng.below(2) == 0 { "{year}" } else { "{year % 100}" }
      if rng.below(3) > 0 {
        record[field.name] = :year(year + [0, 0, 0, 100, -100, 1][rng.below(6)])
      }
    } else if field.check is not none and rng.below(6) > 0 {
      code[i] = samples.right_check(layout, code) else panic("there's a check")
    }

    text.append(code[i].char_list())
    if rng.below(6) == 0 { text.push('-') }
  }

  for _ in 0..rng.below(4) {
    text[rng.below(text.size)] = ['?', '!', '!', 'O', 'i'][rng.below(5)]
  }

  Trial { text: Text.from_chars(text), record }
}

// The letters and digits of its separators may be left out, or stray anywhere.
pub fn with_letters(edit rng: Rng, layout: Layout) -> Trial {
  var code = samples.random_code(edit rng, layout), text = List<Char>()
  if samples.right_check(layout, code) is some(check) { code[code.size - 1] = check }

  for i, field in layout.fields {
    if rng.below(3) > 0 { text.append(field.separator.char_list()) }
    if samples.is_short_year(field) and rng.below(3) == 0 { text.extend(['2', '0']) }
    text.append(code[i].char_list())
  }

  smudge = if layout.groups.any(group => group.starts_with("?")) { '?' } else { 'X' }
  for _ in 0..rng.below(4) {
    at = rng.below(text.size)
    stray = samples.random_word(edit rng, samples.separator_letters + "#-", 1).char_list()[0]
    match rng.below(5) {
      0 => text.insert(at + rng.below(2), stray)
      1 => text[at] = stray
      2 | 3 => text[at] = smudge
      else => text[at] = samples.other_case(text[at])
    }
  }

  var record = samples.random_record(edit rng, layout, code)
  record.swap_remove("check")
  Trial { text: Text.from_chars(text), record }
}
