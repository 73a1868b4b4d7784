// Compares whole verdicts with a plain model, on formats that have too many codes to list. It tries
// every width and every character from left to right, and keeps all that it finds.

import random { Rng }
import refcode {
  CodedYear, Conflict, Correction, Fact, FormatError, ListLimit, Mismatch, Part, Reading, Record,
  Value, digits, letters,
}
import ./samples { Field, Layout, fact_of, other_case }

// A way to read the start of the text, with where each part ends and the rank of each character.
data Attempt { ends: List<Int> = [], parts: List<Part> = [], ranks: List<Int> = [] }

fn look_alike(layout: Layout, a: Char, b: Char) -> Bool {
  layout.groups.any(group => group.chars.has(a) and group.chars.has(b))
}

fn meanings(layout: Layout, typed: Char, legal: [Char]) -> List<Char> {
  if legal.has(typed) { return [typed] }
  near = legal.filter(c => c == other_case(typed) or look_alike(layout, typed, c))
  if near.is_empty() { legal.filter(c => look_alike(layout, other_case(typed), c)) } else { near }
}

fn rank(layout: Layout, typed: Char, meant: Char) -> Int {
  if meant == typed { return 1 }
  if meant == other_case(typed) or look_alike(layout, typed, meant) { 2 } else { 3 }
}

fn is_content(layout: Layout, c: Char) -> Bool {
  layout.fields.any(field => not meanings(layout, c, field.alphabet.char_list()).is_empty())
}

fn is_in(separator: Str, c: Char) -> Bool {
  separator.chars.has(c) or separator.chars.has(other_case(c))
}

// The letters and the digit that a separator may have. No alphabet has them.
const separator_letters = "ЖжЩщ٣"

// `own` is the separator whose place this is, which is empty after the last field.
fn is_separator(layout: Layout, c: Char, own: Str) -> Bool {
  if separator_letters.chars.has(c) { return is_in(own, c) }
  (" \t\u{a0}-–/._".chars.has(c) or layout.fields.any(field => is_in(field.separator, c)))
    and not is_content(layout, c)
}

fn past_separators(layout: Layout, text: [Char], at: Int, own: Str = "") -> Int {
  at + (text[at..].find_where(c => not is_separator(layout, c, own)) else text.size - at)
}

fn legal_at(field: Field, width: Int, offset: Int) -> List<Char> {
  :lookup(entries) = field.kind else return field.alphabet.char_list()
  peers = entries.map(entry => entry.0.char_list()).filter(word => word.size == width)
  Set.of(peers.map(word => word[offset])).keys()
}

// The ways to carry on, if the next field runs from start up to end.
fn extended(layout: Layout, text: [Char], before: Attempt, start: Int, end: Int) -> List<Attempt> {
  field = layout.fields[before.parts.size]
  var words: List<Text> = [""]
  for at in start..end {
    legal = legal_at(field, end - start, at - start)
    words = words.flat_map(word => meanings(layout, text[at], legal).map(c => "{word}{c}"))
  }

  if field.kind is :lookup(entries) { words.retain(word => entries.any(entry => entry.0 == word)) }

  is_in_full = end - start > field.max_width
  if is_in_full {
    words.retain(word => word.starts_with("19") or word.starts_with("20"))
  }

  words.map(word => {
    var corrections = List<Correction>(), after = before
    for offset, meant in word.char_list() {
      position = start + offset
      after.ranks.push(rank(layout, text[position], meant))
      if meant == text[position] { continue }
      corrections.push(Correction { position, typed: text[position], meant })
    }

    spelling = samples.standard_word(field, word)
    full_year = if is_in_full { word.to_int() } else { none }
    part = Part {
      segment: field.name,
      spelling,
      fact: fact_of(field, word),
      corrections,
      full_year,
    }

    Attempt { ..after, ends: before.ends + [end], parts: before.parts + [part] }
  })
}

fn beats(rival: Attempt, own: Attempt) -> Bool {
  (every i in 0..own.ranks.size { rival.ranks[i] <= own.ranks[i] })
    and any i in 0..own.ranks.size { rival.ranks[i] < own.ranks[i] }
}

fn valid_readings(layout: Layout, text: [Char]) -> List<Reading> {
  var attempts: List<Attempt> = [Attempt {}]
  for field in layout.fields {
    attempts = attempts.flat_map(before => {
      start = past_separators(layout, text, before.ends.last() else 0, field.separator)
      var longer = List<Attempt>()
      for end in start + field.min_width..=min(start + field.max_width, text.size) {
        longer.append(extended(layout, text, before, start, end))
      }

      if samples.is_short_year(field) and start + 4 <= text.size {
        longer.append(extended(layout, text, before, start, start + 4))
      }

      longer
    })
  }

  attempts.retain(attempt => past_separators(layout, text, attempt.ends.last() else 0) == text.size)
  var rivals = List<Attempt>()
  for attempt in attempts { rivals.push_unique(Attempt { ..attempt, parts: [] }) }

  // A split is judged by its best readings, and then all of its readings count.
  unbeaten = rivals.filter(own => not rivals.any(rival => beats(rival, own)))
  attempts.filter(own => unbeaten.any(best => best.ends == own.ends)).map(own => {
    spelling = samples.standard_code(layout, own.parts.map(part => part.spelling))
    Reading { spelling, parts: own.parts }
  })
}

fn agree(fact: Fact, value: Value) -> Bool {
  :year(known) = value else return "{fact}" == "{value}"
  said = "{fact}"
  known >= 0
    and if said.size == 4 { known.zero_pad(4) == said } else { known.zero_pad(4).ends_with(said) }
}

fn mismatch_of(reading: Reading, record: Record) -> Mismatch {
  var conflicts = List<Conflict>()
  for part in reading.parts {
    in_code: Fact = if part.full_year is some(year) {
      :year(CodedYear { ending: year, digits: 4 })
    } else {
      part.fact
    }

    if record.get(part.segment) is some(in_record) and not agree(in_code, in_record) {
      conflicts.push(Conflict { segment: part.segment, in_code, in_record })
    }
  }

  Mismatch { reading, conflicts }
}

// Readings that spell every segment the same are one.
fn count_distinct(found: [Mismatch]) -> Int {
  Set.of(found.map(each => each.reading.parts.map(part => part.spelling))).size
}

fn passes(layout: Layout, reading: Reading) -> Bool {
  code = reading.parts.map(part => part.spelling)
  check = samples.right_check(layout, code) else return true
  code.last() == check
}

fn is_short(reading: Reading) -> Bool { reading.parts.all(part => part.full_year is none) }

// Whether the text has just these spellings, with some separator wherever the layout has one.
fn is_as_printed(layout: Layout, text: [Char], reading: Reading) -> Bool {
  var end = 0
  for i, part in reading.parts {
    start = past_separators(layout, text, end, layout.fields[i].separator)
    if i > 0 and layout.fields[i].separator != "" and start == end { return false }
    if not Text.from_chars(text[start..]).starts_with(part.spelling) { return false }
    end = start + part.spelling.char_count()
  }

  past_separators(layout, text, end) == text.size
}

fn is_refused(layout: Layout) -> Bool {
  if not layout.fields.any(field => field.separator.chars.any(c => is_content(layout, c))) {
    return false
  }

  expect samples.format_of(layout) fails FormatError { flaw: :unclear_separator, .. }
  true
}

// Tries one random case, and returns what came of it.
fn compare(edit rng: Rng) -> Text {
  layout = samples.random_layout(edit rng)
  if is_refused(layout) { return "refused" }

  code = samples.random_code(edit rng, layout)
  text = samples.mistyped(edit rng, layout, code)
  record = samples.random_record(edit rng, layout, code)
  compare_verdicts(layout, text, record, 2 + rng.below(3))
}

fn compare_verdicts(layout: Layout, text: Str, record: Record, limit: ListLimit) -> Text {
  var readings = valid_readings(layout, text.char_list())
  if readings.any(each => is_as_printed(layout, text.char_list(), each)) {
    readings.retain(is_short)
  }

  all = readings.map(reading => mismatch_of(reading, record))
  passing = all.filter(each => passes(layout, each.reading))
  valid = if passing.is_empty() { all } else { passing }
  fewest = valid.map(each => each.conflicts.size).min()
  closest = valid.filter(each => each.conflicts.size == fewest)
  count = count_distinct(closest)
  blamed = closest.flat_map(each => each.conflicts.map(conflict => conflict.segment))

  var listed = List<Mismatch>(), has_more = false
  outcome: Text = match samples.format_of(layout).check(text, record, limit) {
    :accepted(reading) => {
      expect count == 1
      listed = [Mismatch { reading, conflicts: [] }]
      "accepted"
    }
    :ambiguous(found) => {
      expect count >= 2
      listed = found.readings.map(reading => Mismatch { reading, conflicts: [] })
      has_more = found.has_more
      "ambiguous"
    }
    :disagrees(found) => {
      expect not blamed.is_empty() and found.segments.sorted() == Set.of(blamed).keys().sorted()
      listed = found.closest
      has_more = found.has_more
      "disagrees"
    }
    :mistyped(found) => {
      expect passing.is_empty() and not all.is_empty()
      expect found.segments.sorted() == Set.of(blamed).keys().sorted()
      return if blamed.is_empty() { "mistyped" } else { "mistyped, and disagrees" }
    }
    :unreadable(_) => "unreadable"
  }

  expect listed.all(each => closest.has(each) and passing.has(each))
  expect count_distinct(listed) == listed.size and listed.size == min(count, limit)
  expect has_more == (count > limit)
  if has_more { "{outcome}, cut short" } else { outcome }
}

test "every verdict is the model's, down to its facts, corrections and conflicts" {
  set_time_limit(120s)
  var rng = random.new(1), seen = Map<Text, Int>()
  for _ in 0..5_000 { seen.increment(compare(edit rng)) }

  // The random cases have to reach every outcome, or they show little.
  expect seen.size == 7 and seen.values().all(count => count >= 100)
}

test "a verdict is the model's, from any seed" (seed: u32) {
  var rng = random.new(seed)
  _ = compare(edit rng)
}

// An l is the wrong case of an L, and a lookalike of an I or a 1. So what it may be in a split
// depends on which spellings are listed, and random layouts seldom have the ones that matter.
test "a verdict is the model's, where the listed spellings decide what needs a lookalike" {
  var rng = random.new(1)
  for _ in 0..2_000 {
    fields = List.filled_by(2 + rng.below(2), i => {
      words = Set.of(List.filled_by(8, _ => samples.random_word(edit rng, "IL1", 1 + rng.below(3))))
      entries = words.keys().map(word => (word, word))
      Field { name: "{i}", kind: :lookup(entries), alphabet: "IL1", min_width: 1, max_width: 3 }
    })

    layout = Layout { fields, groups: ["1Il"] }
    record = samples.random_record(edit rng, layout, samples.random_code(edit rng, layout))
    _ = compare_verdicts(
      layout,
      samples.random_word(edit rng, "lllIL1i", 2 * fields.size),
      record,
      20,
    )
  }
}

// Each of these characters may have any rank, so that changes of case and both kinds of lookalike
// keep meeting, at one character and at different ones.
test "a verdict is the model's, where splits differ in both cases and lookalikes" {
  set_time_limit(120s)
  chars = "LlSsBb158"
  var rng = random.new(1), seen = Map<Text, Int>()
  for _ in 0..3_000 {
    fields = List.filled_by(2 + rng.below(2), i => {
      alphabet = Text.from_chars(Set.of(samples.random_word(edit rng, chars, 6).char_list()).keys())
      Field { name: "{i}", kind: :text, alphabet, min_width: 1, max_width: 3 }
    })

    layout = Layout {
      fields,
      groups: List.filled_by(4, _ => samples.random_word(edit rng, chars, 2)),
    }

    record = samples.random_record(edit rng, layout, samples.random_code(edit rng, layout))
    text = samples.random_word(edit rng, chars, 2 * fields.size)
    seen.increment(compare_verdicts(layout, text, record, 20))
  }

  expect ["accepted", "ambiguous", "disagrees"].all(outcome => (seen.get(outcome) else 0) >= 100)
}

fn compare_checked(edit rng: Rng) -> Text {
  layout = samples.checked_layout(edit rng)
  if is_refused(layout) { return "refused" }

  var code = samples.random_code(edit rng, layout)
  if rng.below(4) > 0 {
    code[code.size - 1] = samples.right_check(layout, code) else panic("there's a check")
  }

  var record = samples.random_record(edit rng, layout, code)
  if rng.below(3) == 0 {
    record = samples.full_record(edit rng, layout, samples.random_code(edit rng, layout))
  }

  record.swap_remove("check")

  // Few readings pass, so it takes several smudges to leave a choice.
  var text = code.join("").char_list()
  for _ in 0..rng.below(5) { text[rng.below(text.size)] = '?' }
  if rng.below(4) == 0 { text = samples.mistyped(edit rng, layout, code).char_list() }
  compare_verdicts(layout, Text.from_chars(text), record, 2 + rng.below(2))
}

test "a verdict is the model's, in formats with a check" {
  set_time_limit(480s)
  var rng = random.new(1), seen = Map<Text, Int>()
  for _ in 0..3_000 { seen.increment(compare_checked(edit rng)) }

  expect seen.size == 9 and seen.values().all(count => count >= 50)
}

test "a verdict on a code with a check is the model's, from any seed" (seed: u32) {
  set_time_limit(120s)
  var rng = random.new(seed)
  _ = compare_checked(edit rng)
}

// Most of its fields are short years, beside digits that a century could be taken for.
fn layout_with_years(edit rng: Rng) -> Layout {
  var fields = List.filled_by(2 + rng.below(2), i => {
    year = Field { name: "{i}", kind: :year, alphabet: digits, min_width: 2, max_width: 2 }
    match rng.below(5) {
      0 => Field { ..year, kind: :number(1 + rng.below(3)), min_width: 1, max_width: 3 }
      1 => Field { ..year, kind: :text, alphabet: "2OI", min_width: 1, max_width: 3 }
      else => year
    }
  })

  if rng.below(2) == 0 {
    covers = fields.filter(field => field.name == "0" or rng.below(3) > 0).map(field => field.name)
    check = samples.Check { scheme: :mod_37, covers }
    alphabet = digits + letters + "*"
    fields.push(Field { name: "check", kind: :text, alphabet, min_width: 1, max_width: 1, check })
  }

  for edit field in fields {
    if rng.below(4) == 0 { field.separator = "-" }
  }

  Layout { fields, groups: ["0O", "1I", "?12", "?09", "!1290"] }
}

fn compare_with_years(edit rng: Rng) -> Text {
  layout = layout_with_years(edit rng)
  var code = samples.random_code(edit rng, layout), record: Record = Map(), text = List<Char>()
  for i, field in layout.fields {
    if samples.is_short_year(field) {
      year = [1900, 2000][rng.below(2)] + [19, 20, 20, 91][rng.below(4)]
      code[i] = if rng.below(2) == 0 { "{year}" } else { "{year % 100}" }
      if rng.below(3) > 0 {
        record[field.name] = :year(year + [0, 0, 0, 100, -100, 1][rng.below(6)])
      }
    } else if field.check is not none and rng.below(6) > 0 {
      code[i] = samples.right_check(layout, code) else panic("there's a check")
    }

    text.append(code[i].char_list())
    if rng.below(6) == 0 { text.push('-') }
  }

  for _ in 0..rng.below(4) {
    text[rng.below(text.size)] = ['?', '!', '!', 'O', 'i'][rng.below(5)]
  }

  compare_verdicts(layout, Text.from_chars(text), record, 2 + rng.below(2))
}

test "a verdict is the model's, where years may be in full" {
  set_time_limit(120s)
  var rng = random.new(1), seen = Map<Text, Int>()
  for _ in 0..5_000 { seen.increment(compare_with_years(edit rng)) }

  expect seen.size == 8 and seen.values().all(count => count >= 50)
}

fn compare_with_letters(edit rng: Rng) -> Text {
  var layout = match rng.below(3) {
    0 => samples.random_layout(edit rng)
    1 => samples.checked_layout(edit rng)
    else => layout_with_years(edit rng)
  }

  for edit field in layout.fields {
    field.separator = ["", "", "Ж", "щ", "ЖЩ-", "٣#"][rng.below(6)]
  }

  if is_refused(layout) { return "refused" }

  var code = samples.random_code(edit rng, layout), text = List<Char>()
  if samples.right_check(layout, code) is some(check) { code[code.size - 1] = check }

  for i, field in layout.fields {
    if rng.below(3) > 0 { text.append(field.separator.char_list()) }
    if samples.is_short_year(field) and rng.below(3) == 0 { text.extend(['2', '0']) }
    text.append(code[i].char_list())
  }

  smudge = if layout.groups.any(group => group.starts_with("?")) { '?' } else { 'X' }
  for _ in 0..rng.below(4) {
    at = rng.below(text.size)
    stray = samples.random_word(edit rng, separator_letters + "#-", 1).char_list()[0]
    match rng.below(5) {
      0 => text.insert(at + rng.below(2), stray)
      1 => text[at] = stray
      2 | 3 => text[at] = smudge
      else => text[at] = other_case(text[at])
    }
  }

  var record = samples.random_record(edit rng, layout, code)
  record.swap_remove("check")
  compare_verdicts(layout, Text.from_chars(text), record, 20)
}

test "a verdict is the model's, where separators have letters and digits" {
  set_time_limit(120s)
  var rng = random.new(1), seen = Map<Text, Int>()
  for _ in 0..4_000 { seen.increment(compare_with_letters(edit rng)) }

  outcomes = ["accepted", "ambiguous", "disagrees", "unreadable"]
  expect outcomes.all(outcome => (seen.get(outcome) else 0) >= 100)
}
