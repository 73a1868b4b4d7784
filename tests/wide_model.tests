// Compares whole verdicts with a plain model, on formats that have too many codes to list. It tries
// every width and every character from left to right, and keeps all that it finds.

import random { Rng }
import refcode {
  CodedYear, Conflict, Correction, Fact, FormatError, ListLimit, Mismatch, Part, Reading, Record,
  Value,
}
import ./samples { Field, Layout, fact_of, other_case, separator_letters }
import ./trials { Trial }

// A way to read the start of the text, with where each part ends and the rank of each character.
data Attempt { ends: List<Int> = [], parts: List<Part> = [], ranks: List<Int> = [] }

fn look_alike(layout: Layout, a: Char, b: Char) -> Bool {
  layout.groups.any(group => group.chars.has(a) and group.chars.has(b))
}

fn meanings(layout: Layout, typed: Char, legal: [Char]) -> List<Char> {
  if legal.has(typed) { return [typed] }
  near = legal.filter(c => c == other_case(typed) or look_alike(layout, typed, c))
  if near.is_empty() { legal.filter(c => look_alike(layout, other_case(typed), c)) } else { near }
}

fn rank(layout: Layout, typed: Char, meant: Char) -> Int {
  if meant == typed { return 1 }
  if meant == other_case(typed) or look_alike(layout, typed, meant) { 2 } else { 3 }
}

fn is_content(layout: Layout, c: Char) -> Bool {
  layout.fields.any(field => not meanings(layout, c, field.alphabet.char_list()).is_empty())
}

fn is_in(separator: Str, c: Char) -> Bool {
  separator.chars.has(c) or separator.chars.has(other_case(c))
}

// `own` is the separator whose place this is, which is empty after the last field.
fn is_separator(layout: Layout, c: Char, own: Str) -> Bool {
  if separator_letters.chars.has(c) { return is_in(own, c) }
  (" \t\u{a0}-–/._".chars.has(c) or layout.fields.any(field => is_in(field.separator, c)))
    and not is_content(layout, c)
}

fn past_separators(layout: Layout, text: [Char], at: Int, own: Str = "") -> Int {
  at + (text[at..].find_where(c => not is_separator(layout, c, own)) else text.size - at)
}

fn legal_at(field: Field, width: Int, offset: Int) -> List<Char> {
  :lookup(entries) = field.kind else return field.alphabet.char_list()
  peers = entries.map(entry => entry.0.char_list()).filter(word => word.size == width)
  Set.of(peers.map(word => word[offset])).keys()
}

// The ways to carry on, if the next field runs from start up to end.
fn extended(layout: Layout, text: [Char], before: Attempt, start: Int, end: Int) -> List<Attempt> {
  field = layout.fields[before.parts.size]
  var words: List<Text> = [""]
  for at in start..end {
    legal = legal_at(field, end - start, at - start)
    words = words.flat_map(word => meanings(layout, text[at], legal).map(c => "{word}{c}"))
  }

  if field.kind is :lookup(entries) { words.retain(word => entries.any(entry => entry.0 == word)) }

  is_in_full = end - start > field.max_width
  if is_in_full {
    words.retain(word => word.starts_with("19") or word.starts_with("20"))
  }

  words.map(word => {
    var corrections = List<Correction>(), after = before
    for offset, meant in word.char_list() {
      position = start + offset
      after.ranks.push(rank(layout, text[position], meant))
      if meant == text[position] { continue }
      corrections.push(Correction { position, typed: text[position], meant })
    }

    spelling = samples.standard_word(field, word)
    full_year = if is_in_full { word.to_int() } else { none }
    part = Part {
      segment: field.name,
      spelling,
      fact: fact_of(field, word),
      corrections,
      full_year,
    }

    Attempt { ..after, ends: before.ends + [end], parts: before.parts + [part] }
  })
}

fn beats(rival: Attempt, own: Attempt) -> Bool {
  (every i in 0..own.ranks.size { rival.ranks[i] <= own.ranks[i] })
    and any i in 0..own.ranks.size { rival.ranks[i] < own.ranks[i] }
}

fn valid_readings(layout: Layout, text: [Char]) -> List<Reading> {
  var attempts: List<Attempt> = [Attempt {}]
  for field in layout.fields {
    attempts = attempts.flat_map(before => {
      start = past_separators(layout, text, before.ends.last() else 0, field.separator)
      var longer = List<Attempt>()
      for end in start + field.min_width..=min(start + field.max_width, text.size) {
        longer.append(extended(layout, text, before, start, end))
      }

      if samples.is_short_year(field) and start + 4 <= text.size {
        longer.append(extended(layout, text, before, start, start + 4))
      }

      longer
    })
  }

  attempts.retain(attempt => past_separators(layout, text, attempt.ends.last() else 0) == text.size)
  var rivals = List<Attempt>()
  for attempt in attempts { rivals.push_unique(Attempt { ..attempt, parts: [] }) }

  // A split is judged by its best readings, and then all of its readings count.
  unbeaten = rivals.filter(own => not rivals.any(rival => beats(rival, own)))
  attempts.filter(own => unbeaten.any(best => best.ends == own.ends)).map(own => {
    spelling = samples.standard_code(layout, own.parts.map(part => part.spelling))
    Reading { spelling, parts: own.parts }
  })
}

fn agree(fact: Fact, value: Value) -> Bool {
  :year(known) = value else return "{fact}" == "{value}"
  said = "{fact}"
  known >= 0
    and if said.size == 4 { known.zero_pad(4) == said } else { known.zero_pad(4).ends_with(said) }
}

fn mismatch_of(reading: Reading, record: Record) -> Mismatch {
  var conflicts = List<Conflict>()
  for part in reading.parts {
    in_code: Fact = if part.full_year is some(year) {
      :year(CodedYear { ending: year, digits: 4 })
    } else {
      part.fact
    }

    if record.get(part.segment) is some(in_record) and not agree(in_code, in_record) {
      conflicts.push(Conflict { segment: part.segment, in_code, in_record })
    }
  }

  Mismatch { reading, conflicts }
}

// Readings that spell every segment the same are one.
fn count_distinct(found: [Mismatch]) -> Int {
  Set.of(found.map(each => each.reading.parts.map(part => part.spelling))).size
}

fn passes(layout: Layout, reading: Reading) -> Bool {
  code = reading.parts.map(part => part.spelling)
  check = samples.right_check(layout, code) else return true
  code.last() == check
}

fn is_short(reading: Reading) -> Bool { reading.parts.all(part => part.full_year is none) }

// Whether the text has just these spellings, with some separator wherever the layout has one.
fn is_as_printed(layout: Layout, text: [Char], reading: Reading) -> Bool {
  var end = 0
  for i, part in reading.parts {
    start = past_separators(layout, text, end, layout.fields[i].separator)
    if i > 0 and layout.fields[i].separator != "" and start == end { return false }
    if not Text.from_chars(text[start..]).starts_with(part.spelling) { return false }
    end = start + part.spelling.char_count()
  }

  past_separators(layout, text, end) == text.size
}

fn is_refused(layout: Layout) -> Bool {
  if not layout.fields.any(field => field.separator.chars.any(c => is_content(layout, c))) {
    return false
  }

  expect samples.format_of(layout) fails FormatError { flaw: :unclear_separator, .. }
  true
}

// Expects the package's verdict to be the model's, and returns what kind it was.
fn compare(layout: Layout, trial: Trial, limit: ListLimit) -> Text {
  Trial { text, record } = trial
  var readings = valid_readings(layout, text.char_list())
  if readings.any(each => is_as_printed(layout, text.char_list(), each)) {
    readings.retain(is_short)
  }

  all = readings.map(reading => mismatch_of(reading, record))
  passing = all.filter(each => passes(layout, each.reading))
  valid = if passing.is_empty() { all } else { passing }
  fewest = valid.map(each => each.conflicts.size).min()
  closest = valid.filter(each => each.conflicts.size == fewest)
  count = count_distinct(closest)
  blamed = closest.flat_map(each => each.conflicts.map(conflict => conflict.segment))

  var listed = List<Mismatch>(), has_more = false
  outcome: Text = match samples.format_of(layout).check(text, record, limit) {
    :accepted(reading) => {
      expect count == 1
      listed = [Mismatch { reading, conflicts: [] }]
      "accepted"
    }
    :ambiguous(found) => {
      expect count >= 2
      listed = found.readings.map(reading => Mismatch { reading, conflicts: [] })
      has_more = found.has_more
      "ambiguous"
    }
    :disagrees(found) => {
      expect not blamed.is_empty() and found.segments.sorted() == Set.of(blamed).keys().sorted()
      listed = found.closest
      has_more = found.has_more
      "disagrees"
    }
    :mistyped(found) => {
      expect passing.is_empty() and not all.is_empty()
      expect found.segments.sorted() == Set.of(blamed).keys().sorted()
      return if blamed.is_empty() { "mistyped" } else { "mistyped, and disagrees" }
    }
    :unreadable(_) => "unreadable"
  }

  expect listed.all(each => closest.has(each) and passing.has(each))
  expect count_distinct(listed) == listed.size and listed.size == min(count, limit)
  expect has_more == (count > limit)
  if has_more { "{outcome}, cut short" } else { outcome }
}

fn compare_sloppy(edit rng: Rng) -> Text {
  layout = samples.random_layout(edit rng)
  if is_refused(layout) { return "refused" }
  compare(layout, trials.sloppy(edit rng, layout), 2 + rng.below(3))
}

test "every verdict is the model's, down to its facts, corrections and conflicts" {
  set_time_limit(120s)
  var rng = random.new(1), seen = Map<Text, Int>()
  for _ in 0..5_000 { seen.increment(compare_sloppy(edit rng)) }

  // The random cases have to reach every outcome, or they show little.
  expect seen.size == 7 and seen.values().all(count => count >= 100)
}

test "a verdict is the model's, from any seed" (seed: u32) {
  var rng = random.new(seed)
  _ = compare_sloppy(edit rng)
}

test "a verdict is the model's, where the listed spellings decide what needs a lookalike" {
  var rng = random.new(1)
  for _ in 0..2_000 {
    layout = samples.layout_of_lists(edit rng)
    _ = compare(layout, trials.jumbled(edit rng, layout, "lllIL1i"), 20)
  }
}

// Each of these characters may have any rank, so that changes of case and both kinds of lookalike
// keep meeting, at one character and at different ones.
test "a verdict is the model's, where splits differ in both cases and lookalikes" {
  set_time_limit(120s)
  chars = "LlSsBb158"
  var rng = random.new(1), seen = Map<Text, Int>()
  for _ in 0..3_000 {
    layout = samples.layout_of_chars(edit rng, chars)
    seen.increment(compare(layout, trials.jumbled(edit rng, layout, chars), 20))
  }

  expect ["accepted", "ambiguous", "disagrees"].all(outcome => (seen.get(outcome) else 0) >= 100)
}

fn compare_checked(edit rng: Rng) -> Text {
  layout = samples.checked_layout(edit rng)
  if is_refused(layout) { return "refused" }
  compare(layout, trials.with_check(edit rng, layout), 2 + rng.below(2))
}

test "a verdict is the model's, in formats with a check" {
  set_time_limit(480s)
  var rng = random.new(1), seen = Map<Text, Int>()
  for _ in 0..3_000 { seen.increment(compare_checked(edit rng)) }

  expect seen.size == 9 and seen.values().all(count => count >= 50)
}

test "a verdict on a code with a check is the model's, from any seed" (seed: u32) {
  set_time_limit(120s)
  var rng = random.new(seed)
  _ = compare_checked(edit rng)
}

fn compare_with_years(edit rng: Rng) -> Text {
  layout = samples.layout_with_years(edit rng)
  compare(layout, trials.with_years(edit rng, layout), 2 + rng.below(2))
}

test "a verdict is the model's, where years may be in full" {
  set_time_limit(120s)
  var rng = random.new(1), seen = Map<Text, Int>()
  for _ in 0..5_000 { seen.increment(compare_with_years(edit rng)) }

  expect seen.size == 8 and seen.values().all(count => count >= 50)
}

fn compare_with_letters(edit rng: Rng) -> Text {
  layout = samples.layout_with_letters(edit rng)
  if is_refused(layout) { return "refused" }
  compare(layout, trials.with_letters(edit rng, layout), 20)
}

test "a verdict is the model's, where separators have letters and digits" {
  set_time_limit(120s)
  var rng = random.new(1), seen = Map<Text, Int>()
  for _ in 0..4_000 { seen.increment(compare_with_letters(edit rng)) }

  outcomes = ["accepted", "ambiguous", "disagrees", "unreadable"]
  expect outcomes.all(outcome => (seen.get(outcome) else 0) >= 100)
}
