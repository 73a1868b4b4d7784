// Compares the package with a slow model that works the other way around. It lists every code that
// a small format allows, and asks of each whether it could have been typed as the text.

import random { Rng }
import refcode { Format, Reading, Record, Segment, Value }

const groups: [Str] = ["0O", "1Il", "7I"]

// A segment, along with all of its words.
data Field { segment: Segment, words: List<Word> }
data Word { text: Text, standard: Text, value: Value }

// A word for each field.
type Code = List<Word>

fn strings_of(alphabet: Str, width: Int) -> List<Text> {
  var strings: List<Text> = [""]
  for _ in 0..width {
    strings = strings.flat_map(start => alphabet.char_list().map(c => "{start}{c}"))
  }

  strings
}

fn random_field(edit rng: Rng, name: Str) -> Field {
  match rng.below(5) {
    0 | 1 => {
      alphabet = ["OI", "O01", "LI"][rng.below(3)]
      texts = strings_of(alphabet, 1) + strings_of(alphabet, 2)
      words = texts.map(text => Word { text, standard: text, value: :text(text) })
      Field { segment: Segment.text(name, alphabet, 1, 2), words }
    }
    2 => {
      binary = [("0", 0), ("1", 1), ("00", 0), ("01", 1), ("10", 2), ("11", 3)]
      pad_to = 1 + rng.below(2)
      words =
        binary.map(((text, n)) => Word { text, standard: n.to_radix(2, pad_to), value: :number(n) })
      Field { segment: Segment.number(name, 1, 2, pad_to, "01"), words }
    }
    3 => {
      words = List.filled_by(10, n => Word { text: "{n}", standard: "{n}", value: :year(1990 + n) })
      Field { segment: Segment.year(name, 1), words }
    }
    else => {
      entries = [("O", "north"), ("OI", "south"), ("01", "east"), ("L1O", "north")]
      words = entries.map(((text, meaning)) => Word { text, standard: text, value: :text(meaning) })
      Field { segment: Segment.lookup(name, entries), words }
    }
  }
}

fn all_codes(fields: [Field]) -> List<Code> {
  var codes: List<Code> = [[]]
  for field in fields {
    codes = codes.flat_map(code => field.words.map(word => code + [word]))
  }

  codes
}

fn look_alike(a: u8, b: u8) -> Bool {
  groups.any(group => group.bytes.has(a) and group.bytes.has(b))
}

fn other_case(c: u8) -> u8 {
  if c.is_letter() { c ^ 0x20 } else { c }
}

fn could_mean(typed: u8, meant: u8, legal: [u8]) -> Bool {
  if legal.has(typed) { return meant == typed }
  near = legal.filter(c => c == other_case(typed) or look_alike(typed, c))
  if near.is_empty() { look_alike(other_case(typed), meant) } else { near.has(meant) }
}

fn rank(typed: u8, meant: u8) -> Int {
  if meant == typed { return 1 }
  if meant == other_case(typed) or look_alike(typed, meant) { 2 } else { 3 }
}

// The rank of each of the text's characters, if it could be this code at all.
fn ranks(text: Str, code: Code, fields: [Field]) -> List<Int>? {
  var at = 0, found = List<Int>()
  for i, word in code {
    at = text.skip(at, "-")
    peers = fields[i].words.filter(peer => peer.text.size == word.text.size)
    for offset, meant in word.text.bytes {
      typed = try text.get(at)
      legal = peers.map(peer => peer.text[offset])
      if not could_mean(typed, meant, legal) { return none }
      found.push(rank(typed, meant))
      at += 1
    }
  }

  if text.skip(at, "-") == text.size { found } else { none }
}

fn beats(rival: [Int], own: [Int]) -> Bool {
  rival != own and every i in 0..own.size { rival[i] <= own[i] }
}

fn widths(code: Code) -> List<Int> { code.map(word => word.text.size) }

fn valid_codes(text: Str, fields: [Field]) -> List<Code> {
  matches = all_codes(fields).filter_map(code => some((code, try ranks(text, code, fields))))
  valid_splits = matches
    .filter(((_, own)) => not matches.any(((_, other)) => beats(other, own)))
    .map(((code, _)) => widths(code))

  matches.map(((code, _)) => code).filter(code => valid_splits.has(widths(code)))
}

fn wrong_segments(code: Code, record: Record) -> List<Text> {
  var wrong = List<Text>()
  for i, word in code {
    known = record.get("{i}") else continue
    is_same_year = known is :year(a) and word.value is :year(b) and (a - b) % 10 == 0
    if known != word.value and not is_same_year { wrong.push("{i}") }
  }

  wrong
}

fn standard(code: Code, separator: Str) -> Text { code.map(word => word.standard).join(separator) }

fn spellings(codes: [Code]) -> Set<Text> { Set.of(codes.map(code => standard(code, "-"))) }

fn random_fields(edit rng: Rng) -> List<Field> {
  List.filled_by(1 + rng.below(3), i => random_field(edit rng, "{i}"))
}

fn random_code(edit rng: Rng, fields: [Field]) -> Code {
  fields.map(field => field.words[rng.below(field.words.size)])
}

fn mistyped(edit rng: Rng, code: Code) -> Text {
  strays = ["0", "O", "o", "1", "I", "i", "l", "L", "7", "", "-", "1O"]
  var text = ""
  for word in code {
    for c in word.text.chars {
      if rng.below(4) == 0 { text.add(strays[rng.below(strays.size)]) } else { text.push_char(c) }
    }

    if rng.below(4) == 0 { text.add("-") }
  }

  // An l may stand for any of these, which gives one text many readings.
  if rng.below(3) == 0 { text.replace("1", "l").replace("I", "l").replace("L", "l") } else { text }
}

// It has some of the code's own values, some of another's, and years from any decade.
fn random_record(edit rng: Rng, code: Code, fields: [Field]) -> Record {
  other = random_code(edit rng, fields)
  var record: Record = Map()
  for i in 0..code.size {
    if rng.below(2) == 0 { continue }
    value = if rng.below(4) == 0 { other[i].value } else { code[i].value }
    record["{i}"] = if value is :year(year) { :year(year + 10 * rng.below(20)) } else { value }
  }

  record
}

fn is_listing_of(expected: Set<Text>, listed: [Reading], has_more: Bool, limit: Int) -> Bool {
  distinct = Set.of(listed.map(reading => reading.spelling))
  expected.has_all(distinct)
    and distinct.size == listed.size
    and listed.size == min(expected.size, limit)
    and has_more == (expected.size > limit)
}

test "every verdict is that of the model that lists all codes" {
  var rng = random.new(1), seen = Map<Text, Int>()
  for _ in 0..10_000 {
    fields = random_fields(edit rng)
    code = random_code(edit rng, fields)
    text = mistyped(edit rng, code)
    record = random_record(edit rng, code, fields)
    limit = 2 + rng.below(3)

    valid = valid_codes(text, fields)
    fewest = valid.map(each => wrong_segments(each, record).size).min()
    closest = valid.filter(each => wrong_segments(each, record).size == fewest)
    expected = spellings(closest)

    match Format(fields.map(field => field.segment), groups, "-").check(text, record, limit) {
      :accepted(reading) => {
        seen.increment("accepted")
        expect fewest == 0 and expected.keys() == [reading.spelling]
      }
      :ambiguous(found) => {
        seen.increment(if found.has_more { "cut short" } else { "ambiguous" })
        expect fewest == 0 and expected.size >= 2
        expect is_listing_of(expected, found.readings, found.has_more, limit)
      }
      :disagrees(found) => {
        seen.increment("disagrees")
        expect fewest is some(count) and count > 0
        expect is_listing_of(
          expected,
          found.closest.map(each => each.reading),
          found.has_more,
          limit,
        )
        expect Set.of(found.segments)
          == Set.of(closest.flat_map(each => wrong_segments(each, record)))
      }
      :mistyped(_) => panic("the format has no check")
      :unreadable(_) => {
        seen.increment("unreadable")
        expect valid.is_empty()
      }
    }
  }

  // The random cases have to reach every outcome, or they show little.
  expect seen.size == 5 and seen.values().all(count => count >= 20)
}

test "a standard spelling reads back uncorrected, with the same facts" (seed: u32) {
  var rng = random.new(seed)
  fields = random_fields(edit rng)
  code = random_code(edit rng, fields)
  record: Record = Map.of_pairs(List.filled_by(code.size, i => ("{i}", code[i].value)))
  for separator in ["-", ""] {
    text = standard(code, separator)
    verdict = Format(fields.map(field => field.segment), groups, separator).check(text, record)
    readings: List<Reading> = match verdict {
      :accepted(reading) => [reading]
      :ambiguous(found) if separator == "" => found.readings
      else => []
    }

    expect readings.any(reading => reading.spelling == text and reading.corrections().is_empty())
  }
}
