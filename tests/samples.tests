// Random formats of every kind, with codes, typing slips and records to go with them. Each format
// comes with a plain description of itself, so that a model needn't ask the package about it.

import random { Rng }
import refcode {
  CodedYear, Fact, Format, FormatError, Record, Scheme, Segment, Value, digits, letters,
}

// A number has the width that it's padded to, and a lookup has its spellings and their meanings.
pub type Kind = text | number(Int) | year | lookup(List<(Text, Text)>)

pub data Field {
  name: Text,
  kind: Kind,
  alphabet: Text,
  min_width: Int,
  max_width: Int,
  separator: Text = "",
  check: Check? = none,
}

pub data Check { scheme: Scheme, covers: List<Text> }

pub data Layout { fields: List<Field>, groups: List<Text> }

// A word for each field.
pub type Code = List<Text>

const text_alphabets: [Str] = ["OI", "O01Q", "LIBS", "libs", "oO0lI", "Bb8", "ÅØO", "åø.", "S5/"]
const number_alphabets: [Str] = ["01", "0123456789", "0123456789ABCDEF", "0123456789abcdef", "OIB"]

const spellings: [Str] = [
  "O", "o", "B", "OI", "01", "Ob", "ÅS", "L1O", "LIO", "S-1", "LOBS", "l0B5I",
]

const lookalikes: [Str] = ["0O", "OQ", "0Ø", "1Il", "17I", "8B", "6b", "5S", "BE", "EF", "1/"]
const separators: [Str] = ["", "", "-", "-", "/", "::", "#", " . "]

// The ways that people separate segments, and then some characters that only look as if they could.
const gaps: [Str] = [
  " ",
  "-",
  "/",
  ".",
  "_",
  "–",
  "\t",
  "\u{a0}",
  " - ",
  ":",
  "#",
  "?",
  "*",
  "+",
  ",",
]

// The letters and the digit that a separator may have. No alphabet has them.
pub const separator_letters = "ЖжЩщ٣"

// Each character is beside its other case.
const cases = "AaBbCcDdEeFfIiLlOoQqSsÅåØøЖжЩщ"

pub fn other_case(c: Char) -> Char {
  pairs = cases.char_list()
  pairs[(pairs.find(c) else return c) ^ 1]
}

fn pick(edit rng: Rng, texts: [Str]) -> Text { texts[rng.below(texts.size)] }

fn pick_char(edit rng: Rng, text: Str) -> Char { text.char_list()[rng.below(text.char_count())] }

pub fn random_word(edit rng: Rng, alphabet: Str, width: Size) -> Text {
  Text.from_chars(List.filled_by(width, _ => pick_char(edit rng, alphabet)))
}

// A few of these characters, with none twice.
pub fn random_alphabet(edit rng: Rng, chars: Str) -> Text {
  Text.from_chars(Set.of(random_word(edit rng, chars, 6).char_list()).keys())
}

// A lookup of a few short spellings, each of which means itself.
pub fn random_list(edit rng: Rng, alphabet: Str) -> Kind {
  words = Set.of(List.filled_by(8, _ => random_word(edit rng, alphabet, 1 + rng.below(3))))
  :lookup(words.keys().map(word => (word, word)))
}

// Fields that share an alphabet, in either case, can be split in the most ways.
fn random_field(edit rng: Rng, name: Str, shared_alphabet: Str) -> Field {
  min_width = 1 + rng.below(2) * rng.below(5)
  max_width = min_width + rng.below(4)
  match rng.below(7) {
    0 | 1 => {
      flipped = Text.from_chars(shared_alphabet.char_list().map(other_case))
      Field {
        name,
        kind: :text,
        alphabet: pick(edit rng, [shared_alphabet, flipped]),
        min_width,
        max_width,
      }
    }
    2 => Field { name, kind: :text, alphabet: pick(edit rng, text_alphabets), min_width, max_width }
    3 | 4 => {
      pad_to = min_width + rng.below(max_width - min_width + 1)
      Field {
        name,
        kind: :number(pad_to),
        alphabet: pick(edit rng, number_alphabets),
        min_width,
        max_width,
      }
    }
    5 => {
      width = 1 + rng.below(4)
      Field { name, kind: :year, alphabet: "0123456789", min_width: width, max_width: width }
    }
    else => {
      words = Set.of(List.filled_by(1 + rng.below(6), _ => pick(edit rng, spellings))).keys()
      entries = words.map(word => (word, pick(edit rng, ["north", "North", "south"])))
      Field { name, kind: :lookup(entries), alphabet: words.join(""), min_width: 1, max_width: 5 }
    }
  }
}

pub fn random_layout(edit rng: Rng) -> Layout {
  usual = pick(edit rng, separators)
  shared_alphabet = pick(edit rng, text_alphabets)
  fields = List.filled_by(1 + rng.below(4), i => {
    separator: Text = if rng.below(6) == 0 {
      pick(edit rng, separators)
    } else if i == 0 {
      ""
    } else {
      usual
    }

    Field { ..random_field(edit rng, "{i}", shared_alphabet), separator }
  })

  // An X is a smudge, which may stand for several characters of most alphabets.
  var groups: List<Text> = "019FfOIBlsåøÅ".char_list().map(c => "X{c}")
  for group in lookalikes {
    if rng.below(3) > 0 { groups.push(group) }
  }

  Layout { fields, groups }
}

// A layout that ends in a check. Its covered fields are narrow, and share characters, so that there
// are often several splits. A ? is a smudge, which may stand for many characters.
pub fn checked_layout(edit rng: Rng) -> Layout {
  scheme = Scheme.all[rng.below(3)]
  alphabets: List<Str> = if scheme == :luhn {
    ["01", "905", digits]
  } else {
    ["01", "OQ1", "0A1B9"]
  }

  var layout = random_layout(edit rng), covers = List<Text>()
  layout.groups.push("?01589OQAB")

  always_covered = rng.below(layout.fields.size)
  for i, edit field in layout.fields {
    if i != always_covered and rng.below(4) == 0 { continue }

    covers.insert(0, field.name)
    if field.kind is not :year {
      field = narrow_field(edit rng, field, pick(edit rng, alphabets))
    }
  }

  width = if scheme == :mod_97 { 2 } else { 1 }
  layout.fields.push(Field {
    name: "check",
    kind: :text,
    alphabet: if scheme == :mod_37 { digits + letters + "*" } else { digits },
    min_width: width,
    max_width: width,
    separator: pick(edit rng, ["", "-"]),
    check: Check { scheme, covers },
  })

  layout
}

fn narrow_field(edit rng: Rng, field: Field, alphabet: Str) -> Field {
  kind: Kind = match field.kind {
    :number(_) => :number(1 + rng.below(3))
    :lookup(_) => {
      words = Set.of(List.filled_by(6, _ => random_word(edit rng, alphabet, 1 + rng.below(3))))
      :lookup(words.keys().map(word => (word, pick(edit rng, ["north", "south"]))))
    }
    :text | :year => field.kind
  }

  Field { ..field, kind, alphabet, min_width: 1, max_width: 3 }
}

// Most of its fields are short years, beside digits that a century could be taken for.
pub fn layout_with_years(edit rng: Rng) -> Layout {
  var fields = List.filled_by(2 + rng.below(2), i => {
    year = Field { name: "{i}", kind: :year, alphabet: digits, min_width: 2, max_width: 2 }
    match rng.below(5) {
      0 => Field { ..year, kind: :number(1 + rng.below(3)), min_width: 1, max_width: 3 }
      1 => Field { ..year, kind: :text, alphabet: "2OI", min_width: 1, max_width: 3 }
      else => year
    }
  })

  if rng.below(2) == 0 {
    covers = fields.filter(field => field.name == "0" or rng.below(3) > 0).map(field => field.name)
    check = Check { scheme: :mod_37, covers }
    alphabet = digits + letters + "*"
    fields.push(Field { name: "check", kind: :text, alphabet, min_width: 1, max_width: 1, check })
  }

  for edit field in fields {
    if rng.below(4) == 0 { field.separator = "-" }
  }

  Layout { fields, groups: ["0O", "1I", "?12", "?09", "!1290"] }
}

// A layout of any other kind, whose separators have letters and digits.
pub fn layout_with_letters(edit rng: Rng) -> Layout {
  var layout = match rng.below(3) {
    0 => random_layout(edit rng)
    1 => checked_layout(edit rng)
    else => layout_with_years(edit rng)
  }

  for edit field in layout.fields {
    field.separator = ["", "", "Ж", "щ", "ЖЩ-", "٣#"][rng.below(6)]
  }

  layout
}

// An l is the wrong case of an L, and a lookalike of an I or a 1. So what it may be in a split
// depends on which spellings are listed, and random layouts seldom have the ones that matter.
pub fn layout_of_lists(edit rng: Rng) -> Layout {
  fields = List.filled_by(2 + rng.below(2), i => {
    kind = random_list(edit rng, "IL1")
    Field { name: "{i}", kind, alphabet: "IL1", min_width: 1, max_width: 3 }
  })

  Layout { fields, groups: ["1Il"] }
}

// Its alphabets and its lookalikes are all drawn from these characters.
pub fn layout_of_chars(edit rng: Rng, chars: Str) -> Layout {
  fields = List.filled_by(2 + rng.below(2), i => {
    alphabet = random_alphabet(edit rng, chars)
    Field { name: "{i}", kind: :text, alphabet, min_width: 1, max_width: 3 }
  })

  Layout { fields, groups: List.filled_by(4, _ => random_word(edit rng, chars, 2)) }
}

// The check that a code should end in, as the owner words it. It's none if the layout has no check.
pub fn right_check(layout: Layout, code: Code) -> Text? {
  check = try layout.fields.last()?.check
  symbols = (digits + letters + "*").char_list()
  var values = List<Int>()
  for i, field in layout.fields {
    if not check.covers.has(field.name) { continue }
    for c in standard_word(field, code[i]).chars {
      values.push(symbols.find(c) else panic("it's a digit or a capital"))
    }
  }

  var total = 0
  match check.scheme {
    :luhn => {
      for i, value in values.reversed() {
        product = if i % 2 == 0 { 2 * value } else { value }
        total += product / 10 + product % 10
      }

      "{total * 9 % 10}"
    }
    :mod_97 => {
      number = values.map(value => "{value}").join("") + "00"
      for digit in number.bytes { total = (total * 10 + Int(digit - '0')) % 97 }

      (98 - total).zero_pad(2)
    }
    :mod_37 => {
      for value in values { total = (total + value) * 2 }

      "{symbols[(1 - total).floor_mod(37)]}"
    }
  }
}

fn segment_of(field: Field) -> Segment {
  if field.check is some(check) {
    return Segment.check(field.name, check.scheme, check.covers.map(name => name[..]))
  }

  match field.kind {
    :text => Segment.text(field.name, field.alphabet, field.min_width, field.max_width)
    :number(pad_to) =>
      Segment.number(field.name, field.min_width, field.max_width, pad_to, field.alphabet)
    :year => Segment.year(field.name, field.min_width)
    :lookup(entries) => Segment.lookup(field.name, entries.map(entry => (entry.0[..], entry.1[..])))
  }
}

pub fn format_of(layout: Layout) -> Format {
  segments = layout.fields.map(field => segment_of(field).preceded_by(field.separator))
  Format(segments, layout.groups.map(group => group[..]))
}

// Some random layouts have a separator that could be part of a segment.
pub fn usable_layout(edit rng: Rng) -> (Layout, Format) {
  loop {
    layout = random_layout(edit rng)
    format = format_of(layout) catch FormatError { flaw: :unclear_separator, .. } { continue }

    return (layout, format)
  }
}

pub fn random_code(edit rng: Rng, layout: Layout) -> Code {
  layout.fields.map(field => {
    if field.kind is :lookup(entries) { return entries[rng.below(entries.size)].0 }
    width = field.min_width + rng.below(field.max_width - field.min_width + 1)
    random_word(edit rng, field.alphabet, width)
  })
}

fn number_in(field: Field, word: Str) -> Int {
  alphabet = field.alphabet.char_list()
  var number = 0
  for c in word.chars {
    number = number * alphabet.size + (alphabet.find(c) else panic("it's legal"))
  }

  number
}

pub fn fact_of(field: Field, word: Str) -> Fact {
  match field.kind {
    :text => :text(word)
    :number(_) => :number(number_in(field, word))
    :year => :year(CodedYear {
      ending: number_in(field, standard_word(field, word)),
      digits: field.max_width,
    })
    :lookup(entries) => :text(entries.filter(entry => entry.0 == word)[0].1)
  }
}

pub fn is_short_year(field: Field) -> Bool { field.kind is :year and field.max_width == 2 }

pub fn standard_word(field: Field, word: Str) -> Text {
  if is_short_year(field) { return word.last_bytes(2) }
  :number(pad_to) = field.kind else return word
  zero = field.alphabet.char_list()[0]
  var rest = word
  while rest.strip_prefix("{zero}") is some(shorter) { rest = shorter }

  "{zero}".repeat(max(pad_to - rest.char_count(), 0)) + rest
}

pub fn standard_code(layout: Layout, code: Code) -> Text {
  var text = ""
  for i, field in layout.fields { text.add(field.separator + standard_word(field, code[i])) }

  text
}

// A value that a word agrees with. A shortened year gets any digits in front of it.
pub fn random_value(edit rng: Rng, field: Field, word: Str) -> Value {
  match fact_of(field, word) {
    :text(text) => :text(text)
    :number(number) => :number(number)
    :year(year) if year.digits == 4 => :year(year.ending)
    :year(year) => :year(year.ending + 10.pow(year.digits) * rng.below(300))
  }
}

pub fn full_record(edit rng: Rng, layout: Layout, code: Code) -> Record {
  Map.of_pairs(List.filled_by(code.size, i => {
    (layout.fields[i].name, random_value(edit rng, layout.fields[i], code[i]))
  }))
}

// It has some of the code's own values, some of another's, and years that are only just wrong.
pub fn random_record(edit rng: Rng, layout: Layout, code: Code) -> Record {
  other = random_code(edit rng, layout)
  var record: Record = Map()
  for i, field in layout.fields {
    if rng.below(2) == 0 { continue }
    value = random_value(edit rng, field, if rng.below(5) == 0 { other[i] } else { code[i] })
    record[field.name] = match value {
      :year(year) if rng.below(4) == 0 =>
        :year(year + (2 * rng.below(2) - 1) * 10.pow(rng.below(7)))
      else => value
    }
  }

  record
}

fn slip(edit rng: Rng, layout: Layout, c: Char) -> Text {
  similar = "{c}" + layout.groups.filter(group => group.chars.has(c)).join("")
  match rng.below(24) {
    0 => ""
    1 => "{c}{pick(edit rng, gaps)}"
    2..=7 => "{other_case(c)}"
    8..=12 => "{other_case(pick_char(edit rng, similar))}"
    else => "{pick_char(edit rng, similar)}"
  }
}

pub fn mistyped(edit rng: Rng, layout: Layout, code: Code) -> Text {
  var text = ""
  for word in code {
    if rng.below(5) == 0 { text.add(pick(edit rng, gaps)) }

    one_in = [1, 4, 20, 20][rng.below(4)]
    is_smudged = rng.below(5) == 0
    for c in word.chars {
      // More smudges than this would give the model too many readings to list.
      if is_smudged and text.count("X") < 4 {
        text.add("X")
      } else if rng.below(one_in) == 0 {
        text.add(slip(edit rng, layout, c))
      } else {
        text.push_char(c)
      }
    }
  }

  if rng.below(10) == 0 { text + pick(edit rng, gaps) } else { text }
}
