// The segments that a code is made of: what's legal in each, what it means and how it's spelled.
//
// A word is what one segment of a code holds once its lookalikes have been corrected.

import ./facts { CodedYear, Fact, YearDigits }
import ./numerals

pub const digits = "0123456789"
pub const letters = "ABCDEFGHIJKLMNOPQRSTUVWXYZ"

pub type Word = List<Char>

pub data Choice { word: Word, meaning: Text }
pub data Padding { width: Int }
pub type Kind = text | number(Padding) | year(YearDigits) | choice(List<Choice>)

pub type Segment {
  pub readonly name: Text,
  internal readonly kind: Kind,
  internal readonly alphabet: List<Char>,
  internal readonly min_width: Int,
  internal readonly max_width: Int,
  internal readonly separator: Text? = none,
}

pub table Flaw       | description: Str {
  bad_width          | "needs a width of at least 1, and no minimum above its maximum"
  bad_padding        | "is padded to a width that it doesn't allow"
  bad_year_digits    | "needs from 1 to 4 digits"
  small_alphabet     | "has too few characters in its alphabet"
  repeated_character | "has a character twice in its alphabet"
  number_too_wide    | "has numbers that don't fit in an Int, so make it a text segment"
  no_spellings       | "has no spellings to choose from"
  repeated_spelling  | "lists a spelling twice"
  repeated_name      | "has the same name as another"
  unclear_separator  | "comes after a separator that could be read as part of a segment"
  no_segments        | "has no segments"
}

// A mistake in the description of a code. It names the segment at fault, if there is one.
pub data FormatError { segment: Text?, flaw: Flaw }

pub FormatError is Shown {
  fn text(self) -> Text {
    name = @segment else return "the format {@flaw.description}"
    "the segment \"{name}\" {@flaw.description}"
  }
}

// Any run of the alphabet's characters, from width to max_width of them. It means what it spells.
pub fn Segment.text(name: Str, alphabet: Str, width: Int, max_width: Int? = none) -> Segment
    fails FormatError {
  checked(name, :text, alphabet.char_list(), width, max_width else width)
}

// A number of width to max_width digits. Its standard spelling has just enough zeros in front to
// reach pad_to, or else width. The alphabet lists the digits from zero up.
pub fn Segment.number(
  name: Str,
  width: Int,
  max_width: Int? = none,
  pad_to: Int? = none,
  alphabet: Str = digits,
) -> Segment fails FormatError {
  padding = Padding { width: pad_to else width }
  segment = checked(name, :number(padding), alphabet.char_list(), width, max_width else width)
  base = segment.alphabet.size
  if base < 2 { fail flawed(name, :small_alphabet) }
  if not numerals.all_fit(segment.max_width, base) { fail flawed(name, :number_too_wide) }
  if not (width <= padding.width <= segment.max_width) { fail flawed(name, :bad_padding) }
  segment
}

// The last digits of a year, or all four.
pub fn Segment.year(name: Str, width: Int = 2) -> Segment fails FormatError {
  year_digits = YearDigits.of(width) else fail flawed(name, :bad_year_digits)
  checked(name, :year(year_digits), digits.char_list(), width, width)
}

// One of some spellings, each with what a record calls it, as in ("LON", "London").
pub fn Segment.lookup(name: Str, entries: [(Str, Str)]) -> Segment fails FormatError {
  choices = entries.map(((spelling, meaning)) => Choice { word: spelling.char_list(), meaning })
  words = choices.map(choice => choice.word)
  if Set.of(words).size < words.size { fail flawed(name, :repeated_spelling) }

  widths = words.map(word => word.size).sorted()
  if widths.is_empty() { fail flawed(name, :no_spellings) }

  alphabet = Set.of(words.flat_map(word => word)).keys()
  checked(name, :choice(choices), alphabet, widths[0], widths[widths.size - 1])
}

// One of some spellings, each of which means itself. With just one, this is a fixed prefix.
pub fn Segment.one_of(name: Str, spellings: [Str]) -> Segment fails FormatError {
  Segment.lookup(name, spellings.map(spelling => (spelling, spelling)))
}

// Sets what the standard spelling puts before this segment, in place of the format's separator.
pub fn Segment.preceded_by(self, separator: Str) -> Segment { Segment { ..self, separator } }

fn checked(
  name: Str,
  take kind: Kind,
  alphabet: [Char],
  min_width: Int,
  max_width: Int,
) -> Segment {
  if not (1 <= min_width <= max_width) { fail flawed(name, :bad_width) }
  if alphabet.is_empty() { fail flawed(name, :small_alphabet) }
  if Set.of(alphabet).size < alphabet.size { fail flawed(name, :repeated_character) }
  Segment { name, kind, alphabet, min_width, max_width }
}

pub fn flawed(segment: Str, flaw: Flaw) -> FormatError { FormatError { segment, flaw } }

// The characters that a word of this width may have at an index.
internal fn Segment.legal_at(self, width: Int, index: Size) -> List<Char> {
  claim every c: Char { result.has(c) == @legal_chars(width, index).has(c) }

  :choice(choices) = @kind else return @alphabet

  var legal = List<Char>()
  for choice in choices {
    if choice.word.size == width and index < width { legal.push_unique(choice.word[index]) }
  }

  legal
}

pub fn is_word_of(segment: Segment, word: [Char]) -> Bool {
  if segment.kind is :choice(choices) { return choices.any(choice => choice.word == word) }
  segment.min_width <= word.size <= segment.max_width and word.all(c => segment.alphabet.has(c))
}

pub fn decode(segment: Segment, word: [Char]) -> Fact {
  require is_word_of(segment, word)

  match segment.kind {
    :text => :text(Text.from_chars(word))
    :number(_) => :number(number_in(segment, word))
    :year(year_digits) => :year(CodedYear { ending: number_in(segment, word), digits: year_digits })
    :choice(choices) => {
      choice = choices.first_where(listed => listed.word == word) else panic("the word is listed")
      :text(choice.meaning)
    }
  }
}

pub fn standard_spelling(segment: Segment, word: [Char]) -> Text {
  require is_word_of(segment, word)

  :number(padding) = segment.kind else return Text.from_chars(word)
  Text.from_chars(numerals.digits_of(number_in(segment, word), segment.alphabet, padding.width))
}

fn number_in(segment: Segment, word: [Char]) -> Int {
  numerals.value_of(word, segment.alphabet) else panic("the word is a legal number")
}

// The rest of this file defines the terms that the claims use.

// A list of spellings allows whatever any spelling of that width has at the index.
internal spec fn Segment.legal_chars(self, width: Int, index: Int) -> [Char] {
  :choice(choices) = @kind else return @alphabet
  choices.filter_map(choice => if choice.word.size == width {
    choice.word.get(index)
  } else {
    none
  })
}
