// The segments that a code is made of: what's legal in each, what it means and how it's spelled.
//
// A word is what one segment of a code holds once its lookalikes have been corrected. A year of two
// digits also has words of four, which are that year in full.

part segments_proof

import ./checks { Check }
import ./facts { CodedYear, Fact, Value, YearDigits, ending_of }
import ./listings { Choice, Listing }
import ./lookalikes { is_case_of, match_in_some_case }
import ./numerals { number_of, numeral }
import ./schemes { Scheme }

pub const digits = "0123456789"
pub const letters = "ABCDEFGHIJKLMNOPQRSTUVWXYZ"
const decimal: List<Char> = digits.char_list()
const full_year_width = 4

pub type Word = List<Char>

pub data Padding { width: Int }
pub type Kind = text | number(Padding) | year(YearDigits) | choice(Listing)

pub type Segment {
  pub readonly name: Text,
  internal readonly kind: Kind,
  internal readonly alphabet: List<Char>,
  internal readonly min_width: Int,
  internal readonly max_width: Int,
  internal readonly separator: Text = "",
  has_own_separator: Bool = false,
  internal readonly own_check: Check? = none,
}
  claim 1 <= @min_width <= @max_width and @alphabet.all_distinct(c => c)
  claim suits(@kind, @alphabet, @min_width, @max_width)
  claim if @own_check is some(check) {
    @kind is :text and @min_width == check.scheme.width and @max_width == check.scheme.width
  }

pub table Flaw       | description: Str {
  bad_width          | "needs a width of at least 1, and no minimum above its maximum"
  bad_padding        | "is padded to a width that it doesn't allow"
  bad_year_digits    | "needs from 1 to 4 digits"
  small_alphabet     | "has too few characters in its alphabet"
  repeated_character | "has a character twice in its alphabet"
  number_too_wide    | "has numbers that don't fit in an Int, so make it a text segment"
  no_spellings       | "has no spellings to choose from"
  repeated_spelling  | "lists a spelling twice"
  repeated_name      | "has the same name as another"
  unclear_separator  | "comes after a separator that could be read as part of a segment"
  no_segments        | "has no segments"
  check_not_last     | "is a check, so it has to come last"
  covers_nothing     | "is a check that covers nothing"
  covers_unknown     | "is a check that names something other than an earlier segment"
  not_coverable      | "allows a character that the check's scheme can't count"
}

// A mistake in the description of a code. It names the segment at fault, if there is one.
pub data FormatError { segment: Text?, flaw: Flaw }

pub FormatError is Shown {
  fn text(self) -> Text {
    name = @segment else return "the format {@flaw.description}"
    "the segment \"{name}\" {@flaw.description}"
  }
}

// Any run of the alphabet's characters, from width to max_width of them. It means what it spells.
pub fn Segment.text(name: Str, alphabet: Str, width: Int, max_width: Int? = none) -> Segment
    fails FormatError {
  claim succeeds == is_shape(chars_in(alphabet), width, max_width else width)
  claim if succeeds {
    result.kind is :text
      and result.is_described_by(name, chars_in(alphabet), width, max_width else width)
  }

  chars = alphabet.char_list()
  widest = max_width else width
  check_shape(name, chars, width, widest)
  Segment { name, kind: :text, alphabet: chars, min_width: width, max_width: widest }
}

// A number of width to max_width digits. Its standard spelling has just enough zeros in front to
// reach pad_to, or else width. The alphabet lists the digits from zero up.
pub fn Segment.number(
  name: Str,
  width: Int,
  max_width: Int? = none,
  pad_to: Int? = none,
  alphabet: Str = digits,
) -> Segment fails FormatError {
  claim if succeeds {
    result.kind is :number(kept)
      and kept.width == (pad_to else width)
      and result.is_described_by(name, chars_in(alphabet), width, max_width else width)
  }

  chars = alphabet.char_list()
  widest = max_width else width
  padding = Padding { width: pad_to else width }
  check_shape(name, chars, width, widest)
  if chars.size < 2 { fail flawed(name, :small_alphabet) }
  if not numerals.all_fit(widest, chars.size) { fail flawed(name, :number_too_wide) }
  if not (width <= padding.width <= widest) { fail flawed(name, :bad_padding) }
  Segment { name, kind: :number(padding), alphabet: chars, min_width: width, max_width: widest }
}

// The last digits of a year, or all four. One of two digits may also be typed in full, from 1900 to
// 2099.
pub fn Segment.year(name: Str, width: Int = 2) -> Segment fails FormatError {
  claim succeeds == (1 <= width <= 4)
  claim if succeeds {
    result.kind is :year(_) and result.is_described_by(name, decimal, width, width)
  }

  year_digits = YearDigits.of(width) else fail flawed(name, :bad_year_digits)
  Segment { name, kind: :year(year_digits), alphabet: decimal, min_width: width, max_width: width }
}

// One of some spellings, each with what a record calls it, as in ("LON", "London").
pub fn Segment.lookup(name: Str, entries: [(Str, Str)]) -> Segment fails FormatError {
  claim if succeeds {
    result.is_list_of(name, entries.size)
      and every i, entry in entries { result.lists(i, entry.0, entry.1) }
  }

  choices = entries.map(((spelling, meaning)) => Choice { word: spelling.char_list(), meaning })
  words = choices.map(choice => choice.word)
  if Set.of(words).size < words.size { fail flawed(name, :repeated_spelling) }

  widths = words.map(word => word.size)
  min_width = widths.min() else fail flawed(name, :no_spellings)
  max_width = widths.max() else min_width

  chars = words.flat_map(word => word)
  alphabet = Set.of(chars).keys()

  prove every c in chars { alphabet.has(c) }

  check_shape(name, alphabet, min_width, max_width)
  Segment { name, kind: :choice(Listing(choices)), alphabet, min_width, max_width }
}

// One of some spellings, each of which means itself. With just one, this is a fixed prefix.
pub fn Segment.one_of(name: Str, spellings: [Str]) -> Segment fails FormatError {
  claim if succeeds {
    result.is_list_of(name, spellings.size)
      and every i, spelling in spellings { result.lists(i, spelling, spelling) }
  }

  Segment.lookup(name, spellings.map(spelling => (spelling, spelling)))
}

// Check characters, which end a format. They cover the segments that are named, or else all others.
pub fn Segment.check(name: Str, scheme: Scheme, covers: [Str]? = none) -> Segment {
  claim result.name == name
    and result.own_check is some(check)
    and check.scheme == scheme
    and if covers is some(given) {
      check.names is some(kept)
        and kept.size == given.size
        and every i, each in given { kept[i] == each }
    } else {
      check.names is none
    }

  names: List<Text>? = covers.map(given => given.map(each => copy each))
  Segment {
    name,
    kind: :text,
    alphabet: scheme.alphabet.char_list(),
    min_width: scheme.width,
    max_width: scheme.width,
    own_check: Check { scheme, names },
  }
}

// Sets what the standard spelling puts before this segment, in place of the format's separator.
pub fn Segment.preceded_by(self, separator: Str) -> Segment {
  claim identical(result, Segment { ..self, separator, has_own_separator: true })

  Segment { ..self, separator, has_own_separator: true }
}

// Gives it the format's separator, unless it has its own.
internal fn Segment.with_default_separator(self, separator: Str) -> Segment {
  claim identical(result, if @has_own_separator { self } else { Segment { ..self, separator } })

  if @has_own_separator { self } else { Segment { ..self, separator } }
}

// Whether the separator before this segment has a character, in either case.
internal fn Segment.has_in_separator(self, c: Char) -> Bool {
  claim result == @is_separated_by(c)

  @separator.chars.any(own => match_in_some_case(c, own))
}

fn check_shape(name: Str, alphabet: [Char], min_width: Int, max_width: Int) {
  claim succeeds == is_shape(alphabet, min_width, max_width)

  if not (1 <= min_width <= max_width) { fail flawed(name, :bad_width) }
  if alphabet.is_empty() { fail flawed(name, :small_alphabet) }
  if Set.of(alphabet).size < alphabet.size { fail flawed(name, :repeated_character) }
}

pub fn flawed(segment: Str, flaw: Flaw) -> FormatError { FormatError { segment, flaw } }

// The characters that a word of this width may have at an index.
internal fn Segment.legal_at(self, width: Int, index: Size) -> [Char] {
  claim every c: Char { result.has(c) == @legal_chars(width, index).has(c) }
  claim result.all_distinct(c => c)

  if @kind is :choice(listing) { listing.chars_at(width, index) } else { @alphabet }
}

// Whether this many characters would be a year of two digits that's typed in full.
internal fn Segment.is_in_full(self, width: Int) -> Bool {
  claim result == @is_full_width(width)

  width == full_year_width and @kind is :year(2)
}

// The most characters that may be typed for it, which is more than max_width for a year in full.
internal fn Segment.max_typed_width(self) -> Int {
  claim @has_width(result) and every width: Int { not @has_width(width) or width <= result }

  if @is_in_full(full_year_width) { full_year_width } else { @max_width }
}

internal fn Segment.allows_width(self, width: Int) -> Bool {
  claim result == @has_width(width)

  @min_width <= width <= @max_width or @is_in_full(width)
}

pub fn is_word_of(segment: Segment, word: [Char]) -> Bool {
  claim result == segment.holds(word)

  if segment.kind is :choice(listing) { return listing.choice_spelled(word) is not none }
  if segment.is_in_full(word.size) and word is not ['1', '9', ..] | ['2', '0', ..] { return false }
  segment.allows_width(word.size) and word.all(c => segment.alphabet.has(c))
}

pub fn decode(segment: Segment, word: [Char]) -> Fact {
  require is_word_of(segment, word)

  claim segment.says(word, result)

  match segment.kind {
    :text => :text(text_of(word))
    :number(_) => :number(number_in(segment, word))
    :year(year_digits) => {
      ending = number_in(segment, word.last_items(year_digits))
      :year(CodedYear { ending, digits: year_digits })
    }
    :choice(listing) => {
      choice = listing.choice_spelled(word) else panic("the word is listed")
      :text(choice.meaning)
    }
  }
}

// Returns none unless the word is a short year that's typed in full.
pub fn full_year_in(segment: Segment, word: [Char]) -> Int? {
  require is_word_of(segment, word)

  claim segment.says_in_full(word, result)

  if segment.is_in_full(word.size) { number_in(segment, word) } else { none }
}

// The first word that agrees with a value. Returns none if no word does.
pub fn encode(segment: Segment, value: Value) -> Word? {
  claim (result is not none) == segment.can_spell(value)
  claim if result is some(found) {
    segment.holds(found)
      and segment.standard(found) == found
      and segment.is_first_listed(found)
      and every fact: Fact {
        if segment.says(found, fact) { fact.agrees_with(value) }
      }
  }

  prove every other: Word {
    every fact: Fact {
      if segment.holds(other) and segment.says(other, fact) {
        segment.holds(segment.standard(other))
      }
    }
  } by {
    a_spelling_reads_back(segment, other, fact)
  }

  prove every other: Word {
    if segment.kind is :year(_) and segment.holds(other) {
      short = segment.standard(other)
      numeral(number_of(short, decimal), decimal, short.size) == short
    }
  } by {
    numerals.digits_write_back(segment.standard(other), decimal, segment.standard(other).size)
  }

  word: Word = match (segment.kind, value) {
    (:text, :text(text)) => text.char_list()
    (:number(padding), :number(number)) if number >= 0 =>
      numerals.digits_of(number, segment.alphabet, padding.width)
    (:year(year_digits), :year(year)) if year >= 0 =>
      numerals.digits_of(ending_of(year, year_digits), decimal, year_digits)
    (:choice(listing), :text(text)) => (try listing.first_meaning(text)).word
    else => return none
  }

  if not is_word_of(segment, word) { return none }

  proof if segment.kind is :number(padding) and value is :number(number) {
    numerals.a_number_reads_back(number, segment.alphabet, padding.width)
    prove segment.says(word, :number(number)) and Fact.number(number).agrees_with(value)
  } else if segment.kind is :year(year_digits) and value is :year(year) {
    spec coded = CodedYear { ending: ending_of(year, year_digits), digits: year_digits }
    numerals.a_number_reads_back(coded.ending, decimal, year_digits)
    prove segment.says(word, :year(coded)) and Fact.year(coded).agrees_with(value)
  } else if value is :text(text) {
    prove segment.says(word, :text(text)) and Fact.text(text).agrees_with(value)
  }

  word
}

// The word of a segment that lists just one spelling.
pub fn only_word(segment: Segment) -> Word? {
  if segment.kind is :choice(listing) and listing.choices is [only] { only.word } else { none }
}

pub fn standard_spelling(segment: Segment, word: [Char]) -> Text {
  require is_word_of(segment, word)

  claim chars_in(result) == segment.standard(word)

  if segment.is_in_full(word.size) { return text_of(word[2..]) }
  :number(padding) = segment.kind else return text_of(word)
  text_of(numerals.digits_of(number_in(segment, word), segment.alphabet, padding.width))
}

pub fn is_standard_word(segment: Segment, word: [Char]) -> Bool {
  claim result == (segment.holds(word) and segment.standard(word) == word)

  is_word_of(segment, word) and standard_spelling(segment, word).char_list() == word
}

fn text_of(word: [Char]) -> Text {
  claim chars_in(result) == word

  Text.from_chars(word)
}

fn number_in(segment: Segment, word: [Char]) -> Int {
  numerals.value_of(word, segment.alphabet) else panic("the word is a legal number")
}

// The rest of this file defines the terms that the claims use.

// A list of spellings allows whatever any spelling of that width has at the index.
internal spec fn Segment.legal_chars(self, width: Int, index: Int) -> [Char] {
  :choice(listing) = @kind else return @alphabet
  listing.choices.filter_map(choice => if choice.word.size == width {
    choice.word.get(index)
  } else {
    none
  })
}

internal spec fn Segment.is_separated_by(self, c: Char) -> Bool {
  any own in chars_in(@separator) { is_case_of(c, own) }
}

pub spec fn chars_in(text: Str) -> [Char] { text.chars.remaining() }

spec fn is_shape(alphabet: [Char], min_width: Int, max_width: Int) -> Bool {
  1 <= min_width <= max_width and alphabet.size > 0 and alphabet.all_distinct(c => c)
}

spec fn Segment.is_described_by(
  self,
  name: Str,
  alphabet: [Char],
  min_width: Int,
  max_width: Int,
) -> Bool {
  @name == name
    and @alphabet == alphabet
    and @min_width == min_width
    and @max_width == max_width
    and @own_check is none
}

spec fn Segment.is_list_of(self, name: Str, count: Int) -> Bool {
  @name == name
    and @kind is :choice(listing)
    and listing.choices.size == count
    and @own_check is none
}

spec fn Segment.lists(self, index: Int, spelling: Str, meaning: Str) -> Bool {
  @kind is :choice(listing)
    and listing.choices.get(index) is some(choice)
    and choice.word == chars_in(spelling)
    and choice.meaning == meaning
}

spec fn suits(kind: Kind, alphabet: [Char], min_width: Int, max_width: Int) -> Bool {
  match kind {
    :text => true
    :number(padding) => alphabet.size >= 2 and min_width <= padding.width <= max_width
    :year(year_digits) =>
      alphabet == decimal and min_width == year_digits and max_width == year_digits
    :choice(listing) => {
      every choice in listing.choices {
        min_width <= choice.word.size <= max_width and every c in choice.word { alphabet.has(c) }
      }
    }
  }
}

internal spec fn Segment.is_full_width(self, width: Int) -> Bool {
  @kind is :year(year_digits) and year_digits == 2 and width == 4
}

internal spec fn Segment.has_width(self, width: Int) -> Bool {
  @min_width <= width <= @max_width or @is_full_width(width)
}

pub spec fn starts_with_century(word: [Char]) -> Bool {
  word.size >= 2 and ((word[0] == '1' and word[1] == '9') or (word[0] == '2' and word[1] == '0'))
}

internal spec fn Segment.holds(self, word: [Char]) -> Bool {
  if @kind is :choice(listing) {
    return any choice in listing.choices { choice.word == word }
  }

  @has_width(word.size)
    and (not @is_full_width(word.size) or starts_with_century(word))
    and every c in word { @alphabet.has(c) }
}

internal spec fn Segment.says(self, word: [Char], fact: Fact) -> Bool {
  match @kind {
    :text => fact is :text(text) and chars_in(text) == word
    :number(_) => fact is :number(number) and number == number_of(word, @alphabet)
    :year(_) => {
      short = @standard(word)
      fact is :year(year) and year.digits == short.size and year.ending == number_of(short, decimal)
    }
    :choice(listing) => {
      fact is :text(text)
        and any choice in listing.choices { choice.word == word and choice.meaning == text }
    }
  }
}

internal spec fn Segment.says_in_full(self, word: [Char], full_year: Int?) -> Bool {
  if not @is_full_width(word.size) { return full_year is none }
  full_year is some(year) and year == number_of(word, decimal)
}

internal spec fn Segment.standard(self, word: [Char]) -> [Char] {
  if @is_full_width(word.size) { return word[2..] }
  :number(padding) = @kind else return word
  numeral(number_of(word, @alphabet), @alphabet, padding.width)
}

internal spec fn Segment.can_spell(self, value: Value) -> Bool {
  opaque

  any word: Word {
    any fact: Fact {
      @holds(word) and @says(word, fact) and fact.agrees_with(value)
    }
  }
}

// Whether no spelling that's listed before this one has the same meaning.
internal spec fn Segment.is_first_listed(self, word: [Char]) -> Bool {
  :choice(listing) = @kind else return true
  any i, choice in listing.choices {
    choice.word == word
      and every earlier in listing.choices[..i] { earlier.meaning != choice.meaning }
  }
}
