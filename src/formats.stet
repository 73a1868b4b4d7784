// A kind of code, and the steps that take typed text to a verdict.

part gathering
part gathering_proof
part issuing
part issuing_proof
part laws
part passing
part passing_proof
part reading_back_proof
part rules
part rules_proof

import ./checks { Check }
import ./combinations { count_of, first_combinations, is_combination }
import ./correcting { is_among, may_be_meant, options_for }
import ./facts { CodedYear, Fact, Record, Value }
import ./lookalikes { Lookalikes, is_case_of }
import ./parts as segment_parts {
  are_best, are_exact, best_parts, is_allowed, is_part, is_part_for, is_standard, keeps_its_ending,
  part_for,
}
import ./patterns { Pattern, patterns_for }
import ./readings { Part, Reading }
import ./routes { Costs, Route, Walk }
import ./schemes { Scheme, can_cover, is_check }
import ./segments { FormatError, Segment, Word, chars_in, flawed }
import ./slips
import ./splitting { Span, Split, has_full_year, is_readable, is_short, is_valid }
import ./typing { Keystroke }
import ./unreadable
import ./verdicts {
  Disagreement, ListLimit, Unreadable, Verdict, agrees, conflict_count, is_wrong, is_wrong_in,
  offered_by,
}

// Each segment has the separator that goes before it, which may be empty.
pub type Format { segments: List<Segment>, lookalikes: Lookalikes }
  claim @segments.all_distinct(segment => segment.name)
  claim every segment in @segments {
    every c in chars_in(segment.separator) { not may_be_content(c, @segments, @lookalikes) }
  }
  claim every i, segment in @segments {
    if segment.own_check is some(check) { check.suits(@segments, i) }
  }

// A value in a record that can't be checked. Skipping it would let a wrong code through.
pub type RecordError = unknown_segment(Text) | wrong_kind(Text) | check_segment(Text)

pub RecordError is Shown {
  fn text(self) -> Text {
    match self {
      :unknown_segment(name) => "the record has a value for \"{name}\", which isn't a segment"
      :wrong_kind(name) => "the record's value for \"{name}\" isn't the kind that the segment holds"
      :check_segment(name) => "the record has a value for \"{name}\", which is the check segment"
    }
  }
}

// Each of the lookalikes is a group of characters that may be confused, such as "0O". The separator
// goes between the segments of the standard spelling.
pub fn Format.new(segments: [Segment], lookalikes: [Str] = [], separator: Str = "") -> Format
    fails FormatError {
  claim if succeeds {
    result.segments.size == segments.size and result.lookalikes.are_declared_by(lookalikes)
  }

  claim if succeeds {
    every i, segment in segments {
      identical(
        result.segments[i],
        if i == 0 { segment } else { segment.with_default_separator(separator) },
      )
    }
  }

  if segments.is_empty() { fail FormatError { segment: none, flaw: :no_segments } }

  separated: List<Segment> = List.filled_by(segments.size, i => {
    if i == 0 { segments[i] } else { segments[i].with_default_separator(separator) }
  })

  groups = Lookalikes(lookalikes)
  for i, segment in separated {
    name = segment.name
    if separated[..i].any(earlier => earlier.name == name) { fail flawed(name, :repeated_name) }
    if segment.own_check is some(check) { check.validate(separated, i) }

    chars = segment.separator.char_list()
    if chars.any(c => could_be_content(c, separated, groups)) {
      fail flawed(name, :unclear_separator)
    }
  }

  Format { segments: separated, lookalikes: groups }
}

// Reads a typed code and compares it with its record. A segment that the record leaves out isn't
// compared. max_listed cuts short the lists in a verdict, and never changes which verdict it is.
//
// The rules are those of NOTES.md, in terms that rules.stet defines.
pub fn Format.check(self, typed: Str, record: Record = Map(), max_listed: ListLimit = 20) -> Verdict
    fails RecordError {
  claim fails == any name, value in record { not @can_compare(name, value) }
  claim if succeeds and result is :accepted(reading) { agrees(reading, record) }

  // No reading is offered unless its check is right, and a code with no such reading is mistyped
  // (rule 7).
  claim if succeeds {
    every reading in offered_by(result) { @passes(spellings_of(reading.parts)) }
  }

  claim if succeeds and result is not :unreadable(_) {
    (result is :mistyped(_)) == not @has_passing(@keystrokes(typed))
  }

  claim if succeeds and result is :mistyped(_) { @segments.last()?.own_check is not none }

  // What a verdict offers is really there, and nothing that agrees is lost (rule 5).
  claim if succeeds {
    every reading in offered_by(result) { @is_reading(reading, @keystrokes(typed)) }
  }

  claim if succeeds { @loses_no_reading(result, @keystrokes(typed), record) }
  claim if succeeds { @makes_no_guess(result, @keystrokes(typed), record) }
  claim if succeeds and result is :ambiguous(found) { is_real_choice(found.readings, record) }
  claim if succeeds and result is :ambiguous(found) {
    if found.has_more {
      found.readings.size == max_listed
        and @has_unlisted(found.readings, @keystrokes(typed), record)
    } else {
      found.readings.size <= max_listed
    }
  }

  claim if succeeds {
    (result is :unreadable(_)) == every split: Split {
      not is_readable(split, @segments, @keystrokes(typed), @lookalikes)
    }
  }

  // The segments that are named are the ones that disagree (rule 4).
  claim if succeeds and result is :disagrees(found) {
    @blames_rightly(found, @keystrokes(typed), record)
  }

  claim if succeeds and result is :mistyped(found) {
    @are_to_blame(found.segments, @keystrokes(typed), record)
  }

  // No legal character is replaced, and no correct code is turned into another (rules 1 and 2).
  claim if succeeds {
    every reading in offered_by(result) { @is_faithful(reading, @keystrokes(typed)) }
  }

  claim if succeeds and @is_correct(@keystrokes(typed)) {
    result is not :unreadable(_) and every reading in offered_by(result) { is_uncorrected(reading) }
  }

  // A code that's typed as printed gets no year in full, whatever its check (rule 10).
  claim if succeeds and @is_as_printed(@keystrokes(typed)) {
    every reading in offered_by(result) { has_short_years(reading) }
  }

  // No letter or digit is lost between what was typed and what's offered (rule 11).
  claim if succeeds {
    every reading in offered_by(result) {
      @accounts_for(reading, typed.char_list(), @keystrokes(typed))
    }
  }

  // A year in full is never accepted for a record of another century (rule 4).
  claim if succeeds and result is :accepted(reading) {
    every part in reading.parts {
      if part.full_year is some(year) and record.get(part.segment) is some(value) {
        value == :year(year)
      }
    }
  }

  // A standard spelling reads back with the same facts (rule 6).
  claim if succeeds { @reads_back(typed, result, record) }

  @validate(record)

  keys = @keystrokes(typed)
  splits = @splits_that_count(keys)
  proof readings_are_faithful(self, keys)
  proof plausible_readings_count(self, keys)
  proof letters_are_accounted_for(self, typed.char_list(), keys)
  proof correct_codes_stay(self, keys)
  proof printed_codes_stay_short(self, keys)
  proof standard_spellings_read_back(self, typed, keys, record)

  if splits.is_empty() {
    index = unreadable.segment_at_fault(@segments, keys, @lookalikes)
    return :unreadable(Unreadable { segment: @segments[index].name })
  }

  // The extra reading shows whether there are more than can be listed.
  (gathered, do_pass) = @readings_to_judge(splits, keys, record, max_listed + 1)
  verdict = verdicts.judge(gathered, record, max_listed)
  proof if verdict is :disagrees(found) {
    closest_of_all(self, found, gathered, keys, record)
  } else {
    none_is_blamed(self, gathered, keys, record)
  }

  proof if do_pass and verdict is :ambiguous(found) and found.has_more {
    the_next_is_unlisted(
      self,
      gathered.filter(reading => agrees(reading, record)),
      max_listed,
      keys,
      record,
    )
  }

  if do_pass { verdict } else { verdicts.mistyped(verdict) }
}

// The valid splits. But a year in full is never read into a code that's typed as printed. Otherwise
// 20241, once issued for the year 2020 and the serial 241, could be taken for 2024 and 1, and a
// wrong digit could get past the check as a century.
fn Format.splits_that_count(self, keys: [Keystroke]) -> List<Split> {
  claim @are_those_that_count(result, keys)
  claim result.is_empty()
    == every split: Split { not is_readable(split, @segments, keys, @lookalikes) }

  valid = splitting.valid_splits(@segments, keys, @lookalikes)
  proof a_printed_split_is_valid(self, keys)
  if not valid.any(split => has_full_year(split, @segments)) { return valid }

  short = valid.filter(split => not has_full_year(split, @segments))
  prove every split: Split {
    if @is_printed_in(split, keys) { short.has(split) }
  }

  prove @is_as_printed(keys) == any split in short { @is_printed_in(split, keys) }
  if short.any(split => @matches_print(split, keys)) { short } else { valid }
}

// Whether each span is typed in its standard spelling, and after a separator if that has one.
fn Format.matches_print(self, split: [Span], keys: [Keystroke]) -> Bool {
  proved require is_readable(split, @segments, keys, @lookalikes) and is_short(split, @segments)

  claim result == @is_printed_in(split, keys)

  every i, span in split {
    segments.is_standard_word(@segments[i], typing.chars_of(keys[span.start..span.end]))
      and (i == 0 or @segments[i].separator.is_empty() or keys[span.start].follows_separator())
  }
}

// The readings that pass the check, or if none does, those that don't. It also says which they are.
fn Format.readings_to_judge(
  self,
  splits: [Split],
  keys: [Keystroke],
  record: Record,
  enough: Int,
) -> (List<Reading>, Bool) {
  proved require enough > 0 and splits.size > 0 and @are_those_that_count(splits, keys)
  proved require every name, value in record { @can_compare(name, value) }

  claim @stand_for_all(result.0, keys, record, enough)
  claim result.1 == @has_passing(keys)

  check = @segments.last()?.own_check
  if check is some(own) {
    passing = @passing_readings(own, splits, keys, record, enough)
    if not passing.is_empty() { return (passing, true) }
  }

  gathered = @readings(splits, keys, record, enough)
  prove every reading in gathered { @is_reading(reading, keys) }

  proof represented_is_enough(self, gathered, keys, record, enough)
  (gathered, check is none)
}

fn Format.validate(self, record: Record) fails RecordError {
  claim fails == any name, value in record { not @can_compare(name, value) }

  for name, value in record {
    segment = @segments.first_where(each => each.name == name) else fail :unknown_segment(name)
    if segment.own_check is not none { fail :check_segment(name) }
    if not is_right_kind(value, segment) { fail :wrong_kind(name) }
  }
}

fn is_right_kind(value: Value, segment: Segment) -> Bool {
  match segment.kind {
    :text | :choice(_) => value is :text(_)
    :number(_) => value is :number(_)
    :year(_) => value is :year(_)
  }
}

fn Format.keystrokes(self, typed: Str) -> List<Keystroke> {
  claim @are_keys_of(result, typed.char_list())
  claim every position, c in typed.char_list() {
    not typing.is_alphanumeric(c) or any key in result { position <= key.position }
  }

  // Dropping a legal character would turn one code into another.
  claim every position, c in typed.char_list() {
    if any segment in @segments { segment.alphabet.has(c) } { typing.is_kept(position, result) }
  }

  typing.keystrokes(typed, c => @is_separator(c))
}

fn Format.is_separator(self, c: Char) -> Bool {
  claim result == @may_drop(c)

  (typing.is_common_separator(c) or @segments.any(segment => segment.has_in_separator(c)))
    and not could_be_content(c, @segments, @lookalikes)
}

fn could_be_content(c: Char, segments: [Segment], lookalikes: Lookalikes) -> Bool {
  claim result == may_be_content(c, segments, lookalikes)

  segments.any(segment => not lookalikes.options(c, segment.alphabet).is_empty())
}
