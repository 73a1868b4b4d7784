// Issues reference codes such as LON-24-A-0042, recovers them from sloppy typing, and checks the
// facts in them against the record that they belong to.
//
// Describe the segments once, in a Format, and then call its `issue` for each record and its
// `check` for each typed code.

pub module

import ./src/facts
import ./src/formats
import ./src/readings
import ./src/schemes
import ./src/segments
import ./src/verdicts

pub type Format = formats.Format
pub type Segment = segments.Segment
pub type Scheme = schemes.Scheme
pub type FormatError = segments.FormatError
pub type Flaw = segments.Flaw

pub type Record = facts.Record
pub type RecordError = formats.RecordError
pub type IssueError = formats.IssueError
pub type Value = facts.Value
pub type Fact = facts.Fact
pub type CodedYear = facts.CodedYear
pub type YearDigits = facts.YearDigits

pub type Reading = readings.Reading
pub type Part = readings.Part
pub type Correction = readings.Correction

pub type Verdict = verdicts.Verdict
pub type Ambiguity = verdicts.Ambiguity
pub type Disagreement = verdicts.Disagreement
pub type Mismatch = verdicts.Mismatch
pub type Conflict = verdicts.Conflict
pub type Mistyped = verdicts.Mistyped
pub type Unreadable = verdicts.Unreadable
pub type ListLimit = verdicts.ListLimit

pub const digits: Str = segments.digits
pub const letters: Str = segments.letters
