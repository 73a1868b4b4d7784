// What a code says, what a record knows, and when the two agree.

// Four digits are a whole year, and fewer are a shortened one. A year in full is something else: a
// year of two digits that's typed with four.
pub type YearDigits = Int where 1 <= it <= 4

// A year as a code gives it. In "07", the ending is 7 and there are two digits.
pub data CodedYear { ending: Int, digits: YearDigits }

// What one segment of a code says.
pub type Fact = text(Text) | number(Int) | year(CodedYear)

// What a record knows about one segment. Its years are whole ones, such as 2024.
pub type Value = text(Text) | number(Int) | year(Int)

// What's known about the thing that a code belongs to, by the names of the segments.
pub type Record = Map<Text, Value>

// A shortened year stands for every year that ends in its digits, and a whole one only for itself.
pub spec fn stands_for(coded: CodedYear, year: Int) -> Bool {
  year >= 0 and coded.ending == if coded.digits == 4 { year } else { year % 10.power(coded.digits) }
}

pub fn CodedYear.could_be(self, year: Int) -> Bool {
  claim result == stands_for(self, year)

  year >= 0 and @ending == ending_of(year, @digits)
}

// What a code of this many digits keeps of a year.
pub fn ending_of(year: Int, digits: YearDigits) -> Int {
  match digits {
    1 => year % 10
    2 => year % 100
    3 => year % 1000
    else => year
  }
}

// The whole years that this could stand for, from first to last, both included.
pub fn CodedYear.between(self, first: Int, last: Int) -> List<Int> {
  claim every year: Int {
    result.has(year) == (first <= year <= last and stands_for(self, year))
  }

  // An ending is the earliest year that it stands for, unless it stands for none.
  if @ending > last or not @could_be(@ending) { return [] }

  match @digits {
    1 => recurrences(@ending, 10, first, last)
    2 => recurrences(@ending, 100, first, last)
    3 => recurrences(@ending, 1000, first, last)
    else => if first <= @ending { [@ending] } else { [] }
  }
}

// The years from first to last that are this far into a decade, a century or a millennium.
fn recurrences(ending: Int, period: Int, first: Int, last: Int) -> List<Int> {
  proved require 0 <= ending < period and ending <= last and period >= 10

  claim every year: Int {
    result.has(year) == (max(first, 0) <= year <= last and year % period == ending)
  }

  skipped = (max(first, ending) - ending).ceil_div(period)
  var years = List<Int>()
  for count in skipped..(last - ending) / period + 1 {
    invariant every year: Int {
      years.has(year)
        == (year >= 0 and year % period == ending and skipped <= year / period < count)
    }

    years.push(count * period + ending)
  }

  years
}

pub fn Fact.agrees_with(self, value: Value) -> Bool {
  claim if self is :text(said) { result == (value is :text(known) and known == said) }
  claim if self is :number(said) { result == (value is :number(known) and known == said) }
  claim if self is :year(said) {
    result == (value is :year(known) and stands_for(said, known))
  }

  match self {
    :text(said) => value is :text(known) and said == known
    :number(said) => value is :number(known) and said == known
    :year(said) => value is :year(known) and said.could_be(known)
  }
}

// Whether a value agrees with a fact, and with the year that was typed in full for it, if one was.
pub fn both_agree(fact: Fact, full_year: Int?, value: Value) -> Bool {
  fact.agrees_with(value) and (full_year is none or (value is :year(year) and full_year == year))
}

// The most that a segment says, given the year that was typed in full for it, if one was.
pub fn as_typed(fact: Fact, full_year: Int?) -> Fact {
  ending = full_year else return fact
  :year(CodedYear { ending, digits: 4 })
}

pub Fact is Shown {
  fn text(self) -> Text {
    match self {
      :text(text) => text
      :number(number) => "{number}"
      :year(year) => year.ending.zero_pad(year.digits)
    }
  }
}

pub Value is Shown {
  fn text(self) -> Text {
    match self {
      :text(text) => text
      :number(number) | :year(number) => "{number}"
    }
  }
}
