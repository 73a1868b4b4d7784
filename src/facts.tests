fn year(ending: Int, digits: YearDigits) -> Fact { :year(CodedYear { ending, digits }) }

test "a two-digit year agrees with that year of any century" {
  expect year(24, 2).agrees_with(:year(each(24, 1924, 2024, 2124, 1_000_024)))
  expect year(0, 2).agrees_with(:year(each(1900, 2000)))
}

test "a two-digit year agrees with no other year" {
  expect not year(24, 2).agrees_with(:year(each(2023, 2025, 2034, 2400, -24, -76)))
  expect not year(0, 2).agrees_with(:year(-100))
}

test "a year may be shortened to one digit or three" {
  expect CodedYear { ending: 4, digits: 1 }.between(2004, 2024) == [2004, 2014, 2024]
  expect CodedYear { ending: 24, digits: 3 }.between(1000, 2999) == [1024, 2024]
}

test "a four-digit year stands only for itself" {
  expect CodedYear { ending: 2024, digits: 4 }.between(0, 20_000) == [2024]
}

test "a range of years may be left open at an end that has none" {
  expect CodedYear { ending: 2024, digits: 4 }.between(1900, Int.max_value()) == [2024]
  expect CodedYear { ending: 24, digits: 2 }.between(Int.min_value(), 299) == [24, 124, 224]
}

test "any range that has few of a code's years is listed at once" (
  first: Int,
  last: Int,
  year: u8,
) {
  whole = CodedYear { ending: year, digits: 4 }
  expect whole.between(first, last).size == if first <= year <= last { 1 } else { 0 }

  short = CodedYear { ending: year % 10, digits: each(1, 2, 3) }
  expect short.between(first, 9).size == if first <= short.ending { 1 } else { 0 }
}

test "years are listed up to the largest, and none for an ending that no year has" {
  largest = Int.max_value()
  expect CodedYear { ending: 7, digits: 2 }.between(largest - 150, largest)
    == [largest - 100, largest]
  expect CodedYear { ending: 8, digits: 2 }.between(largest, largest).is_empty()
  expect CodedYear { ending: each(-1, 100), digits: 2 }.between(Int.min_value(), largest).is_empty()
}

test "a year of any width agrees just when the record's year is written with that ending" {
  digits: YearDigits = each(1, 2, 3, 4)
  known = each(0, 24, 1999, 2024, 3024, 9999, 12_024, 102_024, Int.max_value())
  written = known.zero_pad(4)
  for ending in 0..10.pow(digits) {
    said = ending.zero_pad(digits)
    expected = if digits == 4 { written == said } else { written.ends_with(said) }
    expect year(ending, digits).agrees_with(:year(known)) == expected
  }
}

test "a negative year agrees with no code" (ending: Int, digits: YearDigits) {
  expect not year(ending, digits).agrees_with(:year(each(-1, -1000, -2024, Int.min_value())))
}

test "text and numbers have to match exactly" {
  expect Fact.number(42).agrees_with(:number(42))
  expect not Fact.number(42).agrees_with(each(:number(142), :year(42), :text("42")))
  site: Fact = :text("Oslo")
  expect site.agrees_with(:text("Oslo")) and not site.agrees_with(:text("oslo"))
}

expect "{year(7, 2)}" == "07"
