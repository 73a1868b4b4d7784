import ./tests/common { dept_ab, dept_and_serial, record_of, summary }

fn assets() -> Format {
  layout = [
    Segment.lookup("site", [("LON", "London"), ("OSL", "Oslo"), ("ÅS", "Ås")]),
    Segment.year("year"),
    Segment.one_of("category", ["A", "A1", "B"]),
    Segment.number("serial", 1, max_width: 4, pad_to: 4),
  ]

  Format(layout, lookalikes: ["0O", "1Il", "2Z", "5S", "8B"], separator: "-")
}

test "sloppy typing comes back in the standard spelling" {
  typed = each("LON-24-B-0042", "l0n z4 8 oo42", "LON24B42", " LON–24/B.042\n", "LON\u{a0}24__B42")
  expect summary(assets(), typed) == "LON-24-B-0042"
}

test "a reading gives its facts, and where it was corrected" {
  :accepted(reading) = assets().check("ås O7 B 42") else panic("it's accepted")
  expect reading.fact("site") == :text("Ås")
  expect reading.fact("year") is some(:year(year)) and year.between(1900, 2099) == [1907, 2007]
  expect reading.fact("serial") == :number(42) and reading.fact("color") is none
  expect reading.corrections() == [
    Correction { position: 0, typed: 'å', meant: 'Å' },
    Correction { position: 1, typed: 's', meant: 'S' },
    Correction { position: 3, typed: 'O', meant: '0' },
  ]
}

test "the record's year may be of any century" {
  expect summary(assets(), "OSL24B7", record_of([("year", :year(each(1924, 2024, 9924)))]))
    == "OSL-24-B-0007"
}

test "each segment that disagrees is named" {
  expect summary(assets(), "OSL24B7", record_of([("site", :text("Oslo")), ("year", :year(2025))]))
    == "wrong year"
  expect summary(assets(), "OSL24B7", record_of([("serial", :number(8)), ("site", :text("Paris"))]))
    == "wrong site, serial"
}

test "two splits are ambiguous, unless the record or a separator rules one out" {
  both = "OSL-24-A-0123 or OSL-24-A1-0023"
  expect summary(assets(), "OSL24A123") == both
  expect summary(assets(), "OSL24A123", record_of([("year", :year(2024))])) == both
  expect summary(assets(), "OSL24A123", record_of([("category", :text("A1"))])) == "OSL-24-A1-0023"
  expect summary(assets(), "OSL24A 123") == "OSL-24-A-0123"
}

test "another record's correct code is never corrected into this one's" {
  format = Format([Segment.text("site", letters, 2, 3), Segment.number("serial", 2, 3)], ["5S"])
  expect summary(format, "ABS12", record_of([("site", :text("AB"))])) == "wrong site"

  mixed = Format([Segment.text("batch", letters + digits, 2)], ["0O"])
  expect summary(mixed, "A0", record_of([("batch", :text("AO"))])) == "wrong batch"
}

test "another record's correct code never has its case changed to make this one's" {
  format = Format([Segment.text("site", "AB", 1, 2), Segment.text("room", "ab", 1, 2)], [], "-")
  expect summary(format, "ABa") == "AB-a"
  expect summary(format, "ABa", record_of([("site", :text("A"))])) == "wrong site"
  expect summary(format, "A Ba", record_of([("site", :text("A"))])) == "A-ba"
}

test "a declared lookalike is as close as a change of case" {
  expect summary(dept_and_serial(["1l", "5S"]), each("ABl12", "abl12")) == "AB-112 or ABL-12"
  expect summary(dept_and_serial(["1Il"]), "ABl12") == "AB-112 or ABI-12 or ABL-12"
}

test "the record chooses between a declared lookalike and a change of case" {
  format = dept_and_serial(["1l", "5S"])
  expect format.check("ABl12", dept_ab(112)) is :accepted(reading)
    and reading.spelling == "AB-112"
    and reading.corrections() == [Correction { position: 2, typed: 'l', meant: '1' }]
  expect summary(format, "ABl12", record_of([("dept", :text("ABL"))])) == "ABL-12"

  rest = each(0..100)
  expect summary(dept_and_serial(["1Il"]), "ABl{rest.zero_pad(2)}", dept_ab(100 + rest))
    == "AB-{100 + rest}"
}

test "a separator chooses between a declared lookalike and a change of case" {
  expect summary(dept_and_serial(["1l", "5S"]), "AB-l12") == "AB-112"
  expect summary(dept_and_serial(["1l", "5S"]), "ABl-12") == "ABL-12"
}

test "a lookalike of a character's other case loses to that case, whatever the record says" {
  format = dept_and_serial(["1l", "5S"])
  expect summary(format, "abs12") == "ABS-12"
  expect summary(format, "ABL12", dept_ab(112)) == "wrong dept, serial"
  expect summary(format, each("ABS12", "abs12"), dept_ab(512)) == "wrong dept, serial"
}

test "a listed spelling in the wrong case doesn't beat a declared lookalike" {
  layout = [Segment.one_of("category", ["A", "AL"]), Segment.number("serial", 2, 3)]
  format = Format(layout, ["1l"], "-")
  expect summary(format, "Al23") == "A-123 or AL-23"
  expect summary(format, "Al23", record_of([("category", :text("A"))])) == "A-123"
}

test "two splits are ambiguous if each keeps a character that the other replaces" {
  layout = [Segment.one_of("category", ["A", "ASB"]), Segment.text("batch", digits + "abc", 1, 3)]
  expect summary(Format(layout, ["5S"], "-"), "ASb1") == "A-5b1 or ASB-1"
}

test "a character that's kept beats a change of its case" {
  small = Segment.text("room", letters.lower_ascii(), 1, 2)
  expect summary(Format([Segment.text("site", letters, 1, 2), small], [], "-"), "ABc") == "AB-c"
}

test "a spelling that the code can't be doesn't hide an ambiguity" {
  layout = [Segment.one_of("category", ["A", "AI", "XL"]), Segment.number("serial", 2, 3)]
  format = Format(layout, ["1Il"], "-")
  expect summary(format, "Al23") == "A-123 or AI-23"
  expect summary(format, "Al23", record_of([("category", :text("A"))])) == "A-123"
}

test "a spelling that the code can't be doesn't hide a tie with another segment's change of case" {
  layout = [Segment.one_of("category", ["A", "AI", "XL"]), Segment.text("shelf", "LM", 1, 2)]
  format = Format(layout, ["1Il"], "-")
  expect summary(format, "AlM", record_of([("category", :text("AI"))])) == "AI-M"
  expect summary(format, "AlM") == "A-LM or AI-M"
}

test "splits that mean the same aren't ambiguous" {
  format = Format([Segment.number("row", 1, 2), Segment.number("bin", 1, 3, pad_to: 3)])
  expect summary(format, "0001") == "0001"
}

test "a code that can't be read names the segment" {
  expect summary(assets(), each("", "--", "PAR-24-A-1")) == "can't read site"
  expect summary(assets(), each("LON-2-4A1", "LON-248-A-1", "LON2XA1")) == "can't read year"
  expect summary(assets(), each("LON-24-B", "LON24B12345", "LON-24-B-1-2")) == "can't read serial"
}

test "a segment may have its own separator" {
  layout = [
    Segment.year("year").preceded_by("#"),
    Segment.text("category", letters, 1),
    Segment.number("serial", 3).preceded_by(""),
  ]

  expect summary(Format(layout, separator: "::"), each("24a-007", "#24::A007")) == "#24::A007"
}

test "a group that's too long is named, even if the format joins two other segments" {
  layout = [
    Segment.one_of("site", ["LON"]),
    Segment.year("year"),
    Segment.text("category", letters, 1),
    Segment.number("serial", 4).preceded_by(""),
  ]

  format = Format(layout, ["8B"], "-")
  expect summary(format, "LONN-24-A0042") == "can't read site"
  expect summary(format, each("LON-244-A0042", "LON-248-A0042")) == "can't read year"
  expect summary(format, each("LON-24-A004X", "LON-24A-004X")) == "can't read serial"
}

test "punctuation that's legal or a lookalike isn't a separator" {
  format = Format([Segment.text("shelf", "AB.", 3), Segment.number("bin", 2)], ["1/"], "-")
  expect summary(format, "A.B /2") == "A.B-12"
}

test "no other ASCII character is dropped, since it may be where a digit was smudged" {
  c = Char(u8(each(0..128)))
  is_accepted = assets().check("OSL24B{c}0042") is :accepted(_)
  expect is_accepted == " \t\n\u{b}\u{c}\r-/._".chars.has(c)
}

test "the widest numbers are read in full" {
  (alphabet, width, largest) =
    each((digits, 18, 999_999_999_999_999_999), ("01", 63, Int.max_value()))
  format = Format([Segment.number("serial", 1, width, alphabet: alphabet)])
  typed = alphabet.last_bytes(1).repeat(width)
  expect summary(format, typed, record_of([("serial", :number(largest))])) == typed

  other = each(largest - 1, Int.min_value())
  expect summary(format, typed, record_of([("serial", :number(other))])) == "wrong serial"
  expect summary(format, typed + "0") == "can't read serial"
}

test "a code with 3^40 readings still gets its exact verdict" {
  format = Format([Segment.text("key", letters + digits, 40)], ["1Il"])
  typed = "l".repeat(40)
  expect format.check(typed) is :ambiguous(found) and found.has_more and found.readings.size == 20
  expect summary(format, typed, record_of([("key", :text("1L".repeat(20)))])) == "1L".repeat(20)
  expect summary(format, typed, record_of([("key", :text("X".repeat(40)))])) == "wrong key"
}

test "a code with thousands of splits still gets its exact verdict" {
  format = Format(List.filled_by(8, i => Segment.number("{i}", 1, 4)), separator: "-")
  typed = "1".repeat(20)
  expect format.check(typed) is :ambiguous(found) and found.has_more

  known = List.filled_by(4, i => ("{i}", Value.number(1111)))
  expect summary(format, typed, record_of(known)) == "1111-1111-1111-1111-1-1-1-1"
  expect summary(format, typed, record_of(known + [("7", :number(2))])) == "wrong 7"
}

test "any text gets a verdict, and what's accepted is stable" (before: Text, after: Text) {
  format = assets()
  if format.check("{before}OSL24B7{after}") is :accepted(reading) {
    expect summary(format, reading.spelling) == reading.spelling
  }
}

test "a record that can't be checked is refused" {
  misspelled = record_of([("yaer", :year(2025))])
  expect assets().check("OSL24B7", misspelled) fails RecordError.unknown_segment("yaer")

  numbered = record_of([("year", :number(24))])
  expect assets().check("OSL24B7", numbered) fails RecordError.wrong_kind("year")
}

test "a record's error says which name is at fault" {
  expect "{RecordError.unknown_segment("yaer")}"
    == `the record has a value for "yaer", which isn't a segment`
  expect "{RecordError.wrong_kind("year")}"
    == `the record's value for "year" isn't the kind that the segment holds`
}

test "a format that makes no sense is refused" {
  year = Segment.year("year")
  expect Format([]) fails FormatError { flaw: :no_segments, .. }
  expect Format([year, year]) fails FormatError { flaw: :repeated_name, .. }
  expect Format([year, Segment.number("serial", 2)], ["1/"], each("0", "/")) fails FormatError {
    segment: "serial",
    flaw: :unclear_separator,
  }
}
