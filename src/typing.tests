// These are written out, so that the test doesn't share the code's idea of a space or a dash.
const spaces = "\t\n\u{b}\u{c}\r \u{85}\u{a0}\u{1680}\u{2028}\u{2029}\u{202f}\u{205f}\u{3000}"

const dashes: [u32] = [
  0x2d, 0x58a, 0x5be, 0x1400, 0x1806, 0x2010, 0x2011, 0x2012, 0x2013, 0x2014, 0x2015, 0x2e17,
  0x2e1a, 0x2e3a, 0x2e3b, 0x2e40, 0x2e5d, 0x301c, 0x3030, 0x30a0, 0xfe31, 0xfe32, 0xfe58, 0xfe63,
  0xff0d, 0x10d6e, 0x10ead,
]

test "of all the characters, only spaces, dashes and three others separate any code" {
  var expected = Set.of("{spaces}/._".char_list().map(c => u32(c)))
  expected.extend(dashes)
  for space in 0x2000..=0x200a { expected.add(u32(space)) }

  for point in 0..=0x10ffff {
    c = Char.of(u32(point)) else continue
    expect is_common_separator(c) == expected.has(u32(point))
  }
}
