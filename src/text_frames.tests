import ./model

test "each encoding is read, with or without a terminator" {
  version = each(Version.all)
  expect decode(version, [0, 'n', 0xe9]) == "né"
  expect decode(version, [0, 'n', 0xe9, 0]) == "né"
  expect decode(version, [1, 0xff, 0xfe, 'n', 0, 0xe9, 0, 0, 0]) == "né"
  expect decode(version, [1, 0xfe, 0xff, 0, 'n', 0, 0xe9]) == "né"
  expect decode(version, [2, 0xd8, 0x3c, 0xdf, 0x99]) == "🎙"
  expect decode(version, [3, 'n', 0xc3, 0xa9, 0]) == "né"
  expect decode(version, [1, 0, 0]) == ""
}

test "every byte of Latin-1 text is read as in Windows-1252" {
  version = each(Version.all)
  for byte in 1..=255 {
    stored: List<u8> = ['a', u8(byte), 0xe9]
    expect (byte, decode(version, [0] + stored)) == (byte, model.from_windows_1252(stored))
  }
}

test "a zero ends the text in 2.3, and separates values in 2.4" {
  expect decode(:v2_3, [0, 'a', 0, 'b']) == "a"
  expect decode(:v2_4, [0, 'a', 0, 'b']) == "a / b"
  expect decode(:v2_4, [1, 0xff, 0xfe, 'a', 0, 0, 0, 0xfe, 0xff, 0, 'b']) == "a / b"
}

test "a 2.3 title in UTF-16 may be filled out with an odd number of zeros" {
  expect decode(:v2_3, [1, 0xff, 0xfe, 'a', 0, 0, 0, 0]) == "a"
}

test "invalid text is refused" {
  version = each(Version.all)
  expect decode(version, []) is none
  expect decode(version, [4, 'a']) is none
  expect decode(version, [3, 0xe9]) is none
  expect decode(version, [1, 'a', 0]) is none
  expect decode(version, [2, 0, 'a', 0]) is none
  expect decode(version, [2, 0xd8, 0x3c]) is none
}

test "only the version's own encodings are written" {
  expect encode(:v2_3, "né") == [0, 'n', 0xe9]
  expect encode(:v2_3, "n€") == [1, 0xff, 0xfe, 'n', 0, 0xac, 0x20]
  expect encode(:v2_3, "\u{92}") == [1, 0xff, 0xfe, 0x92, 0]
  expect encode(:v2_4, "né") == [3, 'n', 0xc3, 0xa9]
}

test "any text without a zero reads back" (version: Version, pieces: List<Char>) {
  var text = ""
  for piece in pieces {
    if Int(piece) != 0 { text.push_char(piece) }
  }

  expect decode(version, encode(version, text)) == text
}

// The text with its terminator, in each of the four encodings that can hold it.
fn terminated_bodies(text: Str) -> List<List<u8>> {
  units = utf_16_units(text) + [0]
  big_endian = units.flat_map(unit => copy unit.be_bytes()[..])
  little_endian = units.flat_map(unit => copy unit.le_bytes()[..])
  var bodies: List<List<u8>> = [
    [1, 0xff, 0xfe] + little_endian,
    [1, 0xfe, 0xff] + big_endian,
    [2] + big_endian,
    concat([[3], text, [0]]),
  ]
  if units.all(unit => unit is 0..=0x7f | 0x81 | 0x8d | 0x8f | 0x90 | 0x9d | 0xa0..=0xff) {
    bodies.push([0] + units.map(unit => u8(unit)))
  }

  bodies
}

test "in 2.3, nothing after the terminator matters" (pieces: List<Char>, after: List<u8>) {
  var text = ""
  for piece in pieces {
    if Int(piece) != 0 { text.push_char(piece) }
  }

  // In UTF-16, these have two zero bytes side by side that aren't a terminator.
  text += each("", "aĀa")
  for body in terminated_bodies(text) { expect decode(:v2_3, body + after) == text }
}
