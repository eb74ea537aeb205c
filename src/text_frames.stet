// The body of a text frame, such as a title: one byte that names an encoding, and then the text.
import ./sizes { Version }

const latin_1: u8 = 0
const utf_16_with_mark: u8 = 1
const utf_16_big_endian: u8 = 2
const utf_8: u8 = 3

// The bytes 0x80 to 0x9F in Windows-1252. The five that it leaves undefined are as in Latin-1.
const windows_chars: List<Char> =
  "€\u{81}‚ƒ„…†‡ˆ‰Š‹Œ\u{8d}Ž\u{8f}\u{90}‘’“”•–—˜™š›œ\u{9d}žŸ".char_list()

// The text as it's shown, or none if the body isn't valid text.
pub fn decode(version: Version, body: [u8]) -> Text? { (try values(version, body)).join(" / ") }

// Returns none if the body isn't valid text. Encodings 2 and 3 belong to 2.4, but they're read in
// 2.3 too, since many programs write them there and their meaning is clear.
pub fn values(version: Version, body: [u8]) -> List<Text>? {
  encoding = try body.first()

  // A zero ends the text in 2.3, whatever comes after it. In 2.4 it separates several values.
  stored = if version == :v2_3 { before_terminator(encoding, body[1..]) } else { body[1..] }
  text = if encoding == latin_1 {
    decode_windows_1252(stored)
  } else if encoding == utf_16_with_mark or encoding == utf_16_big_endian {
    try decode_utf_16(stored, has_marks: encoding == utf_16_with_mark)
  } else if encoding == utf_8 {
    copy (try stored.utf8())
  } else {
    return none
  }

  text.split(0).filter(value => not value.is_empty()).map(value => copy value)
}

fn before_terminator(encoding: u8, stored: [u8]) -> [u8] {
  if encoding != utf_16_with_mark and encoding != utf_16_big_endian { return stored.cut(0).0 }

  for at in 0..stored.size by 2 {
    if stored.be16(at) == 0 { return stored[..at] }
  }

  stored
}

// Windows programs call this Latin-1, though that has only control characters where the two differ.
fn decode_windows_1252(stored: [u8]) -> Text {
  if not stored.any(byte => byte is 0x80..=0x9f) { return Text.from_latin1(stored) }

  var text = ""
  for byte in stored {
    text.push_char(windows_chars.get(Int(byte) - 0x80) else Char(byte))
  }

  text
}

// With `has_marks`, each value begins with a byte-order mark, though a later one may leave it out.
fn decode_utf_16(stored: [u8], has_marks: Bool) -> Text? {
  if stored.size % 2 != 0 { return none }

  var units = List<u16>(), starts_value = true
  var is_big_endian: Bool? = if has_marks { none } else { true }
  for pair in stored.chunks(2) {
    unit = try pair.be16(0)
    if has_marks and starts_value and unit is 0xfeff | 0xfffe {
      is_big_endian = unit == 0xfeff
    } else {
      units.push(if unit == 0 or (try is_big_endian) { unit } else { unit.swap_bytes() })
    }

    starts_value = unit == 0
  }

  // Half of a surrogate pair is decoded as U+FFFD, and so doesn't convert back.
  text = Text.from_utf16(units)
  if utf_16_units(text) == units { text } else { none }
}

fn utf_16_units(text: Str) -> List<u16> {
  var units = List<u16>()
  units.extend_utf16(text)
  units
}

// Uses UTF-8 in 2.4. Version 2.3 has none, so it gets Latin-1 where that will do, or else UTF-16.
pub fn encode(version: Version, text: Str) -> List<u8> {
  if version == :v2_4 { return concat([[utf_8], text]) }

  units = utf_16_units(text)
  if units.all(unit => unit is 0..=0x7f | 0xa0..=0xff) {
    return concat([[latin_1], units.map(unit => u8(unit))])
  }

  var body: List<u8> = [utf_16_with_mark, 0xff, 0xfe]
  for unit in units { body.put_le16(unit) }
  body
}
