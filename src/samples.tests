// Builds ID3v2 bytes for tests, straight from the standard and with none of the program's code.
// `major` is 3 or 4.

pub fn number(n: Int, base: Int = 256) -> List<u8> {
  [u8(n / base / base / base), u8(n / base / base % base), u8(n / base % base), u8(n % base)]
}

pub fn zeros(count: Size) -> List<u8> { List.filled(count, u8(0)) }

pub fn frame(major: Int, id: Str, body: [u8], flags: Int = 0) -> List<u8> {
  concat([id, number(body.size, if major == 4 { 128 } else { 256 }), number(flags)[2..], body])
}

// `body` is everything between the header and the footer.
pub fn tag(major: Int, body: [u8], flags: u8 = 0) -> List<u8> {
  fields = [u8(major), 0, flags] + number(body.size, 128)
  footer = if (flags & 0x10) != 0 { concat(["3DI", fields]) } else { zeros(0) }
  concat(["ID3", fields, body, footer])
}

// The start of an MP3 stream, with bytes that could be mistaken for a tag's.
pub fn audio() -> List<u8> { concat([[0xff, 0xfb, 0x90, 0, 0, 0], "CHAP ID3", [0xff, 0]]) }
