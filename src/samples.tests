// Builds ID3v2 bytes for tests, straight from the standard and with none of the program's code.
// `major` is 3 or 4.

pub fn number(n: Int, base: Int = 256) -> List<u8> {
  [u8(n / base / base / base), u8(n / base / base % base), u8(n / base % base), u8(n % base)]
}

pub fn zeros(count: Size) -> List<u8> { List.filled(count, u8(0)) }

pub fn frame(major: Int, id: Str, body: [u8], flags: Int = 0) -> List<u8> {
  concat([id, number(body.size, if major == 4 { 128 } else { 256 }), number(flags)[2..], body])
}

// `body` is everything between the header and the footer.
pub fn tag(major: Int, body: [u8], flags: u8 = 0) -> List<u8> {
  fields = [u8(major), 0, flags] + number(body.size, 128)
  footer = if (flags & 0x10) != 0 { concat(["3DI", fields]) } else { zeros(0) }
  concat(["ID3", fields, body, footer])
}

// The start of an MP3 stream, with bytes that could be mistaken for a tag's.
pub fn audio() -> List<u8> { concat([[0xff, 0xfb, 0x90, 0, 0, 0], "CHAP ID3", [0xff, 0]]) }

// A title of ASCII text, in the encoding that the program writes for this version.
pub fn title(major: Int, text: Str) -> List<u8> {
  frame(major, "TIT2", concat([[u8(if major == 4 { 3 } else { 0 })], text]))
}

// A frame that the program doesn't know. It's long enough for the versions' sizes to differ.
pub fn picture(major: Int) -> List<u8> {
  frame(major, "APIC", List.filled_by(300, i => u8.wrap(255 - i)), flags: 0x4000)
}

// A chapter's web address, which the program doesn't know either.
pub fn link(major: Int) -> List<u8> {
  frame(major, "WXXX", concat([zeros(2), "https://example.com/news"]))
}

pub fn chap(
  major: Int,
  id: Str,
  start: Int,
  end: Int,
  nested: [u8] = [],
  offsets: (Int, Int) = (0xffff_ffff, 0xffff_ffff),
) -> List<u8> {
  numbers = number(start) + number(end) + number(offsets.0) + number(offsets.1)
  frame(major, "CHAP", concat([id, [0], numbers, nested]))
}

// `entries` are separated by spaces. In `flags`, 2 means top-level and 1 means ordered.
pub fn ctoc(major: Int, id: Str, entries: Str, nested: [u8] = [], flags: u8 = 3) -> List<u8> {
  names = entries.words().map(name => concat([name, [0]]))
  frame(major, "CTOC", concat([id, [0, flags, u8(names.size)], names.flat_map(n => n), nested]))
}
