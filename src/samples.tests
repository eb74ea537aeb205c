// Builds ID3v2 bytes for tests, straight from the standard and with none of the program's code.
// `major` is 3 or 4.

pub fn number(n: Int, base: Int = 256) -> List<u8> {
  [u8(n / base / base / base), u8(n / base / base % base), u8(n / base % base), u8(n % base)]
}

pub fn zeros(count: Size) -> List<u8> { List.filled(count, u8(0)) }

pub fn frame(major: Int, id: Str, body: [u8], flags: Int = 0) -> List<u8> {
  concat([id, number(body.size, if major == 4 { 128 } else { 256 }), number(flags)[2..], body])
}
