// The two ways that ID3v2 writes a size in four bytes. No other module knows how either works.

pub table Version | major: u8 | title: Str {
  v2_3            | 3         | "ID3v2.3"
  v2_4            | 4         | "ID3v2.4"
}

// The most that four bytes of seven bits can say. It limits the tag, and so every frame in it.
pub const max_size = 268_435_455

pub type StoredSize = Int where 0 <= it <= max_size

// What a field of seven bits per byte says, or none if it isn't one.
pub spec fn synchsafe_value(field: [u8]) -> Int? {
  if field.size != 4 or field[0] >= 128 or field[1] >= 128 or field[2] >= 128 or field[3] >= 128 {
    return none
  }

  ((field[0] * 128 + field[1]) * 128 + field[2]) * 128 + field[3]
}

// What a frame's size field says: an ordinary integer in 2.3, and seven bits per byte in 2.4.
pub spec fn frame_size_value(version: Version, field: [u8]) -> Int? {
  if field.size != 4 { return none }
  match version {
    :v2_3 => ((field[0] * 256 + field[1]) * 256 + field[2]) * 256 + field[3]
    :v2_4 => synchsafe_value(field)
  }
}

// Returns none if a byte has its high bit set.
pub fn read_synchsafe(field: [u8]) -> StoredSize? {
  require field.size == 4
  claim result == synchsafe_value(field)

  if (field[0] | field[1] | field[2] | field[3]) >= 0x80 { return none }
  (Int(field[0]) << 21) + (Int(field[1]) << 14) + (Int(field[2]) << 7) + Int(field[3])
}

pub fn write_synchsafe(size: StoredSize) -> [u8; 4] {
  claim synchsafe_value(result) == size

  [u8(size >> 21), u8((size >> 14) & 0x7f), u8((size >> 7) & 0x7f), u8(size & 0x7f)]
}

pub fn Version.read_frame_size(self, field: [u8]) -> Size? {
  require field.size == 4
  claim result == frame_size_value(self, field)

  match self {
    :v2_3 => Int(try field.be32(0))
    :v2_4 => try read_synchsafe(field)
  }
}

pub fn Version.write_frame_size(self, size: StoredSize) -> [u8; 4] {
  claim frame_size_value(self, result) == size

  match self {
    :v2_3 => u32(size).be_bytes()
    :v2_4 => write_synchsafe(size)
  }
}

// The standard's own example is 257.
expect write_synchsafe(257) == [0, 0, 2, 1]
expect Version.v2_3.write_frame_size(257) == [0, 0, 1, 1]
expect Version.v2_4.write_frame_size(max_size) == [0x7f, 0x7f, 0x7f, 0x7f]
expect Version.v2_3.read_frame_size([0, 0, 0, 200]) == 200
expect Version.v2_4.read_frame_size([0, 0, 0, 200]) is none
