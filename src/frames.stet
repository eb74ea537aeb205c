// Frames, both at the top of a tag and nested in a chapter or a table of contents. A frame that was
// read keeps its exact bytes, header included, and is written back by copying them.
import ./refusal { Refusal }
import ./sizes { StoredSize, Version }

// Four bytes of ID, four of size and two of flags.
pub const header_size = 10

// What a frame's flags mean in each version. The low byte says how its body is stored.
table Flag         | in_2_3: u16 | in_2_4: u16 {
  read_only        | 0x2000      | 0x1000
  compressed       | 0x0080      | 0x0008
  encrypted        | 0x0040      | 0x0004
  grouped          | 0x0020      | 0x0040
  unsynchronised   | 0           | 0x0002
  has_data_length  | 0           | 0x0001
  undefined_format | 0x001f      | 0x00b0
  any_format       | 0x00ff      | 0x00ff
}

fn Flag.mask(self, version: Version) -> u16 {
  if version == :v2_3 { @in_2_3 } else { @in_2_4 }
}

pub type Frame { pub readonly bytes: List<u8> } where bytes.size >= header_size

// Frames in a row, and the number of zero bytes after them.
pub data Run { frames: List<Frame> = [], padding: Size = 0 }

// The bytes of these frames, one after another.
pub spec fn joined(frames: [Frame]) -> List<u8> { frames.flat_map(frame => frame.bytes) }

pub proof fn no_frame_is_empty(frames: [Frame]) {
  claim joined(frames).size >= frames.size

  if frames.size > 0 { no_frame_is_empty(frames[..frames.size - 1]) }
}

// Read as `version` says, the frame's size field gives the size of its body.
pub spec fn is_sized(version: Version, frame: Frame) -> Bool {
  sizes.frame_size_value(version, frame.bytes[4..8]) == frame.bytes.size - 10
}

pub spec fn is_frame_id(id: [u8]) -> Bool {
  every byte in id { 'A' <= byte <= 'Z' or '0' <= byte <= '9' }
}

pub spec fn is_valid(version: Version, frame: Frame) -> Bool {
  is_frame_id(frame.bytes[..4]) and is_sized(version, frame)
}

pub spec fn is_chap_or_ctoc(frame: Frame) -> Bool {
  frame.bytes[..4] == "CHAP".bytes or frame.bytes[..4] == "CTOC".bytes
}

// `bytes` are exactly these frames, each as long as it says, and then nothing but zeros.
pub spec fn splits_into(version: Version, bytes: [u8], frames: [Frame]) -> Bool {
  bytes.starts_with(joined(frames))
    and (every frame in frames { is_valid(version, frame) })
    and (every at in joined(frames).size..bytes.size { bytes[at] == 0 })
}

spec fn resynchronised(stored: [u8]) -> List<u8> {
  claim result.size <= stored.size

  last = stored.last() else return []
  before = stored[..stored.size - 1]
  if last == 0 and before.last() == 0xff {
    resynchronised(before)
  } else {
    resynchronised(before) + [last]
  }
}

// What a frame holds, or none if it can't be read. For most frames, that's just the body.
pub spec fn held(version: Version, frame: Frame) -> List<u8>? {
  opaque

  claim if frame.bytes[9] == 0 { result == frame.bytes[10..] }
  claim if result is some(contents) { contents.size <= frame.bytes.size }

  format = frame.bytes[9]
  (unreadable, grouped) = if version == :v2_3 { (u8(0xdf), u8(0x20)) } else { (u8(0xbc), u8(0x40)) }
  if (format & unreadable) != 0 { return none }

  body = if (format & 2) != 0 { resynchronised(frame.bytes[10..]) } else { frame.bytes[10..] }
  skipped = (if (format & grouped) != 0 { 1 } else { 0 }) + if (format & 1) != 0 { 4 } else { 0 }
  if body.size < skipped { none } else { body[skipped..] }
}

pub fn Frame.new(version: Version, id: [u8], flags: u16, body: [u8]) -> Frame {
  require id.size == 4
  claim succeeds == (body.size <= 268_435_455)
  claim if succeeds {
    is_sized(version, result)
      and result.bytes[..4] == id
      and result.bytes[10..] == body
      and result.bytes[8] == flags / 256
      and result.bytes[9] == flags % 256
  }

  size = StoredSize.of(body.size) else fail too_large()
  var bytes = copy id
  bytes.extend(version.write_frame_size(size))
  bytes.put_be16(flags)
  bytes.extend(body)
  Frame { bytes }
}

pub fn too_large() -> Refusal {
  :unsafe("the tag would outgrow the 256 MiB that ID3v2 allows")
}

pub fn Frame.has_id(self, id: [u8]) -> Bool { @bytes[..4] == id }

// Whether it's a chapter or a table of contents.
pub fn is_outline_frame(frame: Frame) -> Bool { frame.has_id("CHAP") or frame.has_id("CTOC") }

pub fn Frame.flags(self) -> u16 { (u16(@bytes[8]) << 8) | u16(@bytes[9]) }

pub fn Frame.body(self) -> [u8] { @bytes[header_size..] }

fn Frame.has(self, flag: Flag, version: Version) -> Bool { (@flags() & flag.mask(version)) != 0 }

// What a frame holds, once the way that it's stored is undone. `name` is for messages.
pub fn Frame.contents(self, version: Version, name: Str) -> List<u8> {
  claim succeeds == (held(version, self) is not none)
  claim if succeeds { held(version, self) == result }

  if @has(:compressed, version) { fail Refusal.unsupported("{name} is compressed") }
  if @has(:encrypted, version) { fail Refusal.unsupported("{name} is encrypted") }
  if @has(:undefined_format, version) {
    fail Refusal.unsupported("{name} has a flag that {version.title} doesn't define")
  }

  var contents = if @has(:unsynchronised, version) { resynchronise(@body()) } else { copy @body() }
  group_size = if @has(:grouped, version) { 1 } else { 0 }
  prefix_size = group_size + if @has(:has_data_length, version) { 4 } else { 0 }
  if contents.size < prefix_size { fail Refusal.damaged("{name} is too short for its flags") }
  contents.remove_range(0, prefix_size)
  contents
}

// A 2.4 tag's header can say this of all its frames, whatever their own flags are.
pub fn Frame.mark_unsynchronised(edit self) { @bytes[9] |= u8(Flag.unsynchronised.in_2_4) }

// Undoes unsynchronisation, which puts a zero after 0xff so that no part of a tag looks like audio.
pub fn resynchronise(stored: [u8]) -> List<u8> {
  claim result == resynchronised(stored)

  var plain = List<u8>()
  for at, byte in stored {
    if not (byte == 0 and at > 0 and stored[at - 1] == 0xff) { plain.push(byte) }
  }

  plain
}

// The size of what `revise` returns. A frame that's stored in a special way can only be kept.
pub spec fn revised_size(original: Frame?, contents_size: Int) -> Int {
  if original is some(frame) and frame.bytes[9] != 0 {
    frame.bytes.size
  } else {
    10 + contents_size
  }
}

// Returns a frame that holds `contents`, to take the place of `original` if there is one.
pub fn revise(version: Version, id: [u8], original: Frame?, contents: [u8], name: Str) -> Frame {
  require id.size == 4
  claim if succeeds {
    result == original or (is_sized(version, result) and result.body() == contents)
  }

  claim if succeeds {
    held(version, result) == contents and (result == original or result.bytes[..4] == id)
  }

  claim if succeeds { result.bytes.size == revised_size(original, contents.size) }

  frame = original else return Frame(version, id, 0, contents)
  if frame.contents(version, name) == contents { return frame }

  // A group may be signed, and we write neither of the other forms.
  if frame.has(:any_format, version) {
    fail Refusal.unsafe("{name} is grouped, unsynchronised or stored with a data length")
  }

  // The standard asks whoever changes a read-only frame to clear that flag.
  Frame(version, id, frame.flags() & ~Flag.read_only.mask(version), contents)
}

// Splits all of `bytes` into frames and padding. `place` names what holds them, for messages.
pub fn read(version: Version, bytes: [u8], place: Str) -> Run {
  claim if succeeds {
    splits_into(version, bytes, result.frames)
      and joined(result.frames).size + result.padding == bytes.size
  }

  // Any row of valid frames is accepted, and is split just where it was joined.
  claim every row: List<Frame> {
    if splits_into(version, bytes, row) { succeeds and result.frames == row }
  }

  var frames = List<Frame>(), at = 0
  while at < bytes.size and bytes[at] != 0 {
    invariant at <= bytes.size and bytes[..at] == joined(frames)
    invariant every row: List<Frame> {
      if splits_into(version, bytes, row) { frames.is_prefix_of(row) }
    }

    prove every row: List<Frame> {
      if splits_into(version, bytes, row) {
        frames.size < row.size
          and is_valid(version, row[frames.size])
          and bytes[at..].starts_with(row[frames.size].bytes)
      }
    }

    frame = read_first(version, bytes[at..], frames.size + 1, place)
    at += frame.bytes.size
    frames.push(frame)
  }

  prove every row: List<Frame> {
    if splits_into(version, bytes, row) { frames == row }
  } by {
    what_comes_next(version, bytes, row, frames.size)
  }

  // Anything else here could be frames that a wrong size has hidden, so it mustn't be overwritten.
  if bytes[at..].any(byte => byte != 0) {
    fail Refusal.damaged("{place} has data in its padding, so one of its sizes may be wrong")
  }

  Run { frames, padding: bytes.size - at }
}

// After the first `count` frames of a row comes its next frame, or else its padding.
proof fn what_comes_next(version: Version, bytes: [u8], row: [Frame], count: Int) {
  require splits_into(version, bytes, row), 0 <= count <= row.size

  spec at = joined(row[..count]).size
  claim if count < row.size {
    at < bytes.size and bytes[at] != 0 and bytes[at..].starts_with(row[count].bytes)
  } else {
    at == bytes.size or bytes[at] == 0
  }

  if count < row.size { prove row == row[..count] + [row[count]] + row[count + 1..] }
}

// `number` and `place` are only joined for a message, since `place` may hold a very long ID.
fn read_first(version: Version, bytes: [u8], number: Int, place: Str) -> Frame {
  claim if succeeds {
    bytes.starts_with(result.bytes) and is_valid(version, result)
  }

  claim every frame: Frame {
    if is_valid(version, frame) and bytes.starts_with(frame.bytes) { succeeds and result == frame }
  }

  if bytes.size < header_size {
    fail Refusal.damaged("frame {number} of {place} is cut off inside its header")
  }

  if not is_valid_id(bytes[..4]) {
    fail Refusal.damaged(
      "frame {number} of {place} has no valid ID, so a size before it may be wrong"
    )
  }

  id = bytes[..4].utf8_lossy()
  size = version.read_frame_size(bytes[4..8]) else fail Refusal.damaged(
    "the size of frame {number} of {place} ({id}) isn't in seven bits per byte"
  )
  left = bytes.size - header_size
  if size > left {
    fail Refusal.damaged("frame {number} of {place} ({id}) needs {size} bytes, but has {left}")
  }

  Frame { bytes: bytes[..header_size + size] }
}

fn is_valid_id(id: [u8]) -> Bool {
  claim result == is_frame_id(id)

  id.all(byte => byte is 'A'..='Z' | '0'..='9')
}

// If `bytes` start with what could be a frame's header, returns the size of that whole frame.
pub fn announced_size(version: Version, bytes: [u8]) -> Size? {
  if bytes.size < header_size or not is_valid_id(bytes[..4]) { return none }
  header_size + try StoredSize.of(try version.read_frame_size(bytes[4..8]))
}

pub fn write(edit out: List<u8>, frames: [Frame]) {
  claim out == old out + joined(frames)

  for frame in frames { out.extend(frame.bytes) }
}
