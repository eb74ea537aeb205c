// Frames, both at the top of a tag and nested in a chapter or a table of contents. A frame that was
// read keeps its exact bytes, header included, and is written back by copying them.
import ./refusal { Refusal }
import ./sizes { StoredSize, Version }

// Four bytes of ID, four of size and two of flags.
const header_size = 10

// The flags that say how a frame's body is stored.
const format_flags: u16 = 0x00ff

pub type Frame { pub readonly bytes: List<u8> } where bytes.size >= header_size

// Frames in a row, and the number of zero bytes after them.
pub data Run { frames: List<Frame> = [], padding: Size = 0 }

pub fn Frame.new(version: Version, id: [u8], flags: u16, body: [u8]) -> Frame {
  require id.size == 4

  size = StoredSize.of(body.size) else fail too_large()
  var bytes = copy id
  bytes.extend(version.write_frame_size(size))
  bytes.put_be16(flags)
  bytes.extend(body)
  Frame { bytes }
}

pub fn too_large() -> Refusal {
  :unsafe("the tag would outgrow the 256 MiB that ID3v2 allows")
}

pub fn Frame.has_id(self, id: [u8]) -> Bool { @bytes[..4] == id }

pub fn Frame.flags(self) -> u16 { (u16(@bytes[8]) << 8) | u16(@bytes[9]) }

pub fn Frame.body(self) -> [u8] { @bytes[header_size..] }

// The body of a frame whose contents we need. `name` says which frame it is, for messages.
pub fn Frame.contents(self, name: Str) -> List<u8> {
  if (@flags() & format_flags) != 0 {
    fail Refusal.unsupported("{name} is compressed, encrypted or stored in another special way")
  }

  @body()
}

// Returns a frame that holds `contents`, to take the place of `original` if there is one.
pub fn revise(version: Version, id: [u8], original: Frame?, contents: [u8]) -> Frame {
  require id.size == 4

  frame = original else return Frame(version, id, 0, contents)
  if frame.body() == contents { return frame }

  // The standard asks whoever changes a read-only frame to clear that flag.
  read_only_flag: u16 = if version == :v2_3 { 0x2000 } else { 0x1000 }
  Frame(version, id, frame.flags() & ~read_only_flag, contents)
}

// Splits all of `bytes` into frames and padding. `place` names what holds them, for messages.
pub fn read(version: Version, bytes: [u8], place: Str) -> Run {
  var frames = List<Frame>(), at = 0
  while at < bytes.size and bytes[at] != 0 {
    frame = read_first(version, bytes[at..], "frame {frames.size + 1} of {place}")
    at += frame.bytes.size
    frames.push(frame)
  }

  // Anything else here could be frames that a wrong size has hidden, so it mustn't be overwritten.
  if bytes[at..].any(byte => byte != 0) {
    fail Refusal.damaged("{place} has data in its padding, so one of its sizes may be wrong")
  }

  Run { frames, padding: bytes.size - at }
}

fn read_first(version: Version, bytes: [u8], name: Str) -> Frame {
  if bytes.size < header_size { fail Refusal.damaged("{name} is cut off inside its header") }
  if not bytes[..4].all(byte => byte is 'A'..='Z' | '0'..='9') {
    fail Refusal.damaged("{name} has no valid ID, so a size before it may be wrong")
  }

  id = bytes[..4].utf8_lossy()
  size = version.read_frame_size(bytes[4..8])
    else fail Refusal.damaged("the size of {name} ({id}) isn't in seven bits per byte")
  left = bytes.size - header_size
  if size > left {
    fail Refusal.damaged("{name} ({id}) needs {size} bytes, but has {left}")
  }

  Frame { bytes: bytes[..header_size + size] }
}

pub fn write(edit out: List<u8>, frames: [Frame]) {
  for frame in frames { out.extend(frame.bytes) }
}
