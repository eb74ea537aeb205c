// The tag as a whole: a header, perhaps an extended header, frames, padding and perhaps a footer.
import ./frames { Frame }
import ./refusal { Refusal }
import ./sizes { StoredSize, Version }

pub const header_size = 10

const unsynchronised_flag: u8 = 0x80
const extended_header_flag: u8 = 0x40
const footer_flag: u8 = 0x10

// A tag that has to grow gets this much padding, so that the next few edits needn't move the audio.
const spare_room = 1024

// WAV, AIFF, AAC, True Audio, Musepack and an APE tag begin with what looks like a frame's ID.
const other_formats: List<Text> = ["RIFF", "FORM", "ADIF", "TTA1", "MPCK", "APET"]

// `size` counts what lies between the header and the footer.
pub data Header { version: Version, revision: u8, flags: u8, size: StoredSize }

// `extended` is the whole extended header, or empty. `audio_start` is where the tag ends.
pub data Tag { header: Header, extended: List<u8>, frames: List<Frame>, audio_start: Size }

// Where the standard says that the audio starts: after the tag and its footer, if there's a tag.
pub spec fn tag_end(file: [u8]) -> Int {
  if file.size < 10 or file[..3] != "ID3".bytes { return 0 }
  10 + (sizes.synchsafe_value(file[6..10]) else 0) + if (file[5] & 0x10) != 0 { 10 } else { 0 }
}

// Where the frames start in a tag's body, or none if its extended header can't be right.
spec fn first_frame_at(version: Version, flags: u8, body: [u8]) -> Int? {
  if (flags & 0x40) == 0 { return 0 }
  if body.size < 4 { return none }
  declared = try sizes.frame_size_value(version, body[..4])
  end = if version == :v2_3 { declared + 4 } else { declared }
  if declared >= 6 and end <= body.size and has_size_for_its_flags(version, body[..end]) {
    end
  } else {
    none
  }
}

spec fn are_defined(version: Version, flags: u8) -> Bool {
  (flags & 0x0f) == 0 and (version == :v2_4 or (flags & 0x10) == 0)
}

// If `bytes` are just one tag, which isn't unsynchronised, this is its frames and its padding.
pub spec fn frame_area(version: Version, bytes: [u8]) -> [u8]? {
  if bytes.size < 10 or tag_end(bytes) != bytes.size or bytes[3] != version.major { return none }
  flags = bytes[5]
  if not are_defined(version, flags) or (flags & 0x80) != 0 { return none }

  body = bytes[10..10 + try sizes.synchsafe_value(bytes[6..10])]
  if (flags & 0x10) != 0 and bytes[10 + body.size..] != "3DI".bytes + bytes[3..10] { return none }
  body[try first_frame_at(version, flags, body)..]
}

// What comes after a tag starts with a whole frame, or with that tag's footer.
pub spec fn is_left_out(version: Version, revision: u8, flags: u8, after: [u8]) -> Bool {
  if after.size < 10 { return false }
  if after[..6] == "3DI".bytes + [version.major, revision, flags | 0x10] { return true }
  frames.is_frame_id(after[..4])
    and sizes.frame_size_value(version, after[4..8]) is some(size)
    and size <= min(after.size - 10, 268_435_455)
    and not other_formats.any(marker => after.starts_with(marker))
}

// The file starts with a sound tag of this version, which has just these frames.
pub spec fn has_tag(file: [u8], version: Version, row: [Frame]) -> Bool {
  end = tag_end(file)
  10 <= end <= file.size
    and frame_area(version, file[..end]) is some(area)
    and frames.splits_into(version, area, row)
    and not is_left_out(version, file[4], file[5], file[end..])
}

// The header's flags are its version's, and agree with the extended header.
pub spec fn Tag.has_valid_headers(self) -> Bool {
  are_defined(@header.version, @header.flags)
    and first_frame_at(@header.version, @header.flags, @extended) == @extended.size
}

// A tag keeps its size while its frames fit, and otherwise grows. One with a footer fits exactly.
pub spec fn Tag.size_to_hold(self, frames_size: Int) -> Int {
  used = @extended.size + frames_size
  if (@header.flags & 0x10) != 0 { return 20 + used }
  10 + if used <= @header.size { @header.size } else { min(used + 1024, 268_435_455) }
}

fn Header.has(self, flag: u8) -> Bool { (@flags & flag) != 0 }

// The number of bytes that the whole tag takes up.
pub fn Header.tag_size(self) -> Size {
  header_size + @size + if @has(footer_flag) { header_size } else { 0 }
}

// The footer repeats the header, with "3DI" as its marker in place of "ID3".
fn Header.bytes(self, marker: [u8]) -> List<u8> {
  var out = copy marker
  out.extend([@version.major, @revision, @flags])
  out.extend(sizes.write_synchsafe(@size))
  out
}

// Returns none if the file doesn't start with a tag.
pub fn read_header(file: [u8]) -> Header? {
  if not file.starts_with("ID3") { return none }
  if file.size < header_size {
    fail Refusal.damaged("the file ends inside the tag's header")
  }

  version: Version = match file[3] {
    3 => :v2_3
    4 => :v2_4
    else => fail Refusal.unsupported("the tag is ID3v2.{file[3]}, and not 2.3 or 2.4")
  }

  flags = file[5]
  undefined_flags: u8 = if version == :v2_3 { 0x1f } else { 0x0f }
  if (flags & undefined_flags) != 0 {
    fail Refusal.unsupported("the tag has a flag that {version.title} doesn't define")
  }

  size = sizes.read_synchsafe(file[6..10])
    else fail Refusal.damaged("the tag's size isn't in seven bits per byte")
  Header { version, revision: file[4], flags, size }
}

// How much of a file `read` needs, as far as `start`, the part that's at hand, can tell: the tag,
// and enough after it to see whether a frame follows.
pub fn bytes_needed(start: [u8]) -> Int {
  header = read_header(start) else return header_size
  after = start.slice(header.tag_size(), start.size) else []
  header.tag_size() + (stray_frame_size(header.version, after) else frames.header_size)
}

// If what comes after the tag starts like a frame, returns the size of that frame.
fn stray_frame_size(version: Version, after: [u8]) -> Size? {
  if other_formats.any(marker => after.starts_with(marker)) { return none }
  frames.announced_size(version, after)
}

// A tag whose size stops short between two frames is sound in itself. Only what follows it shows
// the damage, and an edit would leave that between the new tag and the audio.
fn check_nothing_is_left_out(header: Header, after: [u8]) {
  claim fails == is_left_out(header.version, header.revision, header.flags, after)

  if stray_frame_size(header.version, after) is some(size) and size <= after.size {
    id = after[..4].utf8_lossy()
    fail Refusal.damaged("a frame ({id}) comes after its end, so its size may be too small")
  }

  // Its size isn't compared, or an edit that changed the size could make a good file a damaged one.
  footer = Header { ..header, flags: header.flags | footer_flag }.bytes("3DI")
  if after.size >= header_size and after[..6] == footer[..6] {
    fail Refusal.damaged("it has a footer that its header leaves out")
  }
}

// Reads the tag at the start of `file`, which needn't go on past `bytes_needed`.
pub fn read(file: [u8]) -> Tag? {
  claim if succeeds {
    tag_end(file) == (result?.audio_start else 0) and tag_end(file) <= file.size
  }

  // No frame is skipped or altered, and each size is read as the file's version byte says.
  claim if succeeds and result is some(tag) {
    tag.header.version.major == file[3]
      and tag.header.flags == file[5]
      and if (file[5] & 0x80) == 0 {
        frames.splits_into(
          tag.header.version,
          file[10 + tag.extended.size..10 + tag.header.size],
          tag.frames,
        )
      }
  }

  // A tag whose size stops short of one of its frames is never taken for a good one.
  claim if succeeds and result is some(tag) {
    not is_left_out(tag.header.version, file[4], file[5], file[tag_end(file)..])
  }

  // Unless it's unsynchronised, a tag is read just when it's sound.
  claim if succeeds and result is some(tag) and (tag.header.flags & 0x80) == 0 {
    has_tag(file, tag.header.version, tag.frames)
      and tag.has_valid_headers()
      and tag.header.revision == file[4]
  }

  claim every version: Version {
    every row: List<Frame> {
      if has_tag(file, version, row) {
        succeeds and result is some(tag) and tag.header.version == version and tag.frames == row
      }
    }
  }

  header = try read_header(file)
  audio_start = header.tag_size()
  if audio_start > file.size {
    fail Refusal.damaged("it needs {audio_start} bytes, but the file has {file.size}")
  }

  body_end = header_size + header.size
  if header.has(footer_flag) and file[body_end..audio_start] != header.bytes("3DI") {
    fail Refusal.damaged("its footer doesn't match its header")
  }

  // In 2.3 the tag is unsynchronised as a whole. In 2.4 each frame's body is.
  stored = file[header_size..body_end]
  is_whole = header.has(unsynchronised_flag) and header.version == :v2_3
  body = if is_whole { frames.resynchronise(stored) } else { copy stored }
  frames_start = if header.has(extended_header_flag) {
    extended_size(header.version, body)
  } else {
    0
  }

  var run = frames.read(header.version, body[frames_start..], "the tag")
  if header.has(unsynchronised_flag) and not is_whole {
    for edit frame in run.frames { frame.mark_unsynchronised() }
  }

  check_nothing_is_left_out(header, file[audio_start..])
  Tag { header, extended: body[..frames_start], frames: run.frames, audio_start }
}

// In 2.3, an extended header's size leaves out its own four bytes. In 2.4, it includes them.
fn extended_size(version: Version, body: [u8]) -> Size {
  claim succeeds == (first_frame_at(version, 0x40, body) is not none)
  claim if succeeds {
    result <= body.size and first_frame_at(version, 0x40, body) == result
  }

  if body.size >= 4 and version.read_frame_size(body[..4]) is some(declared) {
    size = if version == :v2_3 { declared + 4 } else { declared }
    if declared >= 6 and size <= body.size and has_size_for_its_flags(version, body[..size]) {
      return size
    }
  }

  fail Refusal.damaged("its extended header has an impossible size")
}

// The flags say which fields an extended header has, and anything more could be hidden frames. If
// there's a flag that the version doesn't define, we can only go by the size.
fn has_size_for_its_flags(version: Version, extended: [u8]) -> Bool {
  match (version, extended) {
    (:v2_3, [_, _, _, _, 0, 0, ..]) => extended.size == 10
    (:v2_3, [_, _, _, _, 0x80, 0, ..]) => extended.size == 14  // It has a CRC.
    (:v2_4, [_, _, _, _, 1, flags, ..]) if (flags & 0x8f) == 0 => {
      update = if (flags & 0x40) != 0 { 1 } else { 0 }
      crc = if (flags & 0x20) != 0 { 6 } else { 0 }
      restrictions = if (flags & 0x10) != 0 { 2 } else { 0 }
      extended.size == 6 + update + crc + restrictions
    }
    else => true
  }
}

// Returns the bytes of a tag like this one that holds `contents`, which are whole frames.
pub fn Tag.write(self, contents: [u8]) -> List<u8> {
  claim if succeeds {
    result.size >= 10 + @extended.size
      and tag_end(result) == result.size
      and result[3] == @header.version.major
      and result[10 + @extended.size..].starts_with(contents)
  }

  // It's a sound tag, with the same flags, that holds `contents` and then nothing but zeros.
  claim if succeeds {
    result[4] == @header.revision and result[5] == @header.flags and (@header.flags & 0x80) == 0
  }

  claim if succeeds and @has_valid_headers() {
    frame_area(@header.version, result) is some(area)
      and area.starts_with(contents)
      and every at in contents.size..area.size { area[at] == 0 }
  }

  claim if succeeds { result.size == @size_to_hold(contents.size) }

  if @header.has(unsynchronised_flag) { fail Refusal.unsafe("the tag is unsynchronised") }

  used = StoredSize.of(@extended.size + contents.size) else fail frames.too_large()
  size = if @header.has(footer_flag) {
    used  // The standard allows no padding before a footer.
  } else if used <= @header.size {
    @header.size
  } else {
    min(used + spare_room, sizes.max_size)
  }

  header = Header { ..@header, size }
  var out = header.bytes("ID3")
  out.extend(@updated_extended(size - used))
  out.extend(contents)
  out.grow_by(size - used, 0)
  if header.has(footer_flag) { out.extend(header.bytes("3DI")) }
  out
}

// Refuses an extended header that says anything about the frames, since an edit could falsify it.
fn Tag.updated_extended(self, padding: StoredSize) -> List<u8> {
  claim if succeeds { result.size == @extended.size }
  claim if succeeds and result.size >= 6 { result[..6] == @extended[..6] }

  match (@header.version, @extended[..]) {
    (_, []) => []
    // No flags, and then the size of the padding.
    (:v2_3, [0, 0, 0, 6, 0, 0, _, _, _, _]) => concat([@extended[..6], u32(padding).be_bytes()])
    // One byte of flags, with none set or just "this tag is an update".
    (:v2_4, [0, 0, 0, 6, 1, 0] | [0, 0, 0, 7, 1, 0x40, 0]) => @extended
    else => fail Refusal.unsafe("the extended header has a CRC, restrictions or unknown fields")
  }
}
