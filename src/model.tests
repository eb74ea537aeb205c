// A slow, plain reader of ID3v2 tags, written from the standard and NOTES.md with none of the
// program's code. It says whether a tag is good, and what it holds.
import ./samples { zeros }

pub data Raw { id: Text, flags: Int = 0, body: List<u8> }

// A chapter or a table. `source` is the frame that it was read from.
pub data Element {
  is_table: Bool = false,
  id: List<u8>,
  times: (Int, Int) = (0, 0),
  offsets: (Int, Int) = (0xffff_ffff, 0xffff_ffff),
  flags: u8 = 3,
  entries: List<List<u8>> = [],
  nested: List<Raw> = [],
  padding: Size = 0,
  source: Raw? = none,
}

// `room` is the size in the tag's header.
pub data Episode {
  major: Int,
  revision: u8,
  flags: u8,
  room: Int,
  extended: List<u8>,
  others: List<Raw> = [],
  chapters: List<Element> = [],
  tables: List<Element> = [],
  audio: List<u8>,
}

// Returns none if there's no tag, if it's damaged or uses something that's left out, or if a tag
// that follows it may hold chapters.
pub fn parse(file: [u8]) -> Episode? {
  var episode = try unsorted(file)
  for raw in replace(edit episode.others, []) {
    match raw.id {
      "CHAP" => episode.chapters.push(try element(episode.major, raw, episode.flags))
      "CTOC" => episode.tables.push(try element(episode.major, raw, episode.flags))
      else => episode.others.push(raw)
    }
  }

  if episode.has_sound_hierarchy() and is_harmless(episode.audio) { episode } else { none }
}

pub fn starts_with_tag(bytes: [u8]) -> Bool {
  bytes.starts_with("ID3") and bytes.get(3) is some(3 | 4)
}

fn is_harmless(rest: [u8]) -> Bool {
  if not starts_with_tag(rest) { return true }
  following = unsorted(rest) else return false
  following.others.all(raw => raw.id is not "CHAP" | "CTOC") and is_harmless(following.audio)
}

// The tag at the start of `file`, with all of its frames in `others`.
fn unsorted(file: [u8]) -> Episode? {
  if file.size < 10 or not starts_with_tag(file) { return none }
  (major, flags) = (Int(file[3]), file[5])
  if flags % (if major == 3 { 32 } else { 16 }) != 0 { return none }

  room = try value(file[6..10], 128)
  var body = copy (try file.slice(10, 10 + room))
  if major == 3 and flags >= 0x80 { body = body.replace([0xff, 0], [0xff]) }

  has_footer = (flags & 0x10) != 0
  footer = concat(["3DI", file[3..5], [flags | 0x10], file[6..10]])
  audio = if has_footer { try file[10 + room..].strip_prefix(footer) } else { file[10 + room..] }
  if audio.size >= 10 and audio.starts_with(footer[..6]) { return none }
  if first_frame(major, audio) is some(stray)
      and not "RIFF FORM ADIF TTA1 MPCK APET".contains(stray.id) {
    return none
  }

  extended = if (flags & 0x40) != 0 { try extended_header(major, body) } else { body[..0] }
  (others, _) = try split(major, body[extended.size..])
  Episode { major, revision: file[4], flags, room, extended, others, audio }
}

fn value(digits: [u8], base: Int) -> Int? {
  var total = 0
  for digit in digits {
    if digit >= base { return none }
    total = total * base + digit
  }

  total
}

fn size_in(major: Int, field: [u8]) -> Int? {
  value(field, if major == 4 { 128 } else { 256 })
}

fn extended_header(major: Int, body: [u8]) -> [u8]? {
  size = try size_in(major, try body.slice(0, 4))
  if size < 6 { return none }

  flags = try body.be16(4)
  if major == 3 and flags is 0 | 0x8000 and size != 6 + 4 * (flags / 0x8000) { return none }
  if major == 4 and (flags & ~0x70) == 0x100 {
    if size != [6, 8, 12, 14, 7, 9, 13, 15][flags / 16 % 8] { return none }
  }

  body.slice(0, if major == 3 { size + 4 } else { size })
}

fn first_frame(major: Int, bytes: [u8]) -> Raw? {
  header = try bytes.slice(0, 10)
  if not header[..4].all(byte => byte.is_digit() or 'A' <= byte <= 'Z') { return none }
  body = try bytes.slice(10, 10 + try size_in(major, header[4..8]))
  Raw { id: try header[..4].utf8(), flags: try value(header[8..], 256), body }
}

// Returns the frames, and the number of zeros after them.
fn split(major: Int, bytes: [u8]) -> (List<Raw>, Size)? {
  if bytes.all(byte => byte == 0) { return (List<Raw>(), bytes.size) }
  first = try first_frame(major, bytes)
  (others, padding) = try split(major, bytes[10 + first.body.size..])
  ([first] + others, padding)
}

// What the frame holds, or none if it's compressed, encrypted or has an unknown format.
pub fn Raw.unpacked(self, major: Int, is_unsynchronised: Bool = false) -> List<u8>? {
  (readable, grouped) = if major == 3 { (0x20, 0x20) } else { (0x43, 0x40) }
  if (@flags & 0xff & ~readable) != 0 { return none }

  var body = copy @body
  if major == 4 and (is_unsynchronised or (@flags & 2) != 0) {
    body = body.replace([0xff, 0], [0xff])
  }

  skipped = (if (@flags & grouped) != 0 { 1 } else { 0 }) + 4 * (@flags & 1)
  copy (try body.slice(skipped, body.size))
}

fn element(major: Int, raw: Raw, tag_flags: u8) -> Element? {
  contents = try raw.unpacked(major, is_unsynchronised: tag_flags >= 0x80)
  (id, fields) = contents.cut(0)
  var found = Element { is_table: raw.id == "CTOC", id, source: raw }, rest = try fields
  if found.is_table {
    [flags, count, ..] = rest else return none
    found.flags = flags
    rest = rest[2..]
    for _ in 0..count {
      end = try rest.find(0)
      found.entries.push(rest[..end])
      rest = rest[end + 1..]
    }
  } else {
    found.times = (Int(try rest.be32(0)), Int(try rest.be32(4)))
    found.offsets = (Int(try rest.be32(8)), Int(try rest.be32(12)))
    rest = rest[16..]
  }

  (found.nested, found.padding) = try split(major, rest)
  if found.nested.any(inner => inner.id is "CHAP" | "CTOC") { return none }
  for title in found.nested.filter(inner => inner.id == "TIT2") {
    for at in 0..title.body.size - 9 {
      inner = first_frame(major, title.body[at..] + zeros(found.padding)) else continue
      if not inner.body.is_empty() { return none }
    }
  }

  _ = try found.title_values(major)
  found
}

// The values in the first title, or none if it isn't valid text.
pub fn Element.title_values(self, major: Int) -> List<Text>? {
  title = @nested.first_where(raw => raw.id == "TIT2") else return List<Text>()
  var body = try title.unpacked(major)
  encoding = try body.first()
  width = if encoding is 1 | 2 { 2 } else { 1 }
  var end = 1
  while end < body.size and not body[end..].starts_with(zeros(width)) { end += width }
  if major == 3 { body.truncate(end) }

  text = match encoding {
    0 => try from_windows_1252(body[1..])
    1 => try from_utf_16(body[1..], none)
    2 => try from_utf_16(body[1..], 0)
    3 => copy (try body[1..].utf8())
    else => return none
  }

  text.split(0).map(part => copy part).filter(part => not part.is_empty())
}

// The code points of the bytes 0x80 to 0x9F, from Python's cp1252. An undefined byte has its own.
const windows_codes: [u32; 32] = [
  0x20ac, 0x0081, 0x201a, 0x0192, 0x201e, 0x2026, 0x2020, 0x2021,
  0x02c6, 0x2030, 0x0160, 0x2039, 0x0152, 0x008d, 0x017d, 0x008f,
  0x0090, 0x2018, 0x2019, 0x201c, 0x201d, 0x2022, 0x2013, 0x2014,
  0x02dc, 0x2122, 0x0161, 0x203a, 0x0153, 0x009d, 0x017e, 0x0178,
]

pub fn from_windows_1252(bytes: [u8]) -> Text? {
  var text = ""
  for byte in bytes {
    text.push_char(try Char.of(windows_codes.get(Int(byte) - 0x80) else u32(byte)))
  }

  text
}

// `fixed` is the position of each unit's high byte, or none if byte-order marks give it.
fn from_utf_16(bytes: [u8], fixed: Int?) -> Text? {
  var units = List<Int>(), high = fixed
  for at in 0..bytes.size by 2 {
    pair = try bytes.be16(at)
    if fixed is none and pair is 0xfeff | 0xfffe and (at == 0 or bytes.be16(at - 2) == 0) {
      high = if pair == 0xfeff { 0 } else { 1 }
    } else {
      first = if pair == 0 { 0 } else { try high }
      units.push(Int(bytes[at + first]) * 256 + bytes[at + 1 - first])
    }
  }

  var text = ""
  while not units.is_empty() {
    var code = units.remove(0)
    if code is 0xd800..=0xdbff and units.first() is some(0xdc00..=0xdfff) {
      code = 0x10000 + (code - 0xd800) * 1024 + units.remove(0) - 0xdc00
    }

    text.push_char(try Char.of(u32(code)))
  }

  text
}

fn Episode.has_sound_hierarchy(self) -> Bool {
  ids = (@chapters + @tables).map(found => found.id)
  Set.of(ids).size == ids.size and ids.all(id => @start_of(id) is not none)
}

// When a chapter starts, or the earliest one under a table. It's none if an entry on the way
// names nothing, or the tables form a loop.
pub fn Episode.start_of(self, id: [u8], depth: Int = 0) -> Int? {
  if @chapters.first_where(chapter => chapter.id == id) is some(chapter) { return chapter.times.0 }
  if depth > @tables.size { return none }

  var earliest = Int.max_value()
  for entry in (try @tables.first_where(toc => toc.id == id)).entries {
    earliest = min(earliest, try @start_of(entry, depth + 1))
  }

  earliest
}
