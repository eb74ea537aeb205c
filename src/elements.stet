// The two frames of the Chapter Frame Addendum: CHAP for a chapter, and CTOC for a table of
// contents. Each remembers the frame that it was read from as its `original`, so that it's written
// back exactly unless it has changed.
import cursor
import ./frames { Frame }
import ./ids { Id }
import ./refusal { Refusal }
import ./sizes { Version }
import ./subframes { Subframes }

// A byte offset with this value isn't in use, and players go by the time.
pub const no_offset: u32 = 0xffff_ffff

const ordered_flag: u8 = 0x01
const top_level_flag: u8 = 0x02

// The times are in milliseconds. The offsets count bytes from the start of the file.
pub data Chapter {
  id: Id,
  start: u32,
  end: u32,
  start_offset: u32 = no_offset,
  end_offset: u32 = no_offset,
  subframes: Subframes,
  original: Frame? = none,
}

// Each entry names a chapter or another table.
pub data Table {
  id: Id,
  flags: u8 = top_level_flag | ordered_flag,
  entries: List<Id>,
  subframes: Subframes,
  original: Frame? = none,
}

pub fn Table.is_top_level(self) -> Bool { (@flags & top_level_flag) != 0 }

pub fn Table.is_ordered(self) -> Bool { (@flags & ordered_flag) != 0 }

pub fn read_chapter(version: Version, frame: Frame) -> Chapter {
  contents = frame.contents(version, "a chapter")
  var input = cursor.new(contents)
  id = read_id(edit input) catch _ { fail Refusal.damaged("a chapter is cut off inside its ID") }
  (start, end, start_offset, end_offset) = (
    input.be32(),
    input.be32(),
    input.be32(),
    input.be32(),
  ) catch _ {
    fail Refusal.damaged("chapter {id} is cut off inside its times")
  }

  nested = subframes.read(version, input.rest, "chapter {id}")
  Chapter { id, start, end, start_offset, end_offset, subframes: nested, original: frame }
}

pub fn Chapter.to_frame(self, version: Version) -> Frame {
  var contents = List<u8>()
  write_id(edit contents, @id)
  for number in [@start, @end, @start_offset, @end_offset] { contents.put_be32(number) }
  @subframes.write(edit contents)
  frames.revise(version, "CHAP", @original, contents, "chapter {@id}")
}

pub fn read_table(version: Version, frame: Frame) -> Table {
  contents = frame.contents(version, "a table of contents")
  var input = cursor.new(contents)
  id = read_id(edit input) catch _ { fail Refusal.damaged("a table is cut off inside its ID") }
  (flags, entries) = (input.u8(), read_entries(edit input)) catch _ {
    fail Refusal.damaged("table {id} is cut off inside its entries")
  }

  nested = subframes.read(version, input.rest, "table {id}")
  Table { id, flags, entries, subframes: nested, original: frame }
}

pub fn Table.to_frame(self, version: Version) -> Frame {
  count = u8.of(@entries.size)
    else fail Refusal.bad_edit("table {@id} would have more than the 255 entries that ID3v2 allows")
  var contents = List<u8>()
  write_id(edit contents, @id)
  contents.extend([@flags, count])
  for entry in @entries { write_id(edit contents, entry) }
  @subframes.write(edit contents)
  frames.revise(version, "CTOC", @original, contents, "table {@id}")
}

fn read_entries(edit input: cursor.Cursor) -> List<Id> {
  count = input.u8()
  var entries = List<Id>()
  for _ in 0..count { entries.push(read_id(edit input)) }
  entries
}

fn read_id(edit input: cursor.Cursor) -> Id {
  Id.from_bytes(input.bytes_until(0)) else panic("the bytes stop before the first zero")
}

fn write_id(edit out: List<u8>, id: Id) {
  out.extend(id.bytes)
  out.push(0)
}
