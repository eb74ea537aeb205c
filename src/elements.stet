// The two frames of the Chapter Frame Addendum: CHAP for a chapter, and CTOC for a table of
// contents. Each remembers the frame that it was read from as its `original`, so that it's written
// back exactly unless it has changed.
import cursor
import ./frames { Frame }
import ./ids { Id }
import ./refusal { Refusal }
import ./sizes { Version }
import ./subframes { Subframes }

// A byte offset with this value isn't in use, and players go by the time.
pub const no_offset: u32 = 0xffff_ffff

const ordered_flag: u8 = 0x01
const top_level_flag: u8 = 0x02

// The times are in milliseconds. The offsets count bytes from the start of the file.
pub data Chapter {
  id: Id,
  start: u32,
  end: u32,
  start_offset: u32 = no_offset,
  end_offset: u32 = no_offset,
  subframes: Subframes,
  original: Frame? = none,
}

// Each entry names a chapter or another table.
pub data Table {
  id: Id,
  flags: u8 = top_level_flag | ordered_flag,
  entries: List<Id>,
  subframes: Subframes,
  original: Frame? = none,
}

spec fn id_bytes(id: Id) -> List<u8> { id.bytes + [0] }

spec fn entries_bytes(entries: [Id]) -> List<u8> {
  [u8(entries.size % 256)] + entries.flat_map(id_bytes)
}

// What the addendum says that this chapter's frame holds.
pub spec fn Chapter.stored(self) -> List<u8> {
  id_bytes(@id)
    + big_endian_bytes(@start, 4)
    + big_endian_bytes(@end, 4)
    + big_endian_bytes(@start_offset, 4)
    + big_endian_bytes(@end_offset, 4)
    + @subframes.stored()
}

// What the addendum says that this table's frame holds.
pub spec fn Table.stored(self) -> List<u8> {
  id_bytes(@id) + [@flags] + entries_bytes(@entries) + @subframes.stored()
}

pub spec fn Chapter.is_in(self, version: Version, frame: Frame) -> Bool {
  frames.held(version, frame) == @stored()
}

pub spec fn Table.is_in(self, version: Version, frame: Frame) -> Bool {
  @entries.size <= 255 and frames.held(version, frame) == @stored()
}

pub spec fn Chapter.frame_size(self) -> Int { frames.revised_size(@original, @stored().size) }

pub spec fn Table.frame_size(self) -> Int { frames.revised_size(@original, @stored().size) }

spec fn is_original(version: Version, id: Str, original: Frame?) -> Bool {
  if original is some(frame) {
    frames.is_valid(version, frame) and frame.bytes[..4] == id.bytes
  } else {
    true
  }
}

pub spec fn Chapter.is_valid(self, version: Version) -> Bool {
  @subframes.is_valid(version) and is_original(version, "CHAP", @original)
}

pub spec fn Table.is_valid(self, version: Version) -> Bool {
  @subframes.is_valid(version) and is_original(version, "CTOC", @original)
}

// The chapters' positions in the order that `list` shows them: by start, and then as they're
// stored.
pub fn list_order(chapters: [Chapter]) -> List<Size> {
  claim every position in result { position < chapters.size }
  claim every position in 0..chapters.size { result.has(position) }

  var positions = List.filled_by(chapters.size, position => Size(position))
  positions.sort_by(position => chapters[position].start)
  positions
}

pub fn Table.is_top_level(self) -> Bool { (@flags & top_level_flag) != 0 }

pub fn Table.is_ordered(self) -> Bool { (@flags & ordered_flag) != 0 }

// Fails if the table is too full to be stored.
pub fn Table.entry_count(self) -> u8 {
  u8.of(@entries.size)
    else fail Refusal.bad_edit("table {@id} would have more than the 255 entries that ID3v2 allows")
}

pub fn read_chapter(version: Version, frame: Frame) -> Chapter {
  claim if succeeds {
    result.is_in(version, frame) and result.original == frame and result.subframes.is_valid(version)
  }

  claim every chapter: Chapter {
    if chapter.is_valid(version) and chapter.is_in(version, frame) {
      succeeds and result == Chapter { ..chapter, original: frame }
    }
  }

  contents = frame.contents(version, "a chapter")
  var input = cursor.new(contents)
  id = read_id(edit input) catch _ { fail Refusal.damaged("a chapter is cut off inside its ID") }
  (start, end, start_offset, end_offset) = (
    input.be32(),
    input.be32(),
    input.be32(),
    input.be32(),
  ) catch _ {
    fail Refusal.damaged("chapter {id} is cut off inside its times")
  }

  nested = subframes.read(version, input.rest, "chapter {id}")
  Chapter { id, start, end, start_offset, end_offset, subframes: nested, original: frame }
}

pub fn Chapter.to_frame(self, version: Version) -> Frame {
  claim if succeeds {
    @is_in(version, result) and result.bytes.size == @frame_size()
  }

  claim if succeeds and @is_valid(version) { is_original(version, "CHAP", result) }

  var contents = List<u8>()
  write_id(edit contents, @id)
  for number in [@start, @end, @start_offset, @end_offset] { contents.put_be32(number) }
  @subframes.write(edit contents)
  frames.revise(version, "CHAP", @original, contents, "chapter {@id}")
}

pub fn read_table(version: Version, frame: Frame) -> Table {
  claim if succeeds {
    result.is_in(version, frame) and result.original == frame and result.subframes.is_valid(version)
  }

  claim every toc: Table {
    if toc.is_valid(version) and toc.is_in(version, frame) {
      succeeds and result == Table { ..toc, original: frame }
    }
  }

  contents = frame.contents(version, "a table of contents")
  var input = cursor.new(contents)
  id = read_id(edit input) catch _ { fail Refusal.damaged("a table is cut off inside its ID") }
  (flags, entries) = (input.u8(), read_entries(edit input)) catch _ {
    fail Refusal.damaged("table {id} is cut off inside its entries")
  }

  nested = subframes.read(version, input.rest, "table {id}")
  Table { id, flags, entries, subframes: nested, original: frame }
}

pub fn Table.to_frame(self, version: Version) -> Frame {
  claim if succeeds {
    @is_in(version, result) and result.bytes.size == @frame_size()
  }

  claim if succeeds and @is_valid(version) { is_original(version, "CTOC", result) }

  count = @entry_count()
  var contents = List<u8>()
  write_id(edit contents, @id)
  contents.extend([@flags, count])
  for entry in @entries { write_id(edit contents, entry) }
  @subframes.write(edit contents)
  frames.revise(version, "CTOC", @original, contents, "table {@id}")
}

fn read_entries(edit input: cursor.Cursor) -> List<Id> {
  claim if succeeds {
    result.size <= 255 and old input.rest == entries_bytes(result) + input.rest
  }

  claim every listed: List<Id> {
    if (old input.rest).starts_with(entries_bytes(listed)) and listed.size <= 255 {
      succeeds and result == listed
    }
  }

  count = input.u8()
  var entries = List<Id>()
  for done in 0..count {
    invariant entries.size == done
      and old input.rest == [count] + entries.flat_map(id_bytes) + input.rest
    invariant every listed: List<Id> {
      if (old input.rest).starts_with(entries_bytes(listed)) and listed.size <= 255 {
        count == listed.size and entries == listed[..done]
      }
    }

    entries.push(read_id(edit input))
  }

  entries
}

fn read_id(edit input: cursor.Cursor) -> Id {
  claim if succeeds { old input.rest == id_bytes(result) + input.rest }
  claim every id: Id {
    if (old input.rest).starts_with(id_bytes(id)) { succeeds and result == id }
  }

  Id.from_bytes(input.bytes_until(0)) else panic("the bytes stop before the first zero")
}

fn write_id(edit out: List<u8>, id: Id) {
  claim out == old out + id_bytes(id)

  out.extend(id.bytes)
  out.push(0)
}
