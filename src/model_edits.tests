// A slow, plain editor on top of the model's reader, written from README.md and NOTES.md. Of the
// program, it uses only the types that say which edit is wanted.
import ./edits { Changes, Edit, NewChapter, Notes, Shift }
import ./ids { Id }
import ./model { Element, Episode, Raw }
import ./samples { frame, number, tag, zeros }
import ./show_notes { Line }

const no_offset = 0xffff_ffff

// The bytes that a file with a tag should have after the edit, or none if it should be refused.
pub fn edited(file: [u8], wanted: Edit) -> List<u8>? {
  before = try model.parse(file)
  var after = try match wanted {
    :add(new) => added(before, new)
    :set(id, changes) => changed(before, id.bytes, changes)
    :remove(id) => removed(before, id.bytes)
    :import(notes) => imported(before, notes)
    :shift(shift) => shifted(before, shift)
  }

  keep_time_order(before, edit after)
  if after == before { return copy file }

  (old_start, new_start) = (file.size - before.audio.size, (try tag_bytes(after)).size)
  if new_start != old_start and after.others.any(raw => raw.id == "ASPI") { return none }
  for edit chapter in after.chapters {
    (start, end) = chapter.offsets
    chapter.offsets = (try moved(start, old_start, new_start), try moved(end, old_start, new_start))
  }

  (try tag_bytes(after)) + before.audio
}

fn moved(offset: Int, old_start: Int, new_start: Int) -> Int? {
  if offset == no_offset or offset < old_start { return offset }
  if offset - old_start + new_start < no_offset { offset - old_start + new_start } else { none }
}

fn keep_time_order(before: Episode, edit after: Episode) {
  if before.chapters.map(chapter => chapter.times.0).is_sorted() {
    after.chapters.sort_by(chapter => chapter.times.0)
  }

  unsorted = copy after
  for edit toc in after.tables {
    was = before.tables.first_where(other => other.id == toc.id) else continue
    if was.flags % 2 == 1 and was.entries.map(entry => start_of(before, entry)).is_sorted() {
      toc.entries.sort_by(entry => start_of(unsorted, entry))
    }
  }
}

fn start_of(episode: Episode, id: [u8]) -> Int {
  episode.start_of(id) else panic("the model keeps the hierarchy sound")
}

fn free_id(episode: Episode, prefix: Str, first: Int) -> List<u8> {
  id = concat(["{prefix}{first}"])
  if episode.start_of(id) is none { id } else { free_id(episode, prefix, first + 1) }
}

fn added(take episode: Episode, new: NewChapter) -> Episode? {
  id = copy new.id?.bytes else free_id(episode, "ch", episode.chapters.size + 1)
  if new.end < new.start or id.is_empty() or episode.start_of(id) is not none { return none }
  chapter = Element { id, times: (Int(new.start), Int(new.end)) }
  episode.chapters.push(try retitled(episode.major, chapter, new.title))

  if episode.tables.is_empty() and new.toc is none {
    entries = episode.chapters.sorted_by(each => each.times.0).map(each => each.id)
    episode.tables.push(Element { is_table: true, id: free_id(episode, "toc", 1), entries })
    return episode
  }

  [chosen] = episode.tables.filter(toc => {
    if new.toc is some(named) { return toc.id == named.bytes }
    episode.tables.size == 1 or (toc.flags & 2) != 0
  }) else return none

  episode.tables[try episode.tables.find(chosen)].entries.push(id)
  episode
}

fn changed(take episode: Episode, id: [u8], changes: Changes) -> Episode? {
  if episode.tables.find_where(toc => toc.id == id) is some(index) {
    if changes.start is not none or changes.end is not none { return none }
    episode.tables[index] = try retitled(episode.major, episode.tables[index], changes.title)
    return episode
  }

  edit chapter = episode.chapters.first_where(each => each.id == id) else return none
  if changes.start is some(start) and start != chapter.times.0 {
    (chapter.times.0, chapter.offsets.0) = (Int(start), no_offset)
  }

  if changes.end is some(end) and end != chapter.times.1 {
    (chapter.times.1, chapter.offsets.1) = (Int(end), no_offset)
  }

  is_timed = changes.start is not none or changes.end is not none
  if is_timed and chapter.times.1 < chapter.times.0 { return none }
  chapter = try retitled(episode.major, chapter, changes.title)
  episode
}

fn removed(take episode: Episode, id: [u8]) -> Episode? {
  _ = episode.chapters.remove(try episode.chapters.find_where(chapter => chapter.id == id))
  unlist(edit episode.tables, id)
  episode
}

fn unlist(edit tables: List<Element>, id: [u8]) {
  while tables.find_where(toc => toc.entries.any(entry => entry == id)) is some(index) {
    tables[index].entries.retain(entry => entry != id)
    if tables[index].entries.is_empty() and tables[index].nested.all(raw => raw.id == "TIT2") {
      emptied = tables.remove(index)
      unlist(edit tables, emptied.id)
    }
  }
}

// A chapter's title as `export` prints it, without the dash that it may put before it.
pub fn exported_title(major: Int, chapter: Element) -> Text {
  values = chapter.title_values(major) else panic("a good tag's titles are valid")
  var chars = values.join(" / ").char_list().map(char => {
    if Int(char) < 32 or 127 <= Int(char) < 160 or Int(char) is 0x2028 | 0x2029 {
      Char(32)
    } else {
      char
    }
  })

  while chars.first() == ' ' { _ = chars.remove(0) }
  while chars.last() == ' ' { _ = chars.pop() }
  chars.map(char => "{char}").join("")
}

fn is_sure(line: Line, chapter: Element, notes: Notes, before: Episode) -> Bool {
  if chapter.times == (Int(line.start), Int(line.end)) { return true }
  if exported_title(before.major, chapter) != line.title { return false }
  if chapter.times.0 == line.start { return true }

  in_notes = notes.lines.filter(other => other.title == line.title)
  in_tag = before.chapters.filter(other => exported_title(before.major, other) == line.title)
  line.title != "" and in_notes.size == in_tag.size
}

// An import is made here as a run of sets, then of adds, and then of removes.
fn imported(before: Episode, notes: Notes) -> Episode? {
  var left = before.chapters.sorted_by(chapter => chapter.times.0), lines = copy notes.lines
  var episode = copy before
  for pass in 1..=3 {
    for line in replace(edit lines, []) {
      found = left.find_where(chapter => {
        (pass == 2 or chapter.times.0 == line.start)
          and (pass == 3 or exported_title(before.major, chapter) == line.title)
      })

      if found is some(index) {
        chapter = left.remove(index)
        if chapter.nested.any(raw => raw.id != "TIT2")
            and not is_sure(line, chapter, notes, before) {
          return none
        }

        var changes = Changes {}
        if chapter.times != (Int(line.start), Int(line.end)) {
          changes = Changes { start: line.start, end: line.end }
        }

        if exported_title(before.major, chapter) != line.title { changes.title = line.title }
        episode = try changed(episode, chapter.id, changes)
      } else {
        lines.push(line)
      }
    }
  }

  for line in lines {
    id = Id.from_bytes(free_id(episode, "ch", 1))
    new = NewChapter { start: line.start, end: line.end, title: line.title, id, toc: notes.toc }
    episode = try added(episode, new)
  }

  // The first table is in time order, so it has to stay so from one add to the next.
  if before.tables.is_empty() and not lines.is_empty() {
    unsorted = copy episode
    episode.tables[0].entries.sort_by(entry => start_of(unsorted, entry))
  }

  for chapter in left {
    if chapter.nested.any(raw => raw.id != "TIT2") { return none }
    episode = try removed(episode, chapter.id)
  }

  episode
}

// A shift is made here as a run of sets and removes.
fn shifted(before: Episode, shift: Shift) -> Episode? {
  var episode = copy before
  for chapter in before.chapters {
    var (start, end) = chapter.times
    match shift {
      :insert(at, length) => {
        if start == end {
          if start >= at { (start, end) = (start + length, end + length) }
        } else {
          if start >= at { start += length }
          if end > at { end += length }
        }
      }
      :cut(at, length) => {
        stop = Int(at) + length
        if start > stop { start -= length } else if start >= at { start = at }
        if end > stop { end -= length } else if end >= at { end = at }
      }
    }

    if chapter.times.0 < chapter.times.1 and start == end {
      if chapter.nested.any(raw => raw.id != "TIT2") { return none }
      episode = try removed(episode, chapter.id)
    } else if (start, end) != chapter.times {
      changes = Changes { start: try u32.of(start), end: try u32.of(end) }
      episode = try changed(episode, chapter.id, changes)
    }
  }

  episode
}

fn retitled(major: Int, take element: Element, wanted: Text?) -> Element? {
  title = wanted else return element
  titles = element.nested.filter(raw => raw.id == "TIT2")
  if titles.size == 1 and (try element.title_values(major)) == [title] { return element }

  element.nested.retain(raw => raw.id != "TIT2")
  if not title.is_empty() {
    element.nested.insert(0, try stored(major, "TIT2", copy titles.first(), encoded(major, title)))
  }

  element
}

fn encoded(major: Int, text: Str) -> List<u8> {
  if major == 4 { return concat([[3], text]) }

  codes = text.char_list().map(char => Int(char))
  if codes.all(code => code < 256) { return concat([[0], codes.map(code => u8(code))]) }

  var body: List<u8> = [1, 0xff, 0xfe]
  for code in codes {
    if code >= 0x10000 { body.put_le16(u16(0xd800 + (code - 0x10000) / 1024)) }
    body.put_le16(u16(if code >= 0x10000 { 0xdc00 + code % 1024 } else { code }))
  }

  body
}

// The frame that holds `body`, in place of `source` if there is one.
fn stored(major: Int, id: Str, source: Raw?, body: [u8]) -> Raw? {
  was = source else return Raw { id, body }
  if (try was.unpacked(major)) == body { return was }
  if was.flags % 256 != 0 { return none }
  read_only = if major == 3 { 0x2000 } else { 0x1000 }
  Raw { id, flags: was.flags & ~read_only, body }
}

fn joined(major: Int, frames: [Raw]) -> List<u8> {
  frames.flat_map(raw => frame(major, raw.id, raw.body, raw.flags))
}

fn frame_of(major: Int, element: Element) -> Raw? {
  Element { is_table, id, times, offsets, flags, entries, nested, padding, source } = element
  fields = if is_table {
    [flags, try u8.of(entries.size)] + entries.flat_map(entry => entry + [0])
  } else {
    number(times.0) + number(times.1) + number(offsets.0) + number(offsets.1)
  }

  body = concat([id, [0], fields, joined(major, nested), zeros(padding)])
  stored(major, if is_table { "CTOC" } else { "CHAP" }, source, body)
}

fn tag_bytes(episode: Episode) -> List<u8>? {
  if episode.flags >= 0x80 { return none }

  var frames = copy episode.others
  for element in episode.tables + episode.chapters {
    frames.push(try frame_of(episode.major, element))
  }

  body = joined(episode.major, frames)
  spare = episode.room - episode.extended.size - body.size
  padding = if (episode.flags & 0x10) != 0 { 0 } else if spare >= 0 { spare } else { 1024 }

  var extended = copy episode.extended
  if episode.major == 3 and extended.starts_with([0, 0, 0, 6, 0, 0]) {
    extended = extended[..6] + number(padding)
  } else if extended[..] is not [] | [0, 0, 0, 6, 1, 0] | [0, 0, 0, 7, 1, 0x40, 0] {
    return none
  }

  // The revision goes in the header, and in the footer if there is one.
  var bytes = tag(episode.major, extended + body + zeros(padding), episode.flags)
  bytes[4] = episode.revision
  if (episode.flags & 0x10) != 0 { bytes[bytes.size - 6] = episode.revision }
  bytes
}
