// The tags at the start of a file. Some taggers put a new tag in front of the old one, and nothing
// says which a player will read. So we work on the first, and only if the others have no chapters.
import ./frames { Frame }
import ./refusal { Refusal }
import ./sizes { Version }
import ./tags { Tag }

// Each 2.3 or 2.4 tag in the row that `rest` starts with is sound, and has no chapter or table. Of
// one that's unsynchronised, this only says that it's all there.
pub spec fn hides_no_chapters(rest: [u8]) -> Bool {
  if rest is not ['I', 'D', '3', 3 | 4, ..] { return true }
  version: Version = if rest[3] == 3 { :v2_3 } else { :v2_4 }
  end = tags.tag_end(rest)
  10 <= end <= rest.size
    and ((rest[5] & 0x80) != 0 or any row: List<Frame> {
      tags.has_tag(rest, version, row) and every frame in row { not frames.is_chap_or_ctoc(frame) }
    })
    and hides_no_chapters(rest[end..])
}

// Reads the tag that commands work on. `file` needn't go on past `bytes_needed`.
pub fn read_first(file: [u8]) -> Tag? {
  check_following(file)
  tags.read(file)
}

fn check_following(file: [u8]) {
  claim if succeeds and tags.tag_end(file) <= file.size {
    hides_no_chapters(file[tags.tag_end(file)..])
  }

  var at: Size = 0
  while next_tag_at(file, at) is some(next) {
    // All that's left to check is what follows the tag at `at`.
    invariant at <= file.size
    invariant if at > 0 and hides_no_chapters(file[at + tags.tag_end(file[at..])..]) {
      tags.tag_end(file) <= file.size and hides_no_chapters(file[tags.tag_end(file)..])
    }

    at = next
    check_has_no_chapters(file, at)
  }
}

// How much of a file `read_first` needs, as far as `start`, the part that's at hand, can tell.
// `last_tag_at` begins at 0 and is kept between calls, so that no tag is stepped over twice.
pub fn bytes_needed(start: [u8], edit last_tag_at: Size) -> Int {
  require last_tag_at <= start.size

  {
    while next_tag_at(start, last_tag_at) is some(next) { last_tag_at = next }
    last_tag_at + tags.bytes_needed(start[last_tag_at..])
  } catch _ {
    last_tag_at + tags.header_size  // `read_first` stops at this header, and says what's wrong.
  }
}

// Where the tag at `at` ends, if a 2.3 or 2.4 tag starts just there.
fn next_tag_at(file: [u8], at: Size) -> Size? {
  require at <= file.size

  end = at + (try tags.read_header(file[at..])).tag_size()
  if file.slice(end, file.size) is some(['I', 'D', '3', 3 | 4, ..]) { end } else { none }
}

fn check_has_no_chapters(file: [u8], at: Size) {
  require at <= file.size
  spec end = at + tags.tag_end(file[at..])
  claim if succeeds {
    end <= file.size and if hides_no_chapters(file[end..]) { hides_no_chapters(file[at..]) }
  }

  found = tags.read(file[at..]) catch e {
    fail Refusal.another_tag("it may hold chapters, but from byte {at} on, {e.message()}")
  }

  if found is some(tag) and tag.frames.any(frames.is_outline_frame) {
    fail Refusal.another_tag("the one at byte {at} has chapters or a table, which a player may use")
  }
}
