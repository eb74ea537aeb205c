// Turns the bytes of an episode's file into its edited bytes. Every edit goes through here, and
// sees only the outline, so it has no way to touch the audio or the tag's other frames.
import ./elements { no_offset }
import ./frames { Frame }
import ./links
import ./outlines { Outline }
import ./refusal { Refusal }
import ./tags { Tag }

// The bytes of all the frames that are neither chapters nor tables of contents.
spec fn unrecognized(tag: Tag) -> List<u8> {
  frames.joined(
    tag.frames.filter(
      frame => frame.bytes[..4] != "CHAP".bytes and frame.bytes[..4] != "CTOC".bytes
    )
  )
}

pub fn rewrite(file: [u8], change: fn(edit Outline) fails Refusal) -> List<u8> {
  // A player that skips the new tag finds the very same audio.
  claim if succeeds { result[tags.tag_end(result)..] == file[tags.tag_end(file)..] }

  // The tag keeps its version, and begins with its unrecognized frames, unchanged and in order.
  claim if succeeds and result != file and tags.read(file) is some(old_tag) {
    result[3] == file[3]
      and result[10 + old_tag.extended.size..tags.tag_end(result)].starts_with(
        unrecognized(old_tag)
      )
  }

  tag = tags.read(file) else first_tag(file)
  before = outlines.read(tag.header.version, tag.frames)
  _ = links.trace(before)

  var outline = copy before
  change(edit outline)
  if outline == before { return file }

  var out = write_tag(tag, outline)
  if out.size != tag.audio_start {
    // This frame holds a position in the file too, and we've promised not to change it.
    if tag.frames.any(frame => frame.has_id("ASPI")) {
      fail Refusal.unsafe("the audio would have to move, which would break its seek index (ASPI)")
    }

    // Offsets have a fixed width, so the tag comes out the same size again.
    for edit chapter in outline.chapters {
      chapter.start_offset = moved_offset(chapter.start_offset, tag.audio_start, out.size)
      chapter.end_offset = moved_offset(chapter.end_offset, tag.audio_start, out.size)
    }

    out = write_tag(tag, outline)
  }

  out.extend(file[tag.audio_start..])
  out
}

// A tag in front would ruin an M4A, a WAV or a file that was named by mistake. Version 2.3 is the
// one that the most players read.
fn first_tag(file: [u8]) -> Tag {
  if not is_mpeg_audio(file) {
    fail Refusal.unsafe("the file starts with neither an ID3v2 tag nor MP3 or AAC audio")
  }

  header = tags.Header { version: :v2_3, revision: 0, flags: 0, size: 0 }
  Tag { header, extended: [], frames: [], audio_start: 0 }
}

// Looks for the eleven set bits that begin an audio frame. Layer I is left out, because the
// byte-order mark of a UTF-16 text file looks like it.
fn is_mpeg_audio(file: [u8]) -> Bool {
  file is [0xff, second, ..] and (second & 0xe0) == 0xe0 and (second & 0x06) != 0x06
}

fn write_tag(tag: Tag, outline: Outline) -> List<u8> {
  claim if succeeds {
    result.size >= 10 + tag.extended.size
      and tags.tag_end(result) == result.size
      and result[3] == tag.header.version.major
      and result[10 + tag.extended.size..].starts_with(unrecognized(tag))
  }

  var contents = List<u8>()
  frames.write(edit contents, tag.frames.filter(frame => not outlines.is_outline_frame(frame)))
  frames.write(edit contents, outline.to_frames())
  tag.write(contents)
}

// Where a byte offset has to point once the audio starts at `new_start`. One that didn't point into
// the audio, such as the 0 that some programs write, is left as it is.
fn moved_offset(offset: u32, old_start: Size, new_start: Size) -> u32 {
  claim if succeeds {
    if offset == no_offset or offset < old_start {
      result == offset
    } else {
      result != no_offset and result - new_start == offset - old_start
    }
  }

  if offset == no_offset or offset < old_start { return offset }
  moved = Int(offset) - old_start + new_start
  if moved >= no_offset {
    fail Refusal.unsafe("a chapter's byte offset would no longer fit")
  }

  u32(moved)
}
