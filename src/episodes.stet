// Turns the bytes of an episode's file into its edited bytes. Every edit goes through here, and
// sees only the outline, so it has no way to touch the audio or the tag's other frames.
part episode_rules

import ./edits { Edit, Shift }
import ./elements { Chapter, Table, no_offset }
import ./frames { Frame }
import ./hierarchy
import ./leading_tags
import ./outlines { Outline }
import ./refusal { Refusal }
import ./tags { Tag }

// `report` is a line that says what was done.
pub data Edited { file: List<u8>, report: Text }

// The claims here are the program's promises about an edit.
pub fn apply(file: [u8], wanted: Edit) -> Edited {
  // A player that skips the new tag finds the very same audio.
  claim if succeeds {
    result.file[tags.tag_end(result.file)..] == file[tags.tag_end(file)..]
  }

  // No edit is made while a tag that follows the first holds chapters, or might.
  claim if succeeds { leading_tags.hides_no_chapters(file[tags.tag_end(file)..]) }

  spec old_tag = tag_of(file)
  spec before = outlines.read(old_tag.header.version, old_tag.frames)

  // Unless all was already as asked, the new file holds the same unrecognized frames, nested ones
  // included, and the old chapters and tables with the edit made. By `reads_back`, it can be read.
  claim if succeeds {
    (result.file == file and edits.is_made(wanted, before, before)) or any after: Outline {
      holds(result.file, unrecognized(old_tag), after)
        and after.version == before.version
        and is_edited(wanted, before, after, tags.tag_end(file), tags.tag_end(result.file))
        and keeps_nested_frames(wanted, before, after)
    }
  }

  // The claim above takes the old frames from `tag_of`, as the code does, and nothing claims that
  // those are the ones in the file. This one starts from `tags.read`, so it isn't covered by that.
  // It also says that the frames start where they did, after an extended header of the same size.
  claim if succeeds and result.file != file and tags.read(file) is some(found) {
    result.file[3] == file[3] and begins_with_unrecognized(result.file, found)
  }

  tag = tag_of(file)
  stored = outlines.read(tag.header.version, tag.frames)
  hierarchy.check_for_damage(stored)

  var outline = copy stored
  report = edits.apply(edit outline, wanted)

  // These tie the code's values to the claim's. Without them, the proof takes a long search.
  prove tag == old_tag and stored == before
  prove edits.is_made(wanted, before, outline)

  if outline == stored { return Edited { file, report } }
  Edited { file: with_outline(file, tag, outline), report }
}

// ## The steps of an edit
// The claims from here on promise nothing more. They're only there to prove those of `apply`.

// An edit of `file` can start from this tag: it's sound, and what follows it is audio.
spec fn is_editable(tag: Tag, file: [u8]) -> Bool {
  tags.Header { version, revision, flags, .. } = tag.header
  tag.has_valid_headers()
    and (every frame in tag.frames { frames.is_valid(version, frame) })
    and tag.audio_start <= file.size
    and not tags.is_left_out(version, revision, flags, file[tag.audio_start..])
}

fn tag_of(file: [u8]) -> Tag {
  claim if succeeds {
    result.audio_start == tags.tag_end(file) and result.audio_start <= file.size
  }

  claim if succeeds and (result.header.flags & 0x80) == 0 { is_editable(result, file) }

  leading_tags.read_first(file) else first_tag(file)
}

// Returns the file with `outline` in place of its chapters and tables.
fn with_outline(file: [u8], tag: Tag, take outline: Outline) -> List<u8> {
  proved require tag.audio_start == tags.tag_end(file) and tag.audio_start <= file.size
  claim if succeeds { result[tags.tag_end(result)..] == file[tag.audio_start..] }

  // This is for `apply`'s last claim. Unlike the one below, it holds for any tag and outline.
  claim if succeeds {
    (tag.header.flags & 0x80) == 0
      and result[3] == tag.header.version.major
      and begins_with_unrecognized(result, tag)
  }

  spec is_sound = is_editable(tag, file)
    and (old outline).is_valid()
    and (old outline).version == tag.header.version
  claim if succeeds and is_sound {
    any saved: Outline {
      holds(result, unrecognized(tag), saved)
        and is_saved_as(old outline, saved, tag.audio_start, tags.tag_end(result))
    }
  }

  var out = write_tag(tag, outline)
  spec new_start = out.size
  if out.size != tag.audio_start {
    // This frame holds a position in the file too, and we've promised not to change it.
    if tag.frames.any(frame => frame.has_id("ASPI")) {
      fail Refusal.unsafe("the audio would have to move, which would break its seek index (ASPI)")
    }

    // Offsets have a fixed width, so the tag comes out the same size again.
    move_offsets(edit outline, tag.audio_start, out.size)
    out = write_tag(tag, outline)
  }

  // The audio really does start where the offsets were moved to.
  prove out.size == new_start
  prove is_saved_as(old outline, outline, tag.audio_start, new_start)
  spec written = out
  out.extend(file[tag.audio_start..])
  prove tags.tag_end(out) == new_start and out[..new_start] == written
  prove if is_sound { holds(out, unrecognized(tag), outline) }
  out
}

fn move_offsets(edit outline: Outline, old_start: Size, new_start: Size) {
  claim if succeeds { is_saved_as(old outline, outline, old_start, new_start) }
  claim if succeeds { outline.stored_size() == (old outline).stored_size() }
  claim if succeeds and (old outline).is_valid() { outline.is_valid() }

  for edit chapter in outline.chapters {
    chapter.start_offset = moved_offset(chapter.start_offset, old_start, new_start)
    chapter.end_offset = moved_offset(chapter.end_offset, old_start, new_start)
  }
}

// A tag in front would ruin an M4A, a WAV or a file that was named by mistake. Version 2.3 is the
// one that the most players read.
fn first_tag(file: [u8]) -> Tag {
  if not is_mpeg_audio(file) {
    fail Refusal.unsafe("the file starts with neither an ID3v2 tag nor MP3 or AAC audio")
  }

  header = tags.Header { version: :v2_3, revision: 0, flags: 0, size: 0 }
  Tag { header, extended: [], frames: [], audio_start: 0 }
}

// Looks for the eleven set bits that begin an audio frame. Layer I is left out, because the
// byte-order mark of a UTF-16 text file looks like it.
fn is_mpeg_audio(file: [u8]) -> Bool {
  file is [0xff, second, ..] and (second & 0xe0) == 0xe0 and (second & 0x06) != 0x06
}

fn write_tag(tag: Tag, outline: Outline) -> List<u8> {
  // The header is the old one, apart from its size.
  claim if succeeds {
    result.size == tag.size_to_hold(frames.joined(unrecognized(tag)).size + outline.stored_size())
      and tags.tag_end(result) == result.size
      and result[3] == tag.header.version.major
      and result[4] == tag.header.revision
      and result[5] == tag.header.flags
      and (tag.header.flags & 0x80) == 0
  }

  // This is for `apply`'s last claim. Unlike the one below, it holds for any tag and outline.
  claim if succeeds { begins_with_unrecognized(result, tag) }

  spec version = tag.header.version
  spec is_sound = tag.has_valid_headers()
    and outline.is_valid()
    and outline.version == version
    and every frame in tag.frames { frames.is_valid(version, frame) }
  claim if succeeds and is_sound {
    tags.frame_area(version, result) is some(area) and any stored: List<Frame> {
      frames.splits_into(version, area, unrecognized(tag) + stored)
        and is_row_of(unrecognized(tag) + stored, unrecognized(tag), outline)
    }
  }

  var contents = List<u8>()
  frames.write(edit contents, tag.frames.filter(frame => not frames.is_outline_frame(frame)))
  var encoded = outline.to_frames()
  spec row = unrecognized(tag) + encoded
  prove if is_sound { is_row_of(row, unrecognized(tag), outline) } by {
    outlines.others_change_nothing(outline, unrecognized(tag), encoded)
  }

  frames.write(edit contents, encoded)
  encoded.clear()  // With pictures in them, these can be most of the tag.
  prove contents == frames.joined(row)
  prove if is_sound {
    every frame in row { frames.is_valid(version, frame) }
  }

  tag.write(contents)
}

// Where a byte offset has to point once the audio starts at `new_start`. One that pointed before
// the audio, such as the 0 that some programs write, is left as it is.
fn moved_offset(offset: u32, old_start: Size, new_start: Size) -> u32 {
  claim if succeeds {
    if offset == no_offset or offset < old_start {
      result == offset
    } else {
      result != no_offset and result - new_start == offset - old_start
    }
  }

  if offset == no_offset or offset < old_start { return offset }
  moved = Int(offset) - old_start + new_start
  if moved >= no_offset {
    fail Refusal.unsafe("a chapter's byte offset would no longer fit")
  }

  u32(moved)
}
