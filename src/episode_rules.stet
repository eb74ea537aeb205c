// What an edited file has to hold. Only claims use these.
part of episodes

// The frames that are neither chapters nor tables of contents.
spec fn unrecognized(tag: Tag) -> List<Frame> {
  tag.frames.filter(frame => not frames.is_chap_or_ctoc(frame))
}

// The file's frames start where those of `tag` did, with its unrecognized ones unchanged and in
// order.
spec fn begins_with_unrecognized(file: [u8], tag: Tag) -> Bool {
  (start, end) = (10 + tag.extended.size, tags.tag_end(file))
  start <= end <= file.size and file[start..end].starts_with(frames.joined(unrecognized(tag)))
}

spec fn is_row_of(row: [Frame], others: [Frame], outline: Outline) -> Bool {
  outline.is_in(row) and row.filter(frame => not frames.is_chap_or_ctoc(frame)) == others
}

// The file starts with a sound tag that has just these `others`, and then this outline's frames.
spec fn holds(file: [u8], others: [Frame], outline: Outline) -> Bool {
  outline.is_valid() and any stored: List<Frame> {
    tags.has_tag(file, outline.version, others + stored)
      and is_row_of(others + stored, others, outline)
  }
}

// Whatever a file `holds` is what the program reads from it.
pub proof fn reads_back(file: List<u8>, others: [Frame], outline: Outline) {
  claim if holds(file, others, outline) and file.size <= 1 << 48 {
    tags.read(file) is some(tag)
      and unrecognized(tag) == others
      and outlines.read(tag.header.version, tag.frames).matches(outline)
  }

  prove every stored: List<Frame> {
    frames.joined(others + stored).size >= (others + stored).size
  } by {
    frames.no_frame_is_empty(others + stored)
  }
}

// Where a byte offset points once the audio has moved from `old_start` to `new_start`.
spec fn following(offset: u32, old_start: Int, new_start: Int) -> Int {
  if offset == 0xffff_ffff or offset < old_start { offset } else { offset - old_start + new_start }
}

// `saved` has just the chapters and tables of `outline`, with byte offsets that followed the audio.
spec fn is_saved_as(outline: Outline, saved: Outline, old_start: Int, new_start: Int) -> Bool {
  saved.version == outline.version
    and saved.chapters.size == outline.chapters.size
    and saved.tables.size == outline.tables.size
    and (every at, toc in saved.tables {
      toc == Table { ..outline.tables[at], original: toc.original }
    })
    and every at, now in saved.chapters {
      was = outline.chapters[at]
      (now.id, now.start, now.end, now.subframes) == (was.id, was.start, was.end, was.subframes)
        and now.start_offset == following(was.start_offset, old_start, new_start)
        and now.end_offset == following(was.end_offset, old_start, new_start)
    }
}

// `after` is `before` with the edit made, and then with its byte offsets moved with the audio.
spec fn is_edited(
  wanted: Edit,
  before: Outline,
  after: Outline,
  old_start: Int,
  new_start: Int,
) -> Bool {
  any edited: Outline {
    edits.is_made(wanted, before, edited) and is_saved_as(edited, after, old_start, new_start)
  }
}

// Every picture, link and other unrecognized frame is still in its chapter or its table, unless
// that's the chapter that `remove` named. An import or a cut can only drop a chapter that has none.
spec fn keeps_nested_frames(wanted: Edit, before: Outline, after: Outline) -> Bool {
  (every was in before.chapters {
    wanted == :remove(was.id)
      or (wanted is :import(_) | :shift(:cut(_, _)) and was.subframes.unrecognized().is_empty())
      or any now in after.chapters {
        now.id == was.id and now.subframes.unrecognized() == was.subframes.unrecognized()
      }
  })
    and every was in before.tables {
      was.subframes.unrecognized().is_empty() or any now in after.tables {
        now.id == was.id and now.subframes.unrecognized() == was.subframes.unrecognized()
      }
    }
}

proof fn no_nested_frame_is_lost(
  wanted: Edit,
  before: Outline,
  edited: Outline,
  after: Outline,
  old_start: Int,
  new_start: Int,
) {
  about edits.is_made(wanted, before, edited), is_saved_as(edited, after, old_start, new_start)
  claim if edits.is_made(wanted, before, edited)
      and is_saved_as(edited, after, old_start, new_start) {
    keeps_nested_frames(wanted, before, after)
  }
}

// ## Shifts

spec fn covers(chapter: Chapter, ms: Int) -> Bool { chapter.start <= ms < chapter.end }

// When a millisecond of the old show plays in the new one, or none if it was cut.
spec fn plays_at(shift: Shift, ms: Int) -> Int? {
  match shift {
    :insert(at, length) if ms >= at => ms + length
    :cut(at, length) if ms >= at + length => ms - length
    :cut(at, _) if ms >= at => none
    else => ms
  }
}

// Of what's left of the old show, `now` covers just what `was` did.
spec fn covers_the_same(shift: Shift, was: Chapter, now: Chapter) -> Bool {
  every ms: Int {
    if plays_at(shift, ms) is some(moved) { covers(now, moved) == covers(was, ms) }
  }
}

// Each chapter covers the same part of the show as before, and only goes if all of that was cut.
pub proof fn shift_follows_the_show(
  shift: Shift,
  before: Outline,
  after: Outline,
  old_start: Int,
  new_start: Int,
) {
  require is_edited(:shift(shift), before, after, old_start, new_start)
  claim every was in before.chapters {
    (any now in after.chapters { now.id == was.id and covers_the_same(shift, was, now) })
      or (was.start < was.end and every ms in was.start..was.end { plays_at(shift, ms) is none })
  }
}

// Cutting the stretch that was inserted gives every chapter its old times. `reread` is what the cut
// finds in the file, by `reads_back`.
pub proof fn cut_undoes_insert(
  at: u32,
  length: u32,
  before: Outline,
  inserted: Outline,
  reread: Outline,
  after: Outline,
  starts: (Int, Int, Int),
) {
  require is_edited(:shift(:insert(at, length)), before, inserted, starts.0, starts.1)
  require reread.matches(inserted)
  require is_edited(:shift(:cut(at, length)), reread, after, starts.1, starts.2)
  claim every was in before.chapters {
    any now in after.chapters { (now.id, now.start, now.end) == (was.id, was.start, was.end) }
  }
}
