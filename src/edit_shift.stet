// The edit that makes the chapters follow the show, after a stretch of audio was put in or cut.
part of edits

// Returns a line that says how many chapters were changed and removed.
fn shift_chapters(edit outline: Outline, shift: Shift) -> Text {
  proved require hierarchy.has_unique_ids(outline)
  claim if succeeds { are_tables_kept(:shift(shift), old outline.tables, outline) }
  claim if succeeds { are_shifted(shift, old outline.chapters, outline.chapters) }
  claim if succeeds and (old outline).is_valid() {
    outline.is_valid() and outline.version == old outline.version
  }

  removed = drop_chapters(edit outline.chapters, shift)
  changed = move_chapters(edit outline.chapters, outline.version, shift)
  if not removed.is_empty() { unlist_removed(edit outline, removed) }
  "{changed} changed, {removed.size} removed"
}

// Drops the chapters that would lose all of their length, and returns their IDs. Fails if one has a
// frame that would be lost.
fn drop_chapters(edit chapters: List<Chapter>, shift: Shift) -> List<Id> {
  claim if succeeds {
    chapters == (old chapters).filter(was => not is_cut_out(shift, was))
      and (every was in old chapters {
        not is_cut_out(shift, was) or was.subframes.unrecognized().is_empty()
      })
      and every id in result {
        any was in old chapters { was.id == id and is_cut_out(shift, was) }
      }
  }

  for chapter in chapters {
    if is_emptied(shift, chapter) and chapter.subframes.has_unrecognized() {
      fail Refusal.bad_edit(
        "the cut would drop {describe_holder(chapter)}, so change its times or remove it first"
      )
    }
  }

  dropped =
    chapters.filter_map(chapter => if is_emptied(shift, chapter) { chapter.id } else { none })
  chapters.retain(chapter => not is_emptied(shift, chapter))
  dropped
}

fn is_emptied(shift: Shift, chapter: Chapter) -> Bool {
  claim result == is_cut_out(shift, chapter)

  (start, end) = shifted_times(shift, chapter)
  chapter.start < chapter.end and start == end
}

// Returns how many of them moved.
fn move_chapters(edit chapters: List<Chapter>, version: Version, shift: Shift) -> Int {
  claim if succeeds {
    chapters.size == old chapters.size and every at, was in old chapters {
      is_shifted(shift, was, chapters[at]) and chapters[at].original == was.original
    }
  }

  var changed = 0
  for edit chapter in chapters {
    (start, end) = shifted_times(shift, chapter)
    if (start, end) != (chapter.start, chapter.end) {
      move_chapter(edit chapter, version, start, end)
      changed += 1
    }
  }

  changed
}

// The chapter's start and end after the shift, which may be more than it can hold.
fn shifted_times(shift: Shift, chapter: Chapter) -> (Int, Int) {
  Chapter { start, end, .. } = chapter
  match shift {
    :insert(at, length) => (
      if start >= at { Int(start) + length } else { start },
      if end > at or (start == at and end == at) { Int(end) + length } else { end },
    )
    :cut(at, length) => (after_cut(start, at, length), after_cut(end, at, length))
  }
}

fn after_cut(time: u32, at: u32, length: u32) -> Int {
  if time <= at { time } else { max(Int(time) - length, at) }
}

// Changes the times as `set` does. A refusal names the chapter, since the user didn't.
fn move_chapter(edit chapter: Chapter, version: Version, start: Int, end: Int) {
  if end < start {
    fail Refusal.bad_edit("chapter {chapter.id} ends before it starts, so mend it with set first")
  }

  (some(new_start), some(new_end)) = (u32.of(start), u32.of(end)) else {
    latest = Timestamp { ms: u32.max_value() }
    fail Refusal.bad_edit("chapter {chapter.id} would pass {latest}, the latest that it can hold")
  }

  set_chapter(edit chapter, version, Changes { start: new_start, end: new_end })
}
