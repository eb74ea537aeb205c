// The edits of one chapter: add, set and remove. Imports and shifts make and change chapters with
// the same helpers.
part of edits

// Returns the new chapter's ID.
fn add(edit outline: Outline, new: NewChapter) -> Id {
  proved require hierarchy.has_unique_ids(outline)
  claim if succeeds { are_tables_kept(:add(new), old outline.tables, outline) }
  claim if succeeds { is_listed(:add(new), old outline.chapters, outline) }
  claim if succeeds {
    are_chapters_edited(:add(new), old outline.chapters, outline.chapters)
  }

  claim if succeeds and (old outline).is_valid() { outline.is_valid() }

  check_times(new.start, new.end)
  var taken = ids_in(outline)
  id = new.id else ids.unused("ch", outline.chapters.size + 1, taken)
  if id.bytes.is_empty() { fail Refusal.bad_edit("an ID can't be empty") }
  if taken.has(id) { fail Refusal.bad_edit("the ID {id} is already in use") }
  taken.add(id)

  outline.chapters.push(new_chapter(outline.version, id, new.start, new.end, new.title))
  list_added(edit outline, [id], new.toc, taken)
  id
}

fn new_chapter(version: Version, id: Id, start: u32, end: u32, title: Str) -> Chapter {
  var nested = Subframes()
  nested.set_title(version, title)
  Chapter { id, start, end, subframes: nested }
}

fn set(edit outline: Outline, id: Id, changes: Changes) {
  proved require hierarchy.has_unique_ids(outline)
  claim if succeeds {
    are_tables_kept(:set(id, changes), old outline.tables, outline)
  }

  claim if succeeds { (old outline).has_id(id) }
  claim if succeeds {
    are_chapters_edited(:set(id, changes), old outline.chapters, outline.chapters)
  }

  claim if succeeds and (old outline).is_valid() { outline.is_valid() }

  if edit outline.chapters.first_where(chapter => chapter.id == id) is some(chapter) {
    return set_chapter(edit chapter, outline.version, changes)
  }

  edit toc = outline.tables.first_where(toc => toc.id == id)
    else fail Refusal.bad_edit("there's no chapter or table {id}")
  if changes.start is not none or changes.end is not none {
    fail Refusal.bad_edit("{id} is a table of contents, which has no times")
  }

  if changes.title is some(title) { toc.subframes.set_title(outline.version, title) }
}

fn set_chapter(edit chapter: Chapter, version: Version, changes: Changes) {
  start = changes.start else chapter.start
  end = changes.end else chapter.end
  if changes.start is not none or changes.end is not none { check_times(start, end) }

  // Players prefer a byte offset to a time, so one that was left behind would undo the edit.
  if start != chapter.start { chapter.start_offset = no_offset }
  if end != chapter.end { chapter.end_offset = no_offset }
  chapter.start = start
  chapter.end = end
  if changes.title is some(title) { chapter.subframes.set_title(version, title) }
}

fn remove(edit outline: Outline, id: Id) {
  proved require hierarchy.has_unique_ids(outline)
  claim if succeeds { are_tables_kept(:remove(id), old outline.tables, outline) }
  claim if succeeds {
    are_chapters_edited(:remove(id), old outline.chapters, outline.chapters)
  }

  claim if succeeds and (old outline).is_valid() { outline.is_valid() }

  position = outline.chapters.find_where(chapter => chapter.id == id)
    else fail Refusal.bad_edit("there's no chapter {id}")
  _ = outline.chapters.remove(position)
  unlist_removed(edit outline, [id])
}

fn ids_in(outline: Outline) -> Set<Id> {
  Set.of(outline.chapters.map(chapter => chapter.id) + outline.tables.map(toc => toc.id))
}

fn check_times(start: u32, end: u32) {
  if end < start {
    (from, to) = (Timestamp { ms: start }, Timestamp { ms: end })
    fail Refusal.bad_edit("the chapter would end at {to}, before it starts at {from}")
  }
}

// Names a chapter in a refusal that's there to protect one of its frames.
fn describe_holder(chapter: Chapter) -> Text {
  "chapter {chapter.id}, which holds a picture, a link or another unrecognized frame"
}
