// The edit that makes the chapters match show notes.
part of edits

// Returns a line that says how many chapters were added, changed and removed.
fn import_notes(edit outline: Outline, notes: Notes) -> Text {
  proved require links.has_unique_ids(outline)
  claim if succeeds { are_tables_kept(:import(notes), old outline.tables, outline) }
  claim if succeeds { is_listed(:import(notes), old outline.chapters, outline) }
  claim if succeeds {
    are_chapters_edited(:import(notes), old outline.chapters, outline.chapters)
  }

  claim if succeeds and (old outline).is_valid() {
    outline.is_valid() and outline.version == old outline.version
  }

  chosen = matching.pair(notes.lines, outline.chapters)
  check_lines(notes.lines, chosen, outline.chapters)
  removed = left_over(chosen, outline.chapters)

  taken = ids_in(outline)
  var made = List<Chapter>(), added = List<Id>(), changed = 0, next_number = 1
  for at, line in notes.lines {
    if chosen[at] is some(position) {
      var chapter = copy outline.chapters[position]
      changes = changes_for(line, chapter)
      set_chapter(edit chapter, outline.version, changes)
      made.push(chapter)
      if changes != Changes {} { changed += 1 }
    } else {
      id = ids.next_unused("ch", edit next_number, taken)
      made.push(new_chapter(outline.version, id, line.start, line.end, line.title))
      added.push(id)
    }
  }

  restore_order(edit made, outline.chapters)
  outline.chapters = made

  // Listing comes first, so that a table whose chapters are all replaced is never seen empty.
  if not added.is_empty() { list_added(edit outline, added, notes.toc, taken) }
  unlist_removed(edit outline, removed)

  // Saving would refuse it too, but only after following and sorting any number of entries.
  for toc in outline.tables { _ = toc.entry_count() }
  "{added.size} added, {changed} changed, {removed.size} removed"
}

// A chapter that already ends before it starts may stay so, or its export couldn't be imported.
fn check_lines(lines: [Line], chosen: [Size?], chapters: [Chapter]) {
  proved require matching.is_pairing(chosen, lines, chapters)

  for at, line in lines {
    stored = chosen[at].map(position => (chapters[position].start, chapters[position].end))
    if line.end < line.start and stored != (line.start, line.end) {
      fail show_notes.bad_line(line.number, "ends before it starts")
    }
  }
}

// The IDs of the chapters that no line takes over. Fails if one has a frame that would be lost.
fn left_over(chosen: [Size?], chapters: [Chapter]) -> List<Id> {
  kept = Set.of(chosen.filter_map(position => position))
  var left = List<Chapter>()
  for position, chapter in chapters {
    if not kept.has(position) { left.push(chapter) }
  }

  if left.filter(chapter => chapter.subframes.has_unrecognized()).min_by(chapter => chapter.start)
      is some(chapter) {
    fail Refusal.bad_edit(
      "no line takes over chapter {chapter.id}, which holds a picture, a link or another "
        + "unrecognized frame, so give it a line or remove it first"
    )
  }

  left.map(chapter => chapter.id)
}

// Only what differs is set, so a title that's exported as the line has it stays as it's stored.
fn changes_for(line: Line, chapter: Chapter) -> Changes {
  Changes {
    start: if line.start == chapter.start { none } else { line.start },
    end: if line.end == chapter.end { none } else { line.end },
    title: if line.title == show_notes.tidied(chapter.subframes.title) { none } else { line.title },
  }
}

// Puts the chapters that were `stored` in their old order, and new ones after them as `add` would.
fn restore_order(edit made: List<Chapter>, stored: [Chapter]) {
  claim is_permutation(made, old made)

  var positions = Map<Id, Size>()
  for position, chapter in stored { positions[chapter.id] = position }
  made.sort_by(chapter => positions.get(chapter.id) else stored.size)
}
