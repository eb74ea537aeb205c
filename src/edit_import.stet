// The edit that makes the chapters match show notes.
part of edits

// Returns a line that says how many chapters were added, changed and removed.
fn import_notes(edit outline: Outline, notes: Notes) -> Text {
  proved require hierarchy.has_unique_ids(outline)
  claim if succeeds { are_tables_kept(:import(notes), old outline.tables, outline) }
  claim if succeeds { is_listed(:import(notes), old outline.chapters, outline) }
  claim if succeeds {
    are_chapters_edited(:import(notes), old outline.chapters, outline.chapters)
  }

  claim if succeeds and (old outline).is_valid() {
    outline.is_valid() and outline.version == old outline.version
  }

  pairing = matching.pair(notes.lines, outline.chapters)
  check_lines(pairing)
  check_frames(pairing)
  removed = pairing.left_over()

  var taken = ids_in(outline)
  Made { chapters, added, changed } = take make_chapters(pairing, outline.version, taken)
  taken.extend(added)

  spec before = outline
  spec made = chapters
  outline.chapters = in_stored_order(chapters, outline.chapters)
  prove are_from_lines(notes.lines, before.chapters, made)
    and is_permutation(outline.chapters, made)
  prove loses_no_frame(before.chapters, made)
  prove every id in removed {
    every now in made { now.id != id }
  }

  prove every id in removed { not outline.has_id(id) }

  update_tables(edit outline, added, removed, notes.toc, taken)
  "{added.size} added, {changed} changed, {removed.size} removed"
}

// One chapter for each line, in their order. `added` has the new ones' IDs, and `changed` counts
// the old ones that aren't as they were.
data Made { chapters: List<Chapter> = [], added: List<Id> = [], changed: Int = 0 }

fn make_chapters(pairing: Pairing, version: Version, taken: Set<Id>) -> Made {
  proved require has_no_new_backward_line(pairing)
  claim if succeeds {
    is_made_so_far(result, pairing.lines.size, pairing, version, taken)
  }

  var made = Made {}, next_number = 1
  for at, line in pairing.lines {
    invariant is_made_so_far(made, at, pairing, version, taken)

    if pairing.chosen[at] is some(position) {
      was = pairing.chapters[position]
      made.chapters.push(taken_over(version, was, line))
      if changes_for(line, was) != Changes {} { made.changed += 1 }
    } else {
      id = ids.next_unused("ch", edit next_number, taken)
      made.chapters.push(new_chapter(version, id, line.start, line.end, line.title))
      made.added.push(id)
    }
  }

  made
}

fn taken_over(version: Version, was: Chapter, line: Line) -> Chapter {
  claim if succeeds { is_taken_over(line, was, result) }
  claim if succeeds and was.is_valid(version) { result.is_valid(version) }

  var chapter = copy was
  set_chapter(edit chapter, version, changes_for(line, was))
  chapter
}

// A chapter that already ends before it starts may stay so, or its export couldn't be imported.
fn check_lines(pairing: Pairing) {
  claim if succeeds { has_no_new_backward_line(pairing) }

  Pairing { lines, chapters, chosen, .. } = pairing
  for at, line in lines {
    stored = chosen[at].map(position => (chapters[position].start, chapters[position].end))
    if line.end < line.start and stored != (line.start, line.end) {
      fail show_notes.bad_line(line.number, "ends before it starts")
    }
  }
}

// An unrecognized frame would be lost with a chapter that's left over, and might be misplaced with
// one that's guessed. Fails for the first of either in `list`'s order.
fn check_frames(pairing: Pairing) {
  claim if succeeds {
    every position, chapter in pairing.chapters {
      pairing.fates[position] == :meant or chapter.subframes.unrecognized().is_empty()
    }
  }

  for position in pairing.listed {
    chapter = pairing.chapters[position]
    fate = pairing.fates[position]
    if fate == :meant or not chapter.subframes.has_unrecognized() { continue }

    named = describe_holder(chapter)
    fail Refusal.bad_edit(
      if fate == :left_over {
        "no line takes over {named}, so give it a line, or set or remove it first"
      } else {
        "the notes don't settle which line is {named}, so set or remove it first"
      }
    )
  }
}

// Only what differs is set, so a title that's exported as the line has it stays as it's stored.
fn changes_for(line: Line, chapter: Chapter) -> Changes {
  Changes {
    start: if line.start == chapter.start { none } else { line.start },
    end: if line.end == chapter.end { none } else { line.end },
    title: if line.title == show_notes.exported_title(chapter) { none } else { line.title },
  }
}

// Puts the chapters that were `stored` in their old order, and new ones after them as `add` would.
fn in_stored_order(take made: List<Chapter>, stored: [Chapter]) -> List<Chapter> {
  claim is_permutation(result, old made)

  var positions = Map<Id, Size>()
  for position, chapter in stored { positions[chapter.id] = position }
  made.sort_by(chapter => positions.get(chapter.id) else stored.size)
  made
}
