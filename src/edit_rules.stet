// What it means for an edit to have been made. Only claims use these, and `is_made` sums them up.
part of edits

spec fn is_named(wanted: Edit, id: Id) -> Bool {
  match wanted {
    :add(_) => false
    :set(named, _) | :remove(named) => named == id
    :import(_) | :shift(_) => true
  }
}

spec fn is_retitled(was: Subframes, now: Subframes, title: Text?) -> Bool {
  text = title else return now == was
  now.is_titled(text) and now.unrecognized() == was.unrecognized()
}

spec fn is_as_asked(new: NewChapter, chapter: Chapter) -> Bool {
  (chapter.id, chapter.start, chapter.end) == (new.id else chapter.id, new.start, new.end)
    and chapter.start <= chapter.end
    and (chapter.start_offset, chapter.end_offset) == (no_offset, no_offset)
    and chapter.subframes.is_titled(new.title)
    and chapter.subframes.unrecognized().is_empty()
}

// The chapter got what was asked for and kept the rest, except the offset of a time that changed.
spec fn is_changed(changes: Changes, was: Chapter, now: Chapter) -> Bool {
  (now.id, now.start, now.end) == (was.id, changes.start else was.start, changes.end else was.end)
    and (now.start <= now.end or (now.start, now.end) == (was.start, was.end))
    and now.start_offset == (if now.start == was.start { was.start_offset } else { no_offset })
    and now.end_offset == (if now.end == was.end { was.end_offset } else { no_offset })
    and is_retitled(was.subframes, now.subframes, changes.title)
}

spec fn is_new(line: Line, chapter: Chapter) -> Bool {
  is_as_asked(NewChapter { start: line.start, end: line.end, title: line.title }, chapter)
}

// The chapter was changed as by `set`. Its title stays as it was stored if that's what the line
// says.
spec fn is_taken_over(line: Line, was: Chapter, now: Chapter) -> Bool {
  title = if show_notes.exported_title(was) == line.title { none } else { some(line.title) }
  is_changed(Changes { start: line.start, end: line.end, title }, was, now)
}

// A chapter with an unrecognized frame, such as a link, only goes to a line that plainly means it.
spec fn may_take_over(line: Line, was: Chapter, lines: [Line], before: [Chapter]) -> Bool {
  was.subframes.unrecognized().is_empty() or matching.plainly_means(line, was, lines, before)
}

// The chapter has the line's times and title, whether it's new or an old one.
spec fn is_from_line(line: Line, lines: [Line], before: [Chapter], now: Chapter) -> Bool {
  (is_new(line, now) and every was in before { was.id != now.id }) or any was in before {
    is_taken_over(line, was, now) and may_take_over(line, was, lines, before)
  }
}

// There's one chapter for each line, in the lines' order, and no other.
spec fn are_from_lines(lines: [Line], before: [Chapter], made: [Chapter]) -> Bool {
  made.size == lines.size
    and every at, line in lines { is_from_line(line, lines, before, made[at]) }
}

// Every picture, link and other unrecognized frame is still in its chapter.
spec fn loses_no_frame(before: [Chapter], after: [Chapter]) -> Bool {
  every was in before {
    was.subframes.unrecognized().is_empty() or any now in after {
      now.id == was.id and now.subframes.unrecognized() == was.subframes.unrecognized()
    }
  }
}

spec fn new_start(shift: Shift, start: Int) -> Int {
  match shift {
    :insert(at, length) => if start < at { start } else { start + length }
    :cut(at, length) => if start < at {
      start
    } else if start <= at + length {
      at
    } else {
      start - length
    }
  }
}

// An end moves as a start does, except that one just at an insert stays if its chapter has length.
spec fn new_end(shift: Shift, was: Chapter) -> Int {
  if shift is :insert(at, _) and was.end == at and was.start != was.end { return was.end }
  new_start(shift, was.end)
}

// The chapter got its new times as by `set`.
spec fn is_shifted(shift: Shift, was: Chapter, now: Chapter) -> Bool {
  now.start == new_start(shift, was.start)
    and now.end == new_end(shift, was)
    and is_changed(Changes { start: now.start, end: now.end }, was, now)
}

// The chapter has some length, and all of it is in the stretch that's cut.
spec fn is_cut_out(shift: Shift, was: Chapter) -> Bool {
  shift is :cut(at, length) and at <= was.start < was.end <= at + length
}

// Every chapter was shifted, unless it was cut out and had no frame to lose. There's no other.
spec fn are_shifted(shift: Shift, before: [Chapter], after: [Chapter]) -> Bool {
  (every was in before {
    if is_cut_out(shift, was) {
      was.subframes.unrecognized().is_empty()
    } else {
      any now in after { is_shifted(shift, was, now) }
    }
  })
    and (every now in after {
      any was in before { not is_cut_out(shift, was) and is_shifted(shift, was, now) }
    })
    and after.size == before.count(was => not is_cut_out(shift, was))
}

// The edit was made, and no other chapter was lost, changed or added.
spec fn are_chapters_edited(wanted: Edit, before: [Chapter], after: [Chapter]) -> Bool {
  (every was in before { is_named(wanted, was.id) or after.has(was) }) and match wanted {
    :add(new) => after.size == before.size + 1 and any now in after {
      is_as_asked(new, now) and every was in before { was.id != now.id }
    }
    :set(id, changes) => after.size == before.size and every was in before {
      was.id != id or any now in after { is_changed(changes, was, now) }
    }
    :remove(id) => after.size == before.size - 1 and every now in after { now.id != id }
    :import(notes) => loses_no_frame(before, after) and any made: List<Chapter> {
      is_permutation(after, made) and are_from_lines(notes.lines, before, made)
    }
    :shift(shift) => are_shifted(shift, before, after)
  }
}

// The table keeps its flags, its nested frames and its entries for whatever is still in `after`.
spec fn is_kept(wanted: Edit, was: Table, now: Table, after: Outline) -> Bool {
  title = if wanted is :set(id, changes) and id == was.id { changes.title } else { none }
  (now.id, now.flags) == (was.id, was.flags)
    and is_retitled(was.subframes, now.subframes, title)
    and every entry in was.entries { now.entries.has(entry) or not after.has_id(entry) }
}

// A table may only go once all that it listed has gone, and never with an unrecognized frame.
spec fn has_nothing_left(was: Table, after: Outline) -> Bool {
  was.subframes.unrecognized().is_empty() and every entry in was.entries { not after.has_id(entry) }
}

spec fn may_go(wanted: Edit, was: Table, after: Outline) -> Bool {
  wanted is :remove(_) | :import(_) | :shift(:cut(_, _)) and has_nothing_left(was, after)
}

spec fn are_tables_kept(wanted: Edit, before: [Table], after: Outline) -> Bool {
  every was in before {
    may_go(wanted, was, after) or any now in after.tables { is_kept(wanted, was, now, after) }
  }
}

// A new chapter is listed in a table, which is the named one if there is one.
spec fn is_listed(wanted: Edit, before: [Chapter], after: Outline) -> Bool {
  match wanted {
    :add(new) => every now in after.chapters {
      before.has(now) or lists(after.tables, new.toc, now.id)
    }
    :import(notes) => every now in after.chapters {
      (any was in before { was.id == now.id }) or lists(after.tables, notes.toc, now.id)
    }
    :set(_, _) | :remove(_) | :shift(_) => true
  }
}

spec fn lists(tables: [Table], named: Id?, id: Id) -> Bool {
  any toc in tables { toc.id == (named else toc.id) and toc.entries.has(id) }
}

pub spec fn is_made(wanted: Edit, before: Outline, after: Outline) -> Bool {
  are_chapters_edited(wanted, before.chapters, after.chapters)
    and are_tables_kept(wanted, before.tables, after)
    and is_listed(wanted, before.chapters, after)
    and if wanted is :set(id, _) { before.has_id(id) }
}
