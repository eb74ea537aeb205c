// The edits that a producer can ask for, and what each does to an outline.
part edit_import, edit_shift, edit_rules

import ./elements { Chapter, Table, no_offset }
import ./ids { Id }
import ./links { Starts }
import ./matching
import ./outlines { Outline }
import ./refusal { Refusal }
import ./show_notes { Line }
import ./sizes { Version }
import ./subframes { Subframes }
import ./timestamps { Timestamp }

pub type Edit = add(NewChapter) | set(Id, Changes) | remove(Id) | import(Notes) | shift(Shift)

// `toc` is the table to list it in.
pub data NewChapter { start: u32, end: u32, title: Text = "", id: Id? = none, toc: Id? = none }

// What's none stays as it is. An empty title takes the title away.
pub data Changes { start: u32? = none, end: u32? = none, title: Text? = none }

// `toc` is the table to list new chapters in.
pub data Notes { lines: List<Line>, toc: Id? = none }

// What was done to the audio, in milliseconds.
pub type Shift = insert(at: u32, length: u32) | cut(at: u32, length: u32)

// Makes the edit, and returns a line that says what was done. Many players show chapters in the
// order that they're stored, so whatever was in time order is kept so. An order that somebody
// chose is left alone.
pub fn apply(edit outline: Outline, wanted: Edit) -> Text {
  // The edit was made, and nothing else was lost or changed. edit_rules.stet spells that out.
  claim if succeeds { is_made(wanted, old outline, outline) }

  // This is only a step for `episodes.apply`, whose file can't be read again without it.
  claim if succeeds and (old outline).is_valid() {
    outline.is_valid() and outline.version == old outline.version
  }

  starts_before = links.trace(outline)
  were_chapters_in_order = outline.chapters.map(chapter => chapter.start).is_sorted()
  tables_in_order = Set.of(
    outline.tables.filter_map(toc => if is_in_time_order(toc, starts_before) {
      toc.id
    } else {
      none
    })
  )

  report = match wanted {
    :add(chapter) => "added chapter {add(edit outline, chapter)}"
    :set(id, changes) => {
      set(edit outline, id, changes)
      "updated {id}"
    }
    :remove(id) => {
      remove(edit outline, id)
      "removed chapter {id}"
    }
    :import(notes) => import_notes(edit outline, notes)
    :shift(shift) => shift_chapters(edit outline, shift)
  }

  starts = links.trace(outline) catch _ { panic("an edit never breaks a link") }
  spec unsorted = outline
  if were_chapters_in_order { outline.chapters.sort_by(chapter => chapter.start) }
  sort_entries(edit outline.tables, tables_in_order, starts)
  proof sorting_keeps_tables(wanted, old outline.tables, unsorted, outline)
  proof sorting_keeps_listed(wanted, old outline.chapters, unsorted, outline)
  report
}

spec fn is_reordered(before: [Table], after: [Table]) -> Bool {
  after.size == before.size and every at, was in before {
    after[at] == Table { ..was, entries: after[at].entries }
      and is_permutation(after[at].entries, was.entries)
  }
}

proof fn sorting_keeps_tables(wanted: Edit, before: [Table], unsorted: Outline, sorted: Outline) {
  require are_tables_kept(wanted, before, unsorted)
  require is_permutation(sorted.chapters, unsorted.chapters),
    is_reordered(unsorted.tables, sorted.tables)
  claim are_tables_kept(wanted, before, sorted)
}

proof fn sorting_keeps_listed(wanted: Edit, before: [Chapter], unsorted: Outline, sorted: Outline) {
  require is_listed(wanted, before, unsorted)
  require is_permutation(sorted.chapters, unsorted.chapters),
    is_reordered(unsorted.tables, sorted.tables)
  claim is_listed(wanted, before, sorted)
}

fn sort_entries(edit tables: List<Table>, chosen: Set<Id>, starts: Starts) {
  claim is_reordered(old tables, tables)

  for edit toc in tables {
    if chosen.has(toc.id) { toc.entries.sort_by(entry => starts.of(entry)) }
  }
}

fn is_in_time_order(toc: Table, starts: Starts) -> Bool {
  toc.is_ordered() and toc.entries.map(entry => starts.of(entry)).is_sorted()
}

fn check_times(start: u32, end: u32) {
  if end < start {
    (from, to) = (Timestamp { ms: start }, Timestamp { ms: end })
    fail Refusal.bad_edit("the chapter would end at {to}, before it starts at {from}")
  }
}

fn add(edit outline: Outline, new: NewChapter) -> Id {
  proved require links.has_unique_ids(outline)
  claim if succeeds { are_tables_kept(:add(new), old outline.tables, outline) }
  claim if succeeds { is_listed(:add(new), old outline.chapters, outline) }
  claim if succeeds {
    are_chapters_edited(:add(new), old outline.chapters, outline.chapters)
  }

  claim if succeeds and (old outline).is_valid() { outline.is_valid() }

  check_times(new.start, new.end)
  var taken = ids_in(outline)
  id = new.id else ids.unused("ch", outline.chapters.size + 1, taken)
  if id.bytes.is_empty() { fail Refusal.bad_edit("an ID can't be empty") }
  if taken.has(id) { fail Refusal.bad_edit("the ID {id} is already in use") }
  taken.add(id)

  outline.chapters.push(new_chapter(outline.version, id, new.start, new.end, new.title))
  list_added(edit outline, [id], new.toc, taken)
  id
}

fn new_chapter(version: Version, id: Id, start: u32, end: u32, title: Str) -> Chapter {
  var nested = Subframes()
  nested.set_title(version, title)
  Chapter { id, start, end, subframes: nested }
}

fn ids_in(outline: Outline) -> Set<Id> {
  Set.of(outline.chapters.map(chapter => chapter.id) + outline.tables.map(toc => toc.id))
}

// Lists chapters that were just added. If that takes a new table, its ID is none of those `taken`.
fn list_added(edit outline: Outline, added: [Id], named: Id?, taken: Set<Id>) {
  proved require every id in added {
    any chapter in outline.chapters { chapter.id == id }
  }

  claim outline == Outline { ..old outline, tables: outline.tables }
  claim if succeeds {
    every id in added { lists(outline.tables, named, id) }
  }

  claim if succeeds and (old outline).is_valid() { outline.is_valid() }

  // Tables only gain entries, or else the first one is made.
  claim if succeeds {
    if (old outline.tables).is_empty() {
      outline.tables is [first] and not taken.has(first.id)
    } else {
      outline.tables.size == old outline.tables.size and every at, was in old outline.tables {
        now = outline.tables[at]
        now == Table { ..was, entries: now.entries }
          and every entry in was.entries { now.entries.has(entry) }
      }
    }
  }

  if outline.tables.is_empty() and named is none {
    // The first table lists the older chapters too, or players that follow it would hide them.
    entries = outline.chapters.sorted_by(chapter => chapter.start).map(chapter => chapter.id)
    outline.tables.push(Table { id: ids.unused("toc", 1, taken), entries, subframes: Subframes() })
  } else {
    outline.tables[choose_table(outline.tables, named)].entries.extend(added)
  }
}

// Returns the position of the named table, or else of the only one or the only top-level one.
fn choose_table(tables: [Table], named: Id?) -> Size {
  if named is some(id) {
    return tables.find_where(toc => toc.id == id)
      else fail Refusal.bad_edit("there's no table {id}")
  }

  if tables.size == 1 { return 0 }
  if tables.find_where(toc => toc.is_top_level()) is some(index)
      and tables.count(toc => toc.is_top_level()) == 1 {
    return index
  }

  fail Refusal.bad_edit("there's no single top-level table, so choose one with --table")
}

fn set(edit outline: Outline, id: Id, changes: Changes) {
  proved require links.has_unique_ids(outline)
  claim if succeeds {
    are_tables_kept(:set(id, changes), old outline.tables, outline)
  }

  claim if succeeds { (old outline).has_id(id) }
  claim if succeeds {
    are_chapters_edited(:set(id, changes), old outline.chapters, outline.chapters)
  }

  claim if succeeds and (old outline).is_valid() { outline.is_valid() }

  if edit outline.chapters.first_where(chapter => chapter.id == id) is some(chapter) {
    return set_chapter(edit chapter, outline.version, changes)
  }

  edit toc = outline.tables.first_where(toc => toc.id == id)
    else fail Refusal.bad_edit("there's no chapter or table {id}")
  if changes.start is not none or changes.end is not none {
    fail Refusal.bad_edit("{id} is a table of contents, which has no times")
  }

  if changes.title is some(title) { toc.subframes.set_title(outline.version, title) }
}

fn set_chapter(edit chapter: Chapter, version: Version, changes: Changes) {
  start = changes.start else chapter.start
  end = changes.end else chapter.end
  if changes.start is not none or changes.end is not none { check_times(start, end) }

  // Players prefer a byte offset to a time, so one that was left behind would undo the edit.
  if start != chapter.start { chapter.start_offset = no_offset }
  if end != chapter.end { chapter.end_offset = no_offset }
  chapter.start = start
  chapter.end = end
  if changes.title is some(title) { chapter.subframes.set_title(version, title) }
}

fn remove(edit outline: Outline, id: Id) {
  proved require links.has_unique_ids(outline)
  claim if succeeds { are_tables_kept(:remove(id), old outline.tables, outline) }
  claim if succeeds {
    are_chapters_edited(:remove(id), old outline.chapters, outline.chapters)
  }

  claim if succeeds and (old outline).is_valid() { outline.is_valid() }

  position = outline.chapters.find_where(chapter => chapter.id == id)
    else fail Refusal.bad_edit("there's no chapter {id}")
  _ = outline.chapters.remove(position)
  unlist_removed(edit outline, [id])
}

// Takes chapters that were just removed out of the tables. The addendum allows no empty table, so
// one that loses its last entry goes too. But it stays if it holds frames that we don't know, since
// those have to survive.
fn unlist_removed(edit outline: Outline, removed: [Id]) {
  proved require links.has_unique_table_ids(outline)
  proved require every id in removed { not outline.has_id(id) }
  claim outline == Outline { ..old outline, tables: outline.tables }
  claim are_pruned(old outline.tables, outline)
  claim if (old outline).is_valid() { outline.is_valid() }

  spec before = outline.tables
  emptied = unlist(edit outline, removed)
  spec unlisted = outline.tables
  outline.tables.retain(toc => not emptied.has(toc.id))
  prove every gone in emptied { not outline.has_id(gone) }
  prove every at, was in before {
    if emptied.has(was.id) {
      has_nothing_left(was, outline)
    } else {
      outline.tables.has(unlisted[at]) and is_pruned(was, unlisted[at], outline)
    }
  }
}

// The table has lost nothing but entries for what isn't in `after`.
spec fn is_pruned(was: Table, now: Table, after: Outline) -> Bool {
  now == Table { ..was, entries: now.entries }
    and every entry in was.entries { now.entries.has(entry) or not after.has_id(entry) }
}

spec fn are_pruned(before: [Table], after: Outline) -> Bool {
  every was in before {
    has_nothing_left(was, after) or any now in after.tables { is_pruned(was, now, after) }
  }
}

// Only entries for what was `removed` or `emptied` are gone, and emptied tables have nothing to
// keep.
spec fn is_unlisted(before: [Table], after: [Table], removed: [Id], emptied: Set<Id>) -> Bool {
  after.size == before.size
    and (every gone in emptied {
      any was in before { was.id == gone }
    })
    and every at, was in before {
      now = after[at]
      now == Table { ..was, entries: now.entries }
        and (every entry in was.entries {
          now.entries.has(entry) or removed.has(entry) or emptied.has(entry)
        })
        and if emptied.has(was.id) {
          now.entries.is_empty() and was.subframes.unrecognized().is_empty()
        }
    }
}

// Takes `removed` out of every table, and then each table that this empties. Returns those tables.
fn unlist(edit outline: Outline, removed: [Id]) -> Set<Id> {
  proved require links.has_unique_table_ids(outline)
  claim is_unlisted(old outline.tables, outline.tables, removed, result)

  listed_by = links.parents(outline)
  var emptied = Set<Id>(), to_unlist = copy removed
  while to_unlist.pop() is some(gone) {
    for index in listed_by.get(gone) else continue {
      invariant is_unlisted(old outline.tables, outline.tables, removed, emptied)
      invariant every next in to_unlist { removed.has(next) or emptied.has(next) }
      invariant removed.has(gone) or emptied.has(gone)

      edit toc = outline.tables[index]
      toc.entries.retain(entry => entry != gone)
      if toc.entries.is_empty()
          and not toc.subframes.has_unrecognized()
          and not emptied.has(toc.id) {
        emptied.add(toc.id)
        to_unlist.push(toc.id)
      }
    }
  }

  emptied
}
