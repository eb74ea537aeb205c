// Keeps the tables of contents in step with chapters that were added or removed.
part of edits

// Brings the tables into step with the chapters. A new table's ID is none of those `taken`.
fn update_tables(edit outline: Outline, added: [Id], removed: [Id], named: Id?, taken: Set<Id>) {
  proved require hierarchy.has_unique_table_ids(outline)
  proved require every chapter in outline.chapters { taken.has(chapter.id) }
  proved require every id in added {
    any chapter in outline.chapters { chapter.id == id }
  }

  proved require every id in removed { taken.has(id) and not outline.has_id(id) }
  claim outline == Outline { ..old outline, tables: outline.tables }
  claim if succeeds { are_pruned(old outline.tables, outline) }
  claim if succeeds {
    every id in added { lists(outline.tables, named, id) }
  }

  claim if succeeds and (old outline).is_valid() { outline.is_valid() }

  // Listing comes first, so that a table whose chapters are all replaced is never seen empty.
  if not added.is_empty() { list_added(edit outline, added, named, taken) }
  unlist_removed(edit outline, removed)

  // Saving would refuse it too, but only after following and sorting any number of entries.
  for toc in outline.tables { _ = toc.entry_count() }
}

// Lists chapters that were just added. If that takes a new table, its ID is none of those `taken`.
fn list_added(edit outline: Outline, added: [Id], named: Id?, taken: Set<Id>) {
  proved require every id in added {
    any chapter in outline.chapters { chapter.id == id }
  }

  claim outline == Outline { ..old outline, tables: outline.tables }
  claim if succeeds {
    every id in added { lists(outline.tables, named, id) }
  }

  claim if succeeds and (old outline).is_valid() { outline.is_valid() }

  // Tables only gain entries, or else the first one is made.
  claim if succeeds {
    if (old outline.tables).is_empty() {
      outline.tables is [first] and not taken.has(first.id)
    } else {
      outline.tables.size == old outline.tables.size and every at, was in old outline.tables {
        now = outline.tables[at]
        now == Table { ..was, entries: now.entries }
          and every entry in was.entries { now.entries.has(entry) }
      }
    }
  }

  if outline.tables.is_empty() and named is none {
    // The first table lists the older chapters too, or players that follow it would hide them.
    entries = outline.chapters.sorted_by(chapter => chapter.start).map(chapter => chapter.id)
    outline.tables.push(Table { id: ids.unused("toc", 1, taken), entries, subframes: Subframes() })
  } else {
    outline.tables[choose_table(outline.tables, named)].entries.extend(added)
  }
}

// Returns the position of the named table, or else of the only one or the only top-level one.
fn choose_table(tables: [Table], named: Id?) -> Size {
  if named is some(id) {
    return tables.find_where(toc => toc.id == id)
      else fail Refusal.bad_edit("there's no table {id}")
  }

  if tables.size == 1 { return 0 }
  if tables.find_where(toc => toc.is_top_level()) is some(index)
      and tables.count(toc => toc.is_top_level()) == 1 {
    return index
  }

  fail Refusal.bad_edit("there's no single top-level table, so choose one with --table")
}

// Takes chapters that were just removed out of the tables. The addendum allows no empty table, so
// one that loses its last entry goes too. But it stays if it holds frames that we don't know, since
// those have to survive.
fn unlist_removed(edit outline: Outline, removed: [Id]) {
  proved require hierarchy.has_unique_table_ids(outline)
  proved require every id in removed { not outline.has_id(id) }
  claim outline == Outline { ..old outline, tables: outline.tables }
  claim are_pruned(old outline.tables, outline)
  claim if (old outline).is_valid() { outline.is_valid() }

  spec before = outline.tables
  emptied = unlist(edit outline, removed)
  spec unlisted = outline.tables
  outline.tables.retain(toc => not emptied.has(toc.id))
  prove every gone in emptied { not outline.has_id(gone) }
  prove every at, was in before {
    if emptied.has(was.id) {
      has_nothing_left(was, outline)
    } else {
      outline.tables.has(unlisted[at]) and is_pruned(was, unlisted[at], outline)
    }
  }
}

// Takes `removed` out of every table, and then each table that this empties. Returns those tables.
fn unlist(edit outline: Outline, removed: [Id]) -> Set<Id> {
  proved require hierarchy.has_unique_table_ids(outline)
  claim is_unlisted(old outline.tables, outline.tables, removed, result)

  listed_by = hierarchy.parents(outline)
  var emptied = Set<Id>(), to_unlist = copy removed
  while to_unlist.pop() is some(gone) {
    for index in listed_by.get(gone) else continue {
      invariant is_unlisted(old outline.tables, outline.tables, removed, emptied)
      invariant every next in to_unlist { removed.has(next) or emptied.has(next) }
      invariant removed.has(gone) or emptied.has(gone)

      edit toc = outline.tables[index]
      toc.entries.retain(entry => entry != gone)
      if toc.entries.is_empty()
          and not toc.subframes.has_unrecognized()
          and not emptied.has(toc.id) {
        emptied.add(toc.id)
        to_unlist.push(toc.id)
      }
    }
  }

  emptied
}
