// Many players show chapters in the order that they're stored, so whatever was in time order before
// an edit is kept so. An order that somebody chose is left alone.
part of edits

// Whether the chapters are in time order, and which tables are.
data InOrder { chapters: Bool, tables: Set<Id> }

fn what_is_in_order(outline: Outline, starts: Starts) -> InOrder {
  tables = outline.tables.filter_map(toc => if is_in_order(toc, starts) { toc.id } else { none })
  InOrder {
    chapters: outline.chapters.map(chapter => chapter.start).is_sorted(),
    tables: Set.of(tables),
  }
}

fn is_in_order(toc: Table, starts: Starts) -> Bool {
  toc.is_ordered() and toc.entries.map(entry => starts.of(entry)).is_sorted()
}

fn restore_order(edit outline: Outline, in_order: InOrder) {
  starts = hierarchy.trace(outline) catch _ { panic("an edit never damages the hierarchy") }
  if in_order.chapters { outline.chapters.sort_by(chapter => chapter.start) }
  sort_entries(edit outline.tables, in_order.tables, starts)
}

fn sort_entries(edit tables: List<Table>, chosen: Set<Id>, starts: Starts) {
  claim is_reordered(old tables, tables)

  for edit toc in tables {
    if chosen.has(toc.id) { toc.entries.sort_by(entry => starts.of(entry)) }
  }
}
