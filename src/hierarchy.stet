// The hierarchy that the tables of contents form, since an entry names a chapter or another table.
import ./ids { Id }
import ./outlines { Outline }
import ./refusal { Refusal }

// A table with no chapter under it counts as starting after every chapter.
const no_start = 1 << 32

// When each chapter and table starts. A table starts with the earliest chapter under it.
pub type Starts { by_id: Map<Id, Int> }

pub fn Starts.of(self, id: Id) -> Int {
  @by_id.get(id) else panic("the ID comes from the outline that was traced")
}

pub spec fn has_unique_table_ids(outline: Outline) -> Bool {
  Outline { chapters, tables, .. } = outline
  (every j in 0..tables.size {
    every i in 0..j { tables[i].id != tables[j].id }
  })
    and every toc in tables {
      every chapter in chapters { chapter.id != toc.id }
    }
}

pub spec fn has_unique_ids(outline: Outline) -> Bool {
  has_unique_table_ids(outline) and every j in 0..outline.chapters.size {
    every i in 0..j { outline.chapters[i].id != outline.chapters[j].id }
  }
}

// Fails if an ID is used twice, an entry names nothing, or tables form a loop.
pub fn check_for_damage(outline: Outline) { _ = trace(outline) }

// Follows every entry, and fails for the damage that's named above. It works upward from the
// chapters without recursion, since the file decides how deep tables nest.
pub fn trace(outline: Outline) -> Starts {
  claim if succeeds { has_unique_ids(outline) }
  claim if succeeds {
    every toc in outline.tables {
      every entry in toc.entries { outline.has_id(entry) }
    }
  }

  by_id = own_starts(outline)
  for toc in outline.tables {
    if toc.entries.first_where(entry => not by_id.has(entry)) is some(entry) {
      fail Refusal.damaged("table {toc.id} lists {entry}, which isn't in the tag")
    }
  }

  listed_by = parents(outline)
  var starts = Starts { by_id }
  var entries_left = outline.tables.map(toc => Int(toc.entries.size))
  var settled = outline.chapters.map(chapter => chapter.id)
  for toc in outline.tables {
    if toc.entries.is_empty() { settled.push(toc.id) }
  }

  while settled.pop() is some(id) {
    for index in listed_by.get(id) else continue {
      parent = outline.tables[index].id
      starts.by_id[parent] = min(starts.of(parent), starts.of(id))
      entries_left[index] -= 1
      if entries_left[index] == 0 { settled.push(parent) }
    }
  }

  if entries_left.find_where(count => count > 0) is some(index) {
    fail Refusal.damaged("table {outline.tables[index].id} leads to a table that contains itself")
  }

  starts
}

// For each ID that's listed, the position of the table that lists it, once for each entry.
pub fn parents(outline: Outline) -> Map<Id, List<Size>> {
  claim every _, positions in result {
    every index in positions { index < outline.tables.size }
  }

  var found = Map<Id, List<Size>>()
  for index, toc in outline.tables {
    for entry in toc.entries { found.get_or_insert(entry, []).push(index) }
  }

  found
}

// Each ID's start, before any entry is followed. Fails if an ID is used twice.
fn own_starts(outline: Outline) -> Map<Id, Int> {
  claim if succeeds { has_unique_ids(outline) }
  claim if succeeds {
    every id, _ in result { outline.has_id(id) }
  }

  Outline { chapters, tables, .. } = outline
  var by_id = Map<Id, Int>()
  for done, chapter in chapters {
    invariant every j in 0..done {
      by_id.has(chapters[j].id) and every i in 0..j { chapters[i].id != chapters[j].id }
    }

    add_new(edit by_id, chapter.id, chapter.start)
  }

  for done, toc in tables {
    invariant every chapter in chapters {
      by_id.has(chapter.id) and every i in 0..done { tables[i].id != chapter.id }
    }

    invariant every j in 0..done {
      by_id.has(tables[j].id) and every i in 0..j { tables[i].id != tables[j].id }
    }

    add_new(edit by_id, toc.id, no_start)
  }

  by_id
}

fn add_new(edit by_id: Map<Id, Int>, id: Id, start: Int) {
  if by_id.has(id) { fail Refusal.damaged("the ID {id} is used twice") }
  by_id[id] = start
}
