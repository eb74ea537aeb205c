// The edits that a producer can ask for, and what each does to an outline.
part edit_chapter, edit_import, edit_shift, edit_tables, edit_order, edit_rules, edit_steps

import ./elements { Chapter, Table, no_offset }
import ./hierarchy { Starts }
import ./ids { Id }
import ./matching { Pairing }
import ./outlines { Outline }
import ./refusal { Refusal }
import ./show_notes { Line }
import ./sizes { Version }
import ./subframes { Subframes }
import ./timestamps { Timestamp }

pub type Edit = add(NewChapter) | set(Id, Changes) | remove(Id) | import(Notes) | shift(Shift)

// `toc` is the table to list it in.
pub data NewChapter { start: u32, end: u32, title: Text = "", id: Id? = none, toc: Id? = none }

// What's none stays as it is. An empty title takes the title away.
pub data Changes { start: u32? = none, end: u32? = none, title: Text? = none }

// `toc` is the table to list new chapters in.
pub data Notes { lines: List<Line>, toc: Id? = none }

// What was done to the audio, in milliseconds.
pub type Shift = insert(at: u32, length: u32) | cut(at: u32, length: u32)

// Makes the edit, and returns a line that says what was done. The claims of the functions that it
// calls in this module are only steps toward its own.
pub fn apply(edit outline: Outline, wanted: Edit) -> Text {
  // The edit was made, and nothing else was lost or changed. edit_rules.stet spells that out.
  claim if succeeds { is_made(wanted, old outline, outline) }

  // This is only a step for `episodes.apply`, whose file can't be read again without it.
  claim if succeeds and (old outline).is_valid() {
    outline.is_valid() and outline.version == old outline.version
  }

  in_order = what_is_in_order(outline, hierarchy.trace(outline))
  report = match wanted {
    :add(chapter) => "added chapter {add(edit outline, chapter)}"
    :set(id, changes) => {
      set(edit outline, id, changes)
      "updated {id}"
    }
    :remove(id) => {
      remove(edit outline, id)
      "removed chapter {id}"
    }
    :import(notes) => import_notes(edit outline, notes)
    :shift(shift) => shift_chapters(edit outline, shift)
  }

  // The edit is made, and what's left is to show that sorting doesn't undo it.
  prove is_made(wanted, old outline, outline)
  spec unsorted = outline
  restore_order(edit outline, in_order)
  proof sorting_keeps_tables(wanted, old outline.tables, unsorted, outline)
  proof sorting_keeps_listed(wanted, old outline.chapters, unsorted, outline)
  report
}
