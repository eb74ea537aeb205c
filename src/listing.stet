// What `list` prints. Titles come from the file, and `format_table` makes them safe for a terminal.
import unicode
import ./elements { Chapter, Table }
import ./outlines { Outline }
import ./timestamps { Timestamp }

// A longer cell doesn't widen its column, since every other row would be padded to match it.
const max_aligned_size = 100

pub fn format(outline: Outline) -> Text {
  count = outline.chapters.size.with_noun("chapter")
  rows = elements.list_order(outline.chapters).map(at => chapter_row(outline.chapters[at]))
  "{outline.version.title} tag with {count}\n"
    + section(["CHAPTER", "START", "END", "TITLE"], rows)
    + section(["TABLE", "KIND", "TITLE", "ENTRIES"], outline.tables.map(table_row))
}

fn section(take headings: List<Text>, take rows: List<List<Text>>) -> Text {
  if rows.is_empty() { return "" }
  rows.insert(0, headings)
  aligned = unicode.format_table(rows.map(row => if can_align(row) { copy row } else { [] }), [])

  var text = "\n"
  for at, line in aligned.lines() {
    row = rows.get(at) else panic("a table has one line for each row")
    text.add(if can_align(row) { "{line}\n" } else { unicode.format_table([row], []) })
  }

  text
}

// Only the first three cells are padded, so the fourth can be any size.
fn can_align(row: [Text]) -> Bool {
  row.first_items(3).all(cell => cell.size <= max_aligned_size)
}

fn chapter_row(chapter: Chapter) -> List<Text> {
  start = Timestamp { ms: chapter.start }
  end = Timestamp { ms: chapter.end }
  [chapter.id.text(), start.text(), end.text(), chapter.subframes.title]
}

fn table_row(toc: Table) -> List<Text> {
  level = if toc.is_top_level() { "top-level" } else { "nested" }
  order = if toc.is_ordered() { "ordered" } else { "unordered" }
  entries = toc.entries.map(entry => entry.text()).join(" ")
  [toc.id.text(), "{level}, {order}", toc.subframes.title, entries]
}
