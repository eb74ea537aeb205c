// Chapters as show notes, which have a line such as "1:30 Interview" for each.
import ./elements { Chapter }
import ./timestamps { Timestamp }

const dashes: List<Text> = ["-", "–", "—"]

fn is_control(char: Char) -> Bool { Int(char) is 0..=0x1f | 0x7f..=0x9f }

pub fn has_control(text: Str) -> Bool { text.char_list().any(is_control) }

// A stored title as notes give it, with spaces for its control characters and none around it.
pub fn tidied(title: Str) -> Text {
  var spaced = ""
  for char in title.chars {
    spaced.push_char(if is_control(char) { ' ' } else { char })
  }

  spaced.trim_chars(" ")
}

// What `export` prints. Plain notes have no ends, and no fractions of a second.
pub fn format(chapters: [Chapter], is_plain: Bool) -> Text {
  listed = chapters.sorted_by(chapter => chapter.start)
  var notes = ""
  for at, chapter in listed {
    start = if is_plain { chapter.start - chapter.start % 1000 } else { chapter.start }
    notes.add(Timestamp { ms: start }.short_text())
    if not is_plain and listed.get(at + 1)?.start != chapter.end {
      notes.add("-{Timestamp { ms: chapter.end }.short_text()}")
    }

    // Reading drops one dash before a title, which mustn't be the title's own.
    title = tidied(chapter.subframes.title)
    if dashes.any(dash => title.starts_with(dash)) { notes.add(" -") }
    notes.add(if title.is_empty() { "\n" } else { " {title}\n" })
  }

  notes
}
