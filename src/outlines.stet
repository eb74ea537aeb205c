// A tag's chapters and tables of contents, apart from its other frames.
import ./elements { Chapter, Table }
import ./frames { Frame }
import ./sizes { Version }

// Both lists are in the order of their frames.
pub data Outline { version: Version, chapters: List<Chapter>, tables: List<Table> }

pub fn read(version: Version, tag_frames: [Frame]) -> Outline {
  var outline = Outline { version, chapters: [], tables: [] }
  for frame in tag_frames {
    if frame.has_id("CHAP") { outline.chapters.push(elements.read_chapter(version, frame)) }
    if frame.has_id("CTOC") { outline.tables.push(elements.read_table(version, frame)) }
  }

  outline
}
