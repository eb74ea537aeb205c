// A tag's chapters and tables of contents, apart from its other frames.
import ./elements { Chapter, Table }
import ./frames { Frame }
import ./sizes { Version }

// Both lists are in the order of their frames.
pub data Outline { version: Version, chapters: List<Chapter>, tables: List<Table> }

pub fn read(version: Version, tag_frames: [Frame]) -> Outline {
  var outline = Outline { version, chapters: [], tables: [] }
  for frame in tag_frames {
    if frame.has_id("CHAP") { outline.chapters.push(elements.read_chapter(version, frame)) }
    if frame.has_id("CTOC") { outline.tables.push(elements.read_table(version, frame)) }
  }

  outline
}

// Whether `read` takes this frame into the outline.
pub fn is_outline_frame(frame: Frame) -> Bool { frame.has_id("CHAP") or frame.has_id("CTOC") }

pub fn Outline.to_frames(self) -> List<Frame> {
  var found = List<Frame>()
  for toc in @tables { found.push(toc.to_frame(@version)) }
  for chapter in @chapters { found.push(chapter.to_frame(@version)) }
  found
}
