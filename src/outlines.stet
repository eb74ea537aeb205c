// A tag's chapters and tables of contents, apart from its other frames.
import ./elements { Chapter, Table }
import ./frames { Frame }
import ./ids { Id }
import ./sizes { Version }

// Both lists are in the order of their frames.
pub data Outline { version: Version, chapters: List<Chapter>, tables: List<Table> }

pub spec fn Outline.is_valid(self) -> Bool {
  (every chapter in @chapters { chapter.is_valid(@version) })
    and every toc in @tables { toc.is_valid(@version) }
}

pub spec fn Outline.has_id(self, id: Id) -> Bool {
  (any chapter in @chapters { chapter.id == id }) or any toc in @tables { toc.id == id }
}

spec fn chap_frames(row: [Frame]) -> List<Frame> {
  row.filter(frame => frame.bytes[..4] == "CHAP".bytes)
}

spec fn ctoc_frames(row: [Frame]) -> List<Frame> {
  row.filter(frame => frame.bytes[..4] == "CTOC".bytes)
}

// The CHAP and CTOC frames in `row` hold just these chapters and tables, in order.
pub spec fn Outline.is_in(self, row: [Frame]) -> Bool {
  (chaps, ctocs) = (chap_frames(row), ctoc_frames(row))
  chaps.size == @chapters.size
    and ctocs.size == @tables.size
    and (every at, chapter in @chapters { chapter.is_in(@version, chaps[at]) })
    and every at, toc in @tables { toc.is_in(@version, ctocs[at]) }
}

// They're the same in all but the frames that they remember having been read from.
pub spec fn Outline.matches(self, other: Outline) -> Bool {
  @version == other.version
    and @chapters.size == other.chapters.size
    and @tables.size == other.tables.size
    and (every at, chapter in @chapters {
      chapter == Chapter { ..other.chapters[at], original: chapter.original }
    })
    and every at, toc in @tables { toc == Table { ..other.tables[at], original: toc.original } }
}

pub spec fn Outline.stored_size(self) -> Int {
  @tables.sum(toc => toc.frame_size()) + @chapters.sum(chapter => chapter.frame_size())
}

// Other frames in front of an outline's don't become part of it, and can be told from it.
pub proof fn others_change_nothing(outline: Outline, others: [Frame], stored: [Frame]) {
  require outline.is_in(stored)
  require every frame in others { not frames.is_chap_or_ctoc(frame) }
  require every frame in stored { frames.is_chap_or_ctoc(frame) }
  claim outline.is_in(others + stored)
  claim (others + stored).filter(frame => not frames.is_chap_or_ctoc(frame)) == others

  prove chap_frames(others + stored) == chap_frames(stored)
  prove ctoc_frames(others + stored) == ctoc_frames(stored)
}

pub fn read(version: Version, tag_frames: [Frame]) -> Outline {
  claim if succeeds { result.version == version and result.is_in(tag_frames) }
  claim if succeeds and (every frame in tag_frames { frames.is_valid(version, frame) }) {
    result.is_valid()
  }

  claim every stored: Outline {
    if stored.version == version and stored.is_valid() and stored.is_in(tag_frames) {
      succeeds and result.matches(stored)
    }
  }

  var outline = Outline { version, chapters: [], tables: [] }
  for done, frame in tag_frames {
    invariant outline.version == version and outline.is_in(tag_frames[..done])

    invariant every stored: Outline {
      if stored.version == version and stored.is_valid() and stored.is_in(tag_frames) {
        outline.chapters.size <= stored.chapters.size
          and outline.tables.size <= stored.tables.size
          and (every at, chapter in outline.chapters {
            chapter == Chapter { ..stored.chapters[at], original: chapter.original }
          })
          and every at, toc in outline.tables {
            toc == Table { ..stored.tables[at], original: toc.original }
          }
      }
    }

    prove tag_frames == tag_frames[..done] + [frame] + tag_frames[done + 1..]
    prove if frame.has_id("CHAP") { chap_frames(tag_frames).get(outline.chapters.size) == frame }
    prove if frame.has_id("CTOC") { ctoc_frames(tag_frames).get(outline.tables.size) == frame }
    if frame.has_id("CHAP") { outline.chapters.push(elements.read_chapter(version, frame)) }
    if frame.has_id("CTOC") { outline.tables.push(elements.read_table(version, frame)) }
  }

  outline
}

pub fn Outline.to_frames(self) -> List<Frame> {
  claim if succeeds and @is_valid() {
    @is_in(result) and every frame in result {
      frames.is_valid(@version, frame) and frames.is_chap_or_ctoc(frame)
    }
  }

  claim if succeeds { frames.joined(result).size == @stored_size() }

  ctocs = @tables.map(toc => toc.to_frame(@version))
  chaps = @chapters.map(chapter => chapter.to_frame(@version))
  prove if @is_valid() {
    every frame in ctocs { frame.bytes[..4] == "CTOC".bytes }
  }

  prove if @is_valid() {
    every frame in chaps { frame.bytes[..4] == "CHAP".bytes }
  }

  prove if @is_valid() { ctoc_frames(ctocs + chaps) == ctocs }
  prove if @is_valid() { chap_frames(ctocs + chaps) == chaps }
  prove frames.joined(ctocs).size == @tables.sum(toc => toc.frame_size())
  prove frames.joined(chaps).size == @chapters.sum(chapter => chapter.frame_size())
  ctocs + chaps
}
