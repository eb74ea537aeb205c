// Which of a tag's chapters each line of the notes takes over.
import ./elements { Chapter }
import ./ids { Id }
import ./show_notes { Line }

// The passes in their order, and what each compares.
table Pass | by_start: Bool | by_title: Bool {
  first    | true           | true
  second   | false          | true
  third    | true           | false
}

// A line and a chapter fit if their keys are equal.
data Key { start: u32?, title: Text? }

fn Pass.key(self, start: u32, title: Str) -> Key {
  Key {
    start: if @by_start { start } else { none },
    title: if @by_title { copy title } else { none },
  }
}

// What the notes do with a chapter.
pub type Fate =
  | left_over  // No line takes it over.
  | guessed    // A line takes it over, but doesn't plainly mean it.
  | meant      // A line that plainly means it takes it over.

// Which lines take over which chapters. A chapter is known by its position in `chapters`.
pub type Pairing {
  pub readonly lines: [Line],
  pub readonly chapters: [Chapter],
  pub readonly listed: List<Size>,   // The chapters in `list`'s order.
  pub readonly chosen: List<Size?>,  // For each line, the chapter that it takes over, if any.
  pub readonly fates: List<Fate>,    // One for each chapter.
}
  claim @chosen.size == @lines.size and @fates.size == @chapters.size and every choice in @chosen {
    if choice is some(position) { position < @chapters.size }
  }

  claim every position in @listed { position < @chapters.size }
  claim every position in 0..@chapters.size { @listed.has(position) }
  claim every position, fate in @fates { (fate == :left_over) == not @chosen.has(position) }

// The line and the chapter have enough in common that one is taken to stand for the other.
pub spec fn plainly_means(
  line: Line,
  chapter: Chapter,
  lines: [Line],
  chapters: [Chapter],
) -> Bool {
  title = show_notes.exported_title(chapter)
  (line.start == chapter.start and line.title == title)
    or (line.start == chapter.start and line.end == chapter.end)
    or (line.title == title
      and not title.is_empty()
      and lines.count(other => other.title == title)
        == chapters.count(other => show_notes.exported_title(other) == title))
}

// Each of the first `done` lines plainly means its chapter, unless that's marked as guessed.
spec fn Pairing.has_no_unmarked_guess(self, done: Int) -> Bool {
  every at, line in @lines {
    if at < done and @chosen[at] is some(position) and @fates[position] == :meant {
      plainly_means(line, @chapters[position], @lines, @chapters)
    }
  }
}

// Lets the lines take over chapters, and then judges which of those were guesses.
pub fn pair(lines: [Line], chapters: [Chapter]) -> Pairing {
  claim result.lines == lines and result.chapters == chapters
  claim result.has_no_unmarked_guess(lines.size)

  titles = chapters.map(show_notes.exported_title)
  var pairing = Pairing {
    lines,
    chapters,
    listed: elements.list_order(chapters),
    chosen: List.filled<Size?>(lines.size, none),
    fates: List.filled(chapters.size, Fate.left_over),
  }

  for pass in Pass.all { pairing.take_over(pass, titles) }
  pairing.mark_guesses(titles)
  pairing
}

// Each line that has no chapter yet takes the first one in `listed` that's left over and fits.
fn Pairing.take_over(edit self, pass: Pass, titles: [Text]) {
  proved require titles.size == @chapters.size
  claim @lines == old @lines and @chapters == old @chapters

  // Each key's chapters are stacked with the first on top.
  var remaining = Map<Key, List<Size>>()
  for position in reverse @listed {
    if @fates[position] != :left_over { continue }
    remaining.get_or_insert(pass.key(@chapters[position].start, titles[position]), [])
      .push(position)
  }

  for at, line in @lines {
    invariant every _, stack in remaining {
      every stacked in stack { stacked < @chapters.size }
    }

    if @chosen[at] is not none { continue }
    edit fitting = remaining.get(pass.key(line.start, line.title)) else continue
    position = fitting.pop() else continue
    @chosen[at] = position
    @fates[position] = :meant  // Until `mark_guesses` finds otherwise.
  }
}

// Marks each chapter that was taken over by a line that doesn't plainly mean it.
fn Pairing.mark_guesses(edit self, titles: [Text]) {
  proved require titles.size == @chapters.size
  claim @lines == old @lines and @chapters == old @chapters
  spec are_exported = titles == (old @chapters).map(show_notes.exported_title)
  claim if are_exported { @has_no_unmarked_guess(@lines.size) }

  (in_notes, in_tag) = (tally(@lines.map(line => line.title)), tally(titles))
  for at, line in @lines {
    invariant if are_exported { @has_no_unmarked_guess(at) }

    position = @chosen[at] else continue
    has_title = line.title == titles[position]
    is_sure = (line.start == @chapters[position].start
        and (has_title or line.end == @chapters[position].end))
      or (has_title
        and not line.title.is_empty()
        and in_notes.get(line.title) == in_tag.get(line.title))
    if not is_sure { @fates[position] = :guessed }
  }
}

// The IDs of the chapters that no line takes over.
pub fn Pairing.left_over(self) -> List<Id> {
  claim every position, chapter in @chapters {
    @fates[position] != :left_over or result.has(chapter.id)
  }

  claim every id in result {
    any position, chapter in @chapters { chapter.id == id and @fates[position] == :left_over }
  }

  var left = List<Id>()
  for position, chapter in @chapters {
    if @fates[position] == :left_over { left.push(chapter.id) }
  }

  left
}

fn tally(titles: [Text]) -> Map<Text, Int> {
  claim every title: Text {
    (result.get(title) else 0) == titles.count(other => other == title)
  }

  var counts = Map<Text, Int>()
  for title in titles { counts.increment(title) }
  counts
}
