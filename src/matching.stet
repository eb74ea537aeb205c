// Which of a tag's chapters each line of the notes takes over.
import ./elements { Chapter }
import ./show_notes { Line }

// The passes in their order, and what each compares.
table Pass | by_start: Bool | by_title: Bool {
  first    | true           | true
  second   | false          | true
  third    | true           | false
}

// A line and a chapter fit if their keys are equal.
data Key { start: u32?, title: Text? }

fn Pass.key(self, start: u32, title: Str) -> Key {
  Key {
    start: if @by_start { start } else { none },
    title: if @by_title { copy title } else { none },
  }
}

pub spec fn is_pairing(chosen: [Size?], lines: [Line], chapters: [Chapter]) -> Bool {
  chosen.size == lines.size and every choice in chosen {
    if choice is some(position) { position < chapters.size }
  }
}

// For each line, the position of the chapter that it takes over, if any.
pub fn pair(lines: [Line], chapters: [Chapter]) -> List<Size?> {
  claim is_pairing(result, lines, chapters)

  titles = chapters.map(chapter => show_notes.tidied(chapter.subframes.title))
  listed = elements.list_order(chapters)
  var chosen = List.filled<Size?>(lines.size, none)
  var is_taken = List.filled(chapters.size, false)
  for pass in Pass.all {
    // Each key's chapters are stacked with the first in `list`'s order on top.
    var remaining = Map<Key, List<Size>>()
    for position in reverse listed {
      invariant every _, stack in remaining {
        every stacked in stack { stacked < chapters.size }
      }

      if is_taken[position] { continue }
      remaining.get_or_insert(pass.key(chapters[position].start, titles[position]), [])
        .push(position)
    }

    for at, line in lines {
      invariant every _, stack in remaining {
        every stacked in stack { stacked < chapters.size }
      }

      if chosen[at] is not none { continue }
      edit fitting = remaining.get(pass.key(line.start, line.title)) else continue
      position = fitting.pop() else continue
      chosen[at] = position
      is_taken[position] = true
    }
  }

  chosen
}

// The line and the chapter have enough in common that one is taken to stand for the other.
pub spec fn plainly_means(
  line: Line,
  chapter: Chapter,
  lines: [Line],
  chapters: [Chapter],
) -> Bool {
  title = show_notes.tidied(chapter.subframes.title)
  (line.start == chapter.start and line.title == title)
    or (line.start == chapter.start and line.end == chapter.end)
    or (line.title == title
      and not title.is_empty()
      and lines.count(other => other.title == title)
        == chapters.count(other => show_notes.tidied(other.subframes.title) == title))
}

// The positions of the chosen chapters that their lines don't plainly mean.
pub fn guesses(lines: [Line], chosen: [Size?], chapters: [Chapter]) -> List<Size> {
  proved require is_pairing(chosen, lines, chapters)
  claim every position in result { position < chapters.size }
  claim every at, line in lines {
    if chosen[at] is some(position) {
      result.has(position) or plainly_means(line, chapters[position], lines, chapters)
    }
  }

  titles = chapters.map(chapter => show_notes.tidied(chapter.subframes.title))
  (in_notes, in_tag) = (tally(lines.map(line => line.title)), tally(titles))
  var guessed = List<Size>()
  for at, line in lines {
    position = chosen[at] else continue
    has_title = line.title == titles[position]
    is_sure = (line.start == chapters[position].start
        and (has_title or line.end == chapters[position].end))
      or (has_title
        and not line.title.is_empty()
        and in_notes.get(line.title) == in_tag.get(line.title))
    if not is_sure { guessed.push(position) }
  }

  guessed
}

fn tally(titles: [Text]) -> Map<Text, Int> {
  claim every title: Text {
    (result.get(title) else 0) == titles.count(other => other == title)
  }

  var counts = Map<Text, Int>()
  for title in titles { counts.increment(title) }
  counts
}
