import ./helpers { outline_in }
import ./samples { chap, title }

// Each chapter is its start in seconds and its title. Returns -1 for a line that takes none.
fn paired(notes: Str, stored: [(Int, Str)]) -> List<Int> {
  bytes = stored.flat_map(((start, text)) => chap(4, "c", 1000 * start, 0, title(4, text)))
  chapters = outline_in(bytes).chapters
  pair(show_notes.parse(notes, 0), chapters).chosen.map(chosen => Int(chosen else -1))
}

test "a later line with the start and the title comes before an earlier one with the title" {
  expect paired("0:01 Ad\n0:05 Ad", [(5, "Ad")]) == [-1, 0]
}

test "a later line with the title comes before an earlier one with the start" {
  expect paired("0:01 Sponsor\n0:05 News", [(1, "News")]) == [-1, 0]
  expect paired("0:01 News", [(1, "Sponsor"), (5, "News")]) == [1]
}

test "a line with a new title takes a chapter that starts with it, and no other" {
  expect paired("0:01 A\n0:02 B", [(2, "Y"), (3, "Z")]) == [-1, 0]
}

test "of the chapters that fit, each line in turn takes the first in the list's order" {
  expect paired("0:01 Ad\n0:02 Ad\n0:03 Ad\n0:04 Ad", [(9, "Ad"), (8, "Ad"), (9, "Ad")])
    == [1, 0, 2, -1]
  expect paired("0:01 A\n0:01 B\n0:01 B", [(1, "Y"), (1, "B"), (1, "Z"), (1, "B")]) == [0, 1, 3]
}

test "titles are compared as they're exported" {
  expect paired("0:01 Two lines\n0:02 - - aside", [(8, "- aside"), (9, " Two\nlines ")]) == [1, 0]
  expect paired("0:01 intro\n0:02 - aside", [(8, "- aside"), (9, "Intro")]) == [-1, -1]
  expect paired("0:01 A\n0:02", [(1, "\t")]) == [-1, 0]
}
