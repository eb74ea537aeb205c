import ./helpers { id, outline_in }
import ./samples { chap, ctoc, frame, picture, title, zeros }

// Makes an edit to the frames of a 2.4 tag, and returns its report and the frames that it leaves.
fn applied(stored: [u8], wanted: Edit) -> (Text, List<u8>) {
  var outline = outline_in(stored)
  report = apply(edit outline, wanted)
  (report, outline.to_frames().flat_map(frame => frame.bytes))
}

fn edited(stored: [u8], wanted: Edit) -> List<u8> { applied(stored, wanted).1 }

fn two_chapters() -> List<u8> { chap(4, "a", 10, 20) + chap(4, "b", 30, 40) }

test "a new chapter takes its place in time, in the frames and in the table" {
  added = edited(ctoc(4, "toc", "a b") + two_chapters(), :add(NewChapter {
    start: 20,
    end: 30,
    title: "Ad",
  }))

  expect added == concat([
    ctoc(4, "toc", "a ch3 b"),
    chap(4, "a", 10, 20),
    chap(4, "ch3", 20, 30, title(4, "Ad")),
    chap(4, "b", 30, 40),
  ])
}

test "an order that somebody chose, or an unordered table, is only added to" {
  (entries, flags) = each(("b a", u8(3)), ("a b", u8(2)))
  backward = chap(4, "b", 30, 40) + chap(4, "a", 10, 20)
  expect edited(ctoc(4, "toc", entries, flags: flags) + backward, :add(NewChapter {
    start: 0,
    end: 5,
  })) == ctoc(4, "toc", "{entries} ch3", flags: flags) + backward + chap(4, "ch3", 0, 5)
}

test "the first table lists every chapter, and new IDs avoid those in use" {
  stored = chap(4, "ch3", 10, 20) + chap(4, "toc1", 30, 40)
  expect edited(stored, :add(NewChapter { start: 0, end: 0 }))
    == ctoc(4, "toc2", "ch4 ch3 toc1") + chap(4, "ch4", 0, 0) + stored
}

test "a chapter goes in the top-level table, unless another is named" {
  stored = ctoc(4, "part", "b", flags: 1) + ctoc(4, "toc", "a part") + two_chapters()
  chapters = chap(4, "x", 0, 5) + two_chapters()
  expect edited(stored, :add(NewChapter { start: 0, end: 5, id: id("x") }))
    == ctoc(4, "part", "b", flags: 1) + ctoc(4, "toc", "x a part") + chapters
  expect edited(stored, :add(NewChapter { start: 0, end: 5, id: id("x"), toc: id("part") }))
    == ctoc(4, "part", "x b", flags: 1) + ctoc(4, "toc", "part a") + chapters
}

test "an addition that makes no sense is refused" {
  new = NewChapter { start: 0, end: 5 }
  stored = ctoc(4, "one", "a") + ctoc(4, "two", "b") + two_chapters()
  expect edited(stored, :add(new)) fails :bad_edit(
    "there's no single top-level table, so choose one with --table"
  )
  expect edited(stored, :add(NewChapter { ..new, toc: id("a") })) fails :bad_edit(
    "there's no table a"
  )
  expect edited([], :add(NewChapter { ..new, toc: id("a") })) fails :bad_edit("there's no table a")
  expect edited(stored, :add(NewChapter { ..new, id: id("two") })) fails :bad_edit(
    "the ID two is already in use"
  )
  expect edited(stored, :add(NewChapter { ..new, id: id("") })) fails :bad_edit(
    "an ID can't be empty"
  )
}

test "a new title replaces the old ones, and the other nested frames stay" {
  others = picture(4) + frame(4, "TIT3", [9, 9], flags: 0x0c) + zeros(2)
  stored = chap(4, "a", 9, 0, title(4, "Old") + title(4, "Older") + others, offsets: (1, 2))
  expect edited(stored, :set(id("a"), Changes { title: "New" }))
    == chap(4, "a", 9, 0, title(4, "New") + others, offsets: (1, 2))
  expect edited(stored, :set(id("a"), Changes { title: "" }))
    == chap(4, "a", 9, 0, others, offsets: (1, 2))
}

test "a new title replaces all the old ones, even if it's the one that was shown" {
  (titles, wanted) = each(
    (title(4, "A") + title(4, "B"), "A"),
    (title(4, "A") + title(4, "A"), "A"),
    (title(4, "") + title(4, "B"), ""),
    (title(4, ""), ""),
    (frame(4, "TIT2", [3, 'A', 0, 'B']), "A / B"),
  )
  left = if wanted.is_empty() { zeros(0) } else { title(4, wanted) }
  change: Edit = :set(id("a"), Changes { title: wanted })
  expect edited(chap(4, "a", 0, 1, titles), change) == chap(4, "a", 0, 1, left)
  expect edited(ctoc(4, "a", "", titles), change) == ctoc(4, "a", "", left)
}

test "a sole title that's already right keeps its encoding and its place" {
  stored = chap(4, "a", 0, 1, picture(4) + frame(4, "TIT2", concat([[0], "A / B", [0]])))
  expect edited(stored, :set(id("a"), Changes { title: "A / B" })) == stored
}

test "a table can be given a title, but not a time" {
  stored = ctoc(4, "toc", "a b", picture(4)) + two_chapters()
  expect edited(stored, :set(id("toc"), Changes { title: "All" }))
    == ctoc(4, "toc", "a b", title(4, "All") + picture(4)) + two_chapters()
  expect edited(stored, :set(id("toc"), Changes { end: 5 })) fails :bad_edit(
    "toc is a table of contents, which has no times"
  )
}

test "a time that changes loses its byte offset" {
  stored = chap(4, "a", 10, 20, offsets: (100, 200))
  expect edited(stored, :set(id("a"), Changes { start: 11, end: 20 }))
    == chap(4, "a", 11, 20, offsets: (0xffff_ffff, 200))
  expect edited(stored, :set(id("a"), Changes { end: 21 }))
    == chap(4, "a", 10, 21, offsets: (100, 0xffff_ffff))
}

test "a chapter that moves past another changes places with it" {
  expect edited(ctoc(4, "toc", "a b") + two_chapters(), :set(id("b"), Changes { start: 0 }))
    == ctoc(4, "toc", "b a") + chap(4, "b", 0, 40) + chap(4, "a", 10, 20)
}

test "a change that makes no sense is refused" {
  expect edited(two_chapters(), :set(id("a"), Changes { title: "a\0b" })) fails :bad_edit(
    "that title wouldn't read back as it was given"
  )
  expect edited(two_chapters(), :set(id("c"), Changes { start: 0 })) fails :bad_edit(
    "there's no chapter or table c"
  )
  expect edited(two_chapters(), :set(id("a"), Changes { start: 21 })) fails :bad_edit(
    "the chapter would end at 00:00:00.020, before it starts at 00:00:00.021"
  )
}

test "a removed chapter leaves every table that lists it" {
  stored = ctoc(4, "toc", "a b a") + ctoc(4, "best", "b a", flags: 0) + two_chapters()
  expect edited(stored, :remove(id("a")))
    == ctoc(4, "toc", "b") + ctoc(4, "best", "b", flags: 0) + chap(4, "b", 30, 40)
  expect edited(stored, :remove(id("toc"))) fails :bad_edit("there's no chapter toc")
}

test "a table that loses its last entry goes too, and so on upward" {
  parts = ctoc(4, "part", "sub", title(4, "Part"), flags: 1) + ctoc(4, "sub", "b b", flags: 1)
  expect edited(ctoc(4, "toc", "a part") + parts + two_chapters(), :remove(id("b")))
    == ctoc(4, "toc", "a") + chap(4, "a", 10, 20)
}

test "an emptied table stays if it holds an unrecognized frame" {
  expect edited(ctoc(4, "toc", "a", picture(4)) + chap(4, "a", 0, 1), :remove(id("a")))
    == ctoc(4, "toc", "", picture(4))
}

// ## Imports

fn imported(stored: [u8], notes: Str, toc: Id? = none) -> (Text, List<u8>) {
  applied(stored, :import(Notes { lines: show_notes.parse(notes, none), toc }))
}

test "a chapter that's taken over keeps all but what its line changes" {
  titles = frame(4, "TIT2", concat([[0], " Two\nlines"])) + title(4, "Second")
  tables = ctoc(4, "toc", "a part") + ctoc(4, "part", "b", flags: 1)
  stored = tables
    + chap(4, "a", 0, 1000, picture(4) + titles, offsets: (100, 200))
    + chap(4, "b", 2000, 3000, title(4, "Old") + picture(4), offsets: (200, 300))
  expect imported(stored, "0:00 Two lines\n0:02-0:03 New")
    == (
      "0 added, 2 changed, 0 removed",
      tables
        + chap(4, "a", 0, 2000, picture(4) + titles, offsets: (100, 0xffff_ffff))
        + chap(4, "b", 2000, 3000, title(4, "New") + picture(4), offsets: (200, 300)),
    )
}

test "new chapters and the first table take the lowest IDs that the file wasn't using" {
  stored = chap(4, "ch2", 8000, 9000, title(4, "Gone"))
    + chap(4, "toc1", 7000, 9000, title(4, "Gone"))
    + chap(4, "ch4", 1000, 2000)
  expect imported(stored, "0:00\n0:01\n0:02\n0:03-0:04")
    == (
      "3 added, 0 changed, 2 removed",
      concat([
        ctoc(4, "toc2", "ch1 ch4 ch3 ch5"),
        chap(4, "ch4", 1000, 2000),
        chap(4, "ch1", 0, 1000),
        chap(4, "ch3", 2000, 3000),
        chap(4, "ch5", 3000, 4000),
      ]),
    )
}

test "a table is only needed, or made, for a new chapter" {
  tables = ctoc(4, "one", "a") + ctoc(4, "two", "a")
  (before, after) = (chap(4, "a", 0, 1000), chap(4, "a", 0, 2000))
  expect imported(before, "0:00-0:02").1 == after
  expect imported(tables + before, "0:00-0:02", each(none, some(id("other")))).1 == tables + after
  expect imported(tables + before, "0:00\n0:02-0:03") fails :bad_edit(
    "there's no single top-level table, so choose one with --table"
  )
  expect imported(before, "0:00\n0:02-0:03", id("other")) fails :bad_edit("there's no table other")
}

test "a table only goes if it's empty in the end" {
  parts = ctoc(4, "one", "a", title(4, "One"), flags: 1) + ctoc(4, "two", "b", flags: 1)
  expect imported(ctoc(4, "toc", "one two") + parts + two_chapters(), "0:05-0:06 New", id("one"))
    == (
      "1 added, 0 changed, 2 removed",
      ctoc(4, "toc", "one")
        + ctoc(4, "one", "ch1", title(4, "One"), flags: 1)
        + chap(4, "ch1", 5000, 6000, title(4, "New")),
    )
}

test "a table is only too full if it is in the end" {
  names = List.filled_by(255, n => "old{n}")
  chapters = names.flat_map(name => chap(4, name, 0, 1))
  stored = each(ctoc(4, "toc1", names.join(" ")) + chapters, copy chapters)
  expect imported(stored, "0:01-0:02 New\n".repeat(255)).0 == "255 added, 0 changed, 255 removed"
  expect imported(stored, "0:01-0:02 New\n".repeat(256)) fails :bad_edit(
    "table toc1 would have more than the 255 entries that ID3v2 allows"
  )
}

test "a line may only end before it starts if its chapter already does just so" {
  stored = chap(4, "a", 2000, 1000, title(4, "Old"))
  expect imported(stored, "0:02-0:01 New").1 == chap(4, "a", 2000, 1000, title(4, "New"))
  notes = each("\n0:02-0:00 Old", "\n0:03-0:01 Old", "0:02-0:01 Old\n0:02-0:01 Old\n0:03-0:00")
  expect imported(stored, notes) fails :bad_notes("line 2 of the notes ends before it starts")
}

test "a chapter with an unrecognized frame isn't removed" {
  stored = chap(4, "b", 30, 40, picture(4)) + chap(4, "a", 10, 20, frame(4, "TIT3", []))
  expect imported(stored, "0:01-0:02 New") fails :bad_edit(
    "no line takes over chapter a, which holds a picture, a link or another unrecognized frame, "
      + "so give it a line, or set or remove it first"
  )
}

test "a chapter with an unrecognized frame only goes to a line that passes one of three tests" {
  (stored_title, notes, is_accepted) = each(
    ("Ad", "0:01-0:03 Ad", true),
    ("", "0:01-0:03", true),
    ("Ad", "0:01-0:02 New", true),
    ("Ad", "0:01 New\n0:02-0:03 Next", true),
    (" News\n", "0:03-0:04 News", true),
    ("Ad", "0:03 Ad\n0:05-0:06 Ad", true),
    ("Ad", "0:01-0:03 New", false),
    ("Ad", "0:00-0:02 Ad", false),
    ("Ad", "0:03 Ad\n0:04 Ad\n0:05-0:06 Ad", false),
    ("", "0:03-0:04", false),
  )

  // The other chapter is titled "Ad" once it's exported.
  stored = chap(4, "a", 1000, 2000, title(4, stored_title) + picture(4))
    + chap(4, "b", 8000, 9000, title(4, "Ad "))
  if is_accepted {
    expect imported(stored, notes).1.contains(picture(4))
  } else {
    expect imported(stored, notes) fails :bad_edit(
      "the notes don't settle which line is chapter a, which holds a picture, a link or another "
        + "unrecognized frame, so set or remove it first"
    )
  }
}

test "of chapters that would lose a frame or might misplace it, the first in the list is named" {
  // The line takes over whichever is titled "Ad", since it's the first of two, and the other goes.
  (one, other) = each(("Ad", "Gone"), ("Gone", "Ad"))
  (start, named) = each((999, "b"), (1000, "a"), (1001, "a"))
  stored = chap(4, "a", 1000, 2000, title(4, one) + picture(4))
    + chap(4, "b", start, 2000, title(4, other) + picture(4))
    + chap(4, "c", 8000, 9000, title(4, "Ad"))
  expect imported(stored, "0:03-0:04 Ad") fails :bad_edit(why) and why.contains("chapter {named},")
}

// ## Shifts

fn shifted(stored: [u8], shift: Shift) -> (Text, List<u8>) { applied(stored, :shift(shift)) }

test "an insert moves what comes after it, and lengthens a chapter that spans it" {
  (was, now) = each(
    ((0, 9), (0, 9)),
    ((0, 10), (0, 10)),
    ((9, 11), (9, 16)),
    ((10, 11), (15, 16)),
    ((11, 20), (16, 25)),
    ((9, 9), (9, 9)),
    ((10, 10), (15, 15)),
    ((11, 11), (16, 16)),
  )
  expect shifted(chap(4, "a", was.0, was.1), :insert(10, 5))
    == ("{if was == now { 0 } else { 1 }} changed, 0 removed", chap(4, "a", now.0, now.1))
}

test "a shifted chapter keeps all but the byte offset of a time that moved" {
  nested = picture(4) + title(4, "A") + title(4, "B")
  stored =
    chap(4, "a", 0, 20, nested, offsets: (100, 200)) + chap(4, "b", 20, 30, offsets: (200, 300))
  expect shifted(stored, :insert(10, 5)).1
    == chap(4, "a", 0, 25, nested, offsets: (100, 0xffff_ffff)) + chap(4, "b", 25, 35)
  expect shifted(stored, :insert(10, 0)) == ("0 changed, 0 removed", stored)
}

test "an insert may reach the largest time, but not pass it" {
  expect shifted(two_chapters(), :insert(30, 0xffff_ffff - 40)).1
    == chap(4, "a", 10, 20) + chap(4, "b", 0xffff_ffff - 10, 0xffff_ffff)
  expect shifted(two_chapters(), :insert(40, 0xffff_ffff)).1 == two_chapters()
  expect shifted(two_chapters(), :insert(30, 0xffff_ffff - 39)) fails :bad_edit(
    "chapter b would pass 1193:02:47.295, the latest that it can hold"
  )
}

test "a chapter that ends before it starts only stops a shift that would move it and leave it so" {
  stored = chap(4, "a", 20, 10)
  expect shifted(stored, each(Shift.insert(21, 5), :insert(0, 0), :cut(20, 5))).1 == stored
  expect shifted(stored, :cut(5, 15)) == ("1 changed, 0 removed", chap(4, "a", 5, 5))
  expect shifted(stored, each(Shift.insert(0, 5), :insert(20, 5), :cut(15, 9))) fails :bad_edit(
    "chapter a ends before it starts, so mend it with set first"
  )
}

test "a cut moves what comes after it, and a time within it goes to its start" {
  (was, now) = each(
    ((0, 10), (0, 10)),
    ((9, 11), (9, 10)),
    ((9, 15), (9, 10)),
    ((9, 16), (9, 11)),
    ((10, 16), (10, 11)),
    ((14, 20), (10, 15)),
    ((15, 16), (10, 11)),
    ((16, 20), (11, 15)),
    ((10, 10), (10, 10)),
    ((12, 12), (10, 10)),
    ((16, 16), (11, 11)),
  )
  expect shifted(chap(4, "a", was.0, was.1), :cut(10, 5))
    == ("{if was == now { 0 } else { 1 }} changed, 0 removed", chap(4, "a", now.0, now.1))
}

test "a chapter that's left with no length goes, with its entries and a table that it empties" {
  tables = ctoc(4, "toc", "a part a b") + ctoc(4, "part", "a", title(4, "Part"), flags: 1)
  expect shifted(tables + two_chapters(), :cut(each(10, 5), 15)).0 == "1 changed, 1 removed"
  expect shifted(tables + two_chapters(), :cut(10, 10)).1
    == ctoc(4, "toc", "b") + chap(4, "b", 20, 30)
}

test "a cut may reach past the largest time" {
  expect shifted(two_chapters(), :cut(15, 0xffff_ffff))
    == ("1 changed, 1 removed", chap(4, "a", 10, 15))
}

test "a cut doesn't drop a chapter with an unrecognized frame" {
  stored = chap(4, "a", 10, 20, picture(4))
  expect shifted(stored, :cut(10, 9)).1 == chap(4, "a", 10, 11, picture(4))
  expect shifted(stored, :cut(10, 10)) fails :bad_edit(
    "the cut would drop chapter a, which holds a picture, a link or another unrecognized frame, "
      + "so change its times or remove it first"
  )
}
