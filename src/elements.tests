import ./samples { chap, ctoc, frame, picture, title, zeros }

fn only_frame(version: Version, bytes: [u8]) -> Frame {
  frames.read(version, bytes, "the tag").frames[0]
}

fn chapter_in(bytes: [u8]) -> Chapter { read_chapter(:v2_4, only_frame(:v2_4, bytes)) }

fn table_in(bytes: [u8]) -> Table { read_table(:v2_4, only_frame(:v2_4, bytes)) }

test "a chapter is read, and encodes to the same bytes" {
  version = each(Version.all)
  major = Int(version.major)
  nested = picture(major) + title(major, "Intro") + zeros(3)
  stored = chap(major, "c1", 1000, 70_000, nested, offsets: (500, 900))
  found = read_chapter(version, only_frame(version, stored))
  expect (found.id.text(), found.subframes.title) == ("c1", "Intro")
  expect (found.start, found.end, found.start_offset, found.end_offset) == (1000, 70_000, 500, 900)
  expect Chapter { ..found, original: none }.to_frame(version).bytes == stored
}

test "a table is read, and encodes to the same bytes" {
  version = each(Version.all)
  major = Int(version.major)
  stored = ctoc(major, "toc", "a bc", picture(major) + title(major, "Parts"), flags: 2)
  found = read_table(version, only_frame(version, stored))
  expect (found.id.text(), found.subframes.title) == ("toc", "Parts")
  expect found.entries.map(entry => entry.text()) == ["a", "bc"]
  expect found.is_top_level() and not found.is_ordered()
  expect Table { ..found, original: none }.to_frame(version).bytes == stored
}

test "a table holds at most 255 entries" {
  var full = table_in(ctoc(4, "toc", "a ".repeat(255)))
  expect full.to_frame(:v2_4) == full.original
  full.entries.push(full.id)
  expect full.to_frame(:v2_4) fails :bad_edit(
    "table toc would have more than the 255 entries that ID3v2 allows"
  )
}

test "damage is explained" {
  expect chapter_in(frame(4, "CHAP", "c1")) fails :damaged("a chapter is cut off inside its ID")
  expect chapter_in(frame(4, "CHAP", concat(["c1", zeros(16)]))) fails :damaged(
    "chapter c1 is cut off inside its times"
  )
  expect chapter_in(chap(4, "c1", 0, 1, frame(4, "TIT2", [9]))) fails :damaged(
    "the title of chapter c1 isn't valid text"
  )
  expect table_in(frame(4, "CTOC", "toc")) fails :damaged("a table is cut off inside its ID")
  expect table_in(frame(4, "CTOC", ['t', 0, 3, 2, 'a', 0])) fails :damaged(
    "table t is cut off inside its entries"
  )
}

test "a size that takes in the next chapter or table is damage" {
  expect chapter_in(chap(4, "c1", 0, 1, title(4, "One") + chap(4, "c2", 1, 2))) fails :damaged(
    "chapter c1 has a chapter or a table inside it, so its size may be too large"
  )
  expect table_in(ctoc(4, "toc", "c1", ctoc(4, "best", "c1"))) fails :damaged(
    "table toc has a chapter or a table inside it, so its size may be too large"
  )
}

test "a title whose size takes in the next frame is damage" {
  too_large = frame(4, "TIT2", concat([[0], "Intro", [0], frame(4, "APIC", "picture")]))
  expect chapter_in(chap(4, "c1", 0, 1, too_large)) fails :damaged(
    "a title of chapter c1 has a frame inside it, so its size may be too large"
  )
}

test "a title in capitals that's filled out with zeros isn't taken for a frame" {
  filled = frame(4, "TIT2", concat([[0], "NEWS 2027", zeros(30)]))
  expect chapter_in(chap(4, "c1", 0, 1, filled)).subframes.title == "NEWS 2027"
}

test "nested sizes follow the tag's version too" {
  expect chapter_in(chap(4, "c1", 0, 1, title(3, "x".repeat(199)))) fails :damaged(
    "the size of frame 1 of chapter c1 (TIT2) isn't in seven bits per byte"
  )
  expect read_table(:v2_3, only_frame(:v2_3, ctoc(3, "toc", "a", picture(4)))) fails :damaged(
    "frame 1 of table toc (APIC) needs 556 bytes, but has 300"
  )
}

test "a compressed chapter isn't taken for a plain one" {
  expect chapter_in(frame(4, "CHAP", zeros(30), flags: 0x09)) fails :unsupported(
    "a chapter is compressed"
  )
}
