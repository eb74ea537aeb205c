// Damages each byte of some good tags, to see that damage is never taken for a good tag.
import ./edits { Changes, Edit, NewChapter, Notes }
import ./episodes
import ./helpers { id }
import ./hierarchy
import ./ids { Id }
import ./leading_tags
import ./model
import ./model_edits
import ./outlines { Outline }
import ./samples { audio, chap, ctoc, frame, number, tag, title, zeros }
import ./show_notes
import ./tags

type Sample = plain_2_3 | plain_2_4 | extended_2_3 | extended_with_footer

fn Sample.file(self) -> List<u8> {
  stored = match self {
    :plain_2_3 => tag(3, sample_frames(3) + zeros(3))
    :plain_2_4 => tag(4, sample_frames(4))
    :extended_2_3 => tag(3, number(6) + zeros(6) + sample_frames(3), flags: 0x40)
    :extended_with_footer => tag(4, number(6) + [1, 0] + sample_frames(4), flags: 0x50)
  }

  stored + audio()
}

// No table lists chapter c, so no entry would show that it was hidden.
fn sample_frames(major: Int) -> List<u8> {
  concat([
    title(major, "E"),
    ctoc(major, "t", "a b"),
    chap(major, "a", 0, 1, title(major, "A") + frame(major, "WXXX", "w"), offsets: (200, 205)),
    chap(major, "b", 1, 2, frame(major, "TIT2", [1, 0xff, 0xfe, 0x3c, 0xd8, 0x99, 0xdf])),
    chap(major, "c", 2, 3),
  ])
}

// What `list` would show, or none if it finds no tag or refuses it.
fn listed(file: [u8]) -> Outline? {
  {
    found = try leading_tags.read_first(file)
    outline = outlines.read(found.header.version, found.frames)
    hierarchy.check_for_damage(outline)
    outline
  } catch _ {
    none
  }
}

test "with any one byte changed, a tag is read just when the model finds it good" {
  set_time_limit(120s)
  good = each(Sample.all).file()
  for position in 0..good.size - audio().size {
    var file = copy good
    for byte in 0..=255 {
      file[position] = u8(byte)
      shown = listed(file).map(outline => outline.chapters.map(chapter => {
        (chapter.id.bytes, (Int(chapter.start), Int(chapter.end)), chapter.subframes.title)
      }))

      expected = model.parse(file).map(episode => episode.chapters.map(chapter => {
        values = chapter.title_values(episode.major) else panic("a good tag's titles are valid")
        (chapter.id, chapter.times, values.join(" / "))
      }))

      expect (position, byte, shown) == (position, byte, expected)
    }
  }
}

test "with any one byte of the following tags changed, they're allowed just as the model says" {
  set_time_limit(120s)
  first = tag(3, chap(3, "a", 0, 1))

  // Each of these two frames is one byte away from a chapter or a table.
  second = tag(4, number(6) + [1, 0] + frame(4, "CHAT", "x"), flags: 0x50)
  third = tag(3, frame(3, "CTOP", "x") + zeros(2))
  good = concat([first, second, third, each(audio(), tag(4, chap(4, "b", 0, 1)))])
  for position in first.size..good.size {
    var file = copy good
    for byte in 0..=255 {
      file[position] = u8(byte)
      expect (position, byte, listed(file) is none) == (position, byte, model.parse(file) is none)
    }
  }
}

test "with any one byte changed, an edit gives the model's bytes or is refused with it" {
  set_time_limit(120s)
  good = each(Sample.all).file()
  wanted: Edit = each(
    Edit.add(NewChapter { start: 1, end: 2 }),
    Edit.set(id("a"), Changes { end: 5, title: "Zoë" }),
    Edit.remove(id("a")),
    Edit.import(Notes { lines: show_notes.parse("0:00.001 Zoë\n0:01 A\n0:02-0:03 New", none) }),
  )
  for position in 0..good.size - audio().size {
    var file = copy good
    for byte in 0..=255 {
      file[position] = u8(byte)
      after = some(episodes.apply(file, wanted).file) catch _ { none }
      expect (position, byte, after) == (position, byte, model_edits.edited(file, wanted))
    }
  }
}

// This doesn't ask the model, which could share a blind spot with the program.
test "no size in the tag's header hides a chapter or leaves more than zeros before the audio" {
  good = each(Sample.all).file()
  for size in 0..good.size {
    file = concat([good[..6], number(size, 128), good[10..]])
    if listed(file) is some(outline) {
      expect outline == listed(good)
      end = tags.read(file)?.audio_start else panic("it was listed")
      expect file[end..] == zeros(file.size - end - audio().size) + audio()
    }
  }
}

// The IDs that `list` would show, or none if it finds no tag or refuses it.
fn listed_ids(file: [u8]) -> List<Id>? {
  outline = try listed(file)
  outline.chapters.map(chapter => chapter.id) + outline.tables.map(toc => toc.id)
}

// Every extended header that the standard defines, each with its major version.
fn extended_headers() -> List<(Int, List<u8>)> {
  var headers = [number(6) + zeros(6), number(10) + [0x80, 0] + zeros(8)].map(bytes => (3, bytes))
  for choice in 0..8 {
    var fields: List<u8> = [1, u8(16 * choice)]
    if choice >= 4 { fields += [0] }                     // The tag is an update.
    if choice % 4 >= 2 { fields += [5, 1, 2, 3, 4, 5] }  // Its CRC.
    if choice % 2 == 1 { fields += [1, 0xff] }           // Its restrictions.
    headers.push((4, number(4 + fields.size) + fields))
  }

  headers
}

// Nor does this.
test "no byte of the headers hides a chapter or a table" {
  (major, extended) = each(extended_headers())
  outline = ctoc(major, "t", "a") + chap(major, "a", 0, 1) + chap(major, "b", 1, 2)
  good = tag(major, extended + outline + zeros(5), flags: 0x40) + audio()
  expect listed_ids(good)?.size == 3
  for position in 0..10 + extended.size {
    var file = copy good
    for byte in 0..=255 {
      file[position] = u8(byte)
      if listed_ids(file) is some(shown) {
        expect (position, byte, some(shown)) == (position, byte, listed_ids(good))
      }
    }
  }
}

// Nor does this, which looks for the frames' own bytes.
test "no byte that's changed elsewhere makes a new title cost a picture or a link" {
  set_time_limit(120s)
  major = each(3, 4)
  kept = [frame(major, "APIC", "pict"), frame(major, "WXXX", "link".bytes + zeros(2))]
  old_title = frame(
    major,
    "TIT2",
    each(concat([[0], "A"]), concat([[0], "A", [0]]), concat([[1, 0xff, 0xfe], "A", [0, 0, 0]])),
  )
  nested = concat([old_title, kept[0], old_title, kept[1]])
  owner = each(chap(major, "a", 0, 1, nested), ctoc(major, "a", "", nested))
  good = tag(major, owner) + audio()
  wanted: Edit = :set(id("a"), Changes { title: "New" })
  expect episodes.apply(good, wanted).file != good
  for position in 0..good.size - audio().size {
    var file = copy good
    for byte in 0..=255 {
      file[position] = u8(byte)
      after = episodes.apply(file, wanted).file catch _ { continue }
      lost = kept.filter(bytes => file.contains(bytes) and not after.contains(bytes))
      expect (position, byte, lost.size) == (position, byte, 0)
    }
  }
}
