import ./edits { Changes, NewChapter }
import ./helpers { id }
import ./model
import ./samples { audio, chap, ctoc, frame, picture, tag, title, zeros }
import ./subframes { Subframes }

// Saves the file's outline with one more chapter, whose frame takes up 28 bytes. No table lists it,
// so that nothing else grows.
fn grown(file: [u8]) -> List<u8> {
  found = tag_of(file)
  var outline = outlines.read(found.header.version, found.frames)
  outline.chapters.push(Chapter { id: id("z"), start: 8, end: 9, subframes: Subframes() })
  with_outline(file, found, outline)
}

test "other frames keep their bytes and their order, and the chapters follow them" {
  major = each(3, 4)
  compressed = frame(major, "TXXX", "not really zlib", flags: 0xc089)
  empty = frame(major, "XYZ1", [])
  first = chap(major, "a", 0, 8, picture(major))
  toc = ctoc(major, "toc", "a")
  file = tag(major, concat([compressed, first, picture(major), toc, empty, zeros(30)])) + audio()
  body = concat([compressed, picture(major), empty, toc, first, chap(major, "z", 8, 9), zeros(2)])
  expect grown(file) == tag(major, body) + audio()
}

test "an edit that changes nothing leaves every byte in place" {
  file = tag(4, chap(4, "a", 0, 8) + picture(4)) + audio()
  expect apply(file, :set(id("a"), Changes { end: 8 })).file == file
}

test "byte offsets follow the audio when it moves" {
  major = each(3, 4)
  file = tag(
    major,
    chap(major, "a", 0, 8, offsets: (66, 70)) + chap(major, "b", 0, 8, offsets: (0, 0xffff_ffff)),
  )
  body = concat([
    chap(major, "a", 0, 8, offsets: (66 + 28 + 1024, 70 + 28 + 1024)),
    chap(major, "b", 0, 8, offsets: (0, 0xffff_ffff)),
    chap(major, "z", 8, 9),
    zeros(1024),
  ])
  expect file.size == 66
  expect grown(file + audio()) == tag(major, body) + audio()
}

test "byte offsets follow the audio when a tag with a footer shrinks" {
  file = tag(4, chap(4, "a", 0, 8, offsets: (76, 80)) + chap(4, "b", 0, 8), flags: 0x10) + audio()
  expect apply(file, :remove(id("b"))).file
    == tag(4, chap(4, "a", 0, 8, offsets: (48, 52)), flags: 0x10) + audio()
}

test "an offset that can't follow the audio stops the edit" {
  expect grown(tag(3, chap(3, "a", 0, 8, offsets: (50, 0xffff_ffff - 28 - 1024)))) fails :unsafe(
    "a chapter's byte offset would no longer fit"
  )
}

test "a seek index allows only edits that fit in the padding" {
  index = frame(4, "ASPI", zeros(11))
  expect grown(tag(4, index + zeros(28))) == tag(4, index + chap(4, "z", 8, 9))
  expect grown(tag(4, index + zeros(27))) fails :unsafe(
    "the audio would have to move, which would break its seek index (ASPI)"
  )
}

test "only MPEG audio is given a first tag" {
  expect grown(audio()) == tag(3, chap(3, "z", 8, 9) + zeros(1024)) + audio()
  for other in [zeros(0), concat([zeros(4), "ftypM4A "]), concat(["RIFF"]), [0xff, 0xfe, 'a', 0]] {
    expect grown(other) fails :unsafe(
      "the file starts with neither an ID3v2 tag nor MP3 or AAC audio"
    )
  }
}

test "an entry that names nothing stops even the edit that would mend it" {
  new = NewChapter { start: 8, end: 9, id: id("z") }
  expect apply(tag(3, ctoc(3, "toc", "z")), :add(new)) fails :damaged(
    "table toc lists z, which isn't in the tag"
  )
}

// ## A model of a run of edits, which builds each expected file from scratch

type Name = a | b | c
type Time = u32 where it <= 5
type Step = add(Name, Time, Time, u8) | move(Name, Time) | retitle(Name, u8) | remove(Name)

data ModelChapter { name: Name, start: Time, end: Time, title_size: u8, has_picture: Bool = false }

// A title's size is all that's generated, since that is what the two versions write differently.
fn text_of(size: u8) -> Text { "t".repeat(size) }

fn Step.to_edit(self) -> edits.Edit {
  match self {
    :add(name, start, end, size) =>
      :add(NewChapter { start, end, title: text_of(size), id: id(name.name) })
    :move(name, start) => :set(id(name.name), Changes { start })
    :retitle(name, size) => :set(id(name.name), Changes { title: text_of(size) })
    :remove(name) => :remove(id(name.name))
  }
}

// Returns none if the step should be refused.
fn model_step(take chapters: List<ModelChapter>, step: Step) -> List<ModelChapter>? {
  match step {
    :add(name, start, end, title_size) => {
      if chapters.any(chapter => chapter.name == name) { return none }
      chapters.push(ModelChapter { name, start, end, title_size })
    }
    :move(name, start) =>
      chapters[try chapters.find_where(chapter => chapter.name == name)].start = start
    :retitle(name, size) =>
      chapters[try chapters.find_where(chapter => chapter.name == name)].title_size = size
    :remove(name) => _ = chapters.remove(try chapters.find_where(chapter => chapter.name == name))
  }

  if chapters.any(chapter => chapter.end < chapter.start) { return none }
  chapters.sorted_by(chapter => chapter.start)
}

fn model_frames(major: Int, chapters: [ModelChapter]) -> List<u8> {
  var body = picture(major)
  if chapters.size > 0 {
    body += ctoc(major, "toc1", chapters.map(chapter => chapter.name.name).join(" "))
  }

  for chapter in chapters {
    var nested = if chapter.title_size > 0 {
      title(major, text_of(chapter.title_size))
    } else {
      zeros(0)
    }

    if chapter.has_picture { nested += picture(major) }
    body += chap(major, chapter.name.name, chapter.start, chapter.end, nested)
  }

  body
}

test "any run of edits matches the model, byte for byte" (steps: List<Step>, drawn: List<u8>) {
  major = each(3, 4)
  with_chapter = tag(major, chap(major, "b", 0, 1))
  sound = each(zeros(0), frame(major, "AA0A", []), tag(major, []), with_chapter) + drawn
  var chapters: List<ModelChapter> = [
    ModelChapter { name: :a, start: 1, end: 4, title_size: 3, has_picture: true },
  ]
  var room = model_frames(major, chapters).size
  var file = tag(major, model_frames(major, chapters)) + sound
  for step in steps {
    if model.parse(file) is none and model.starts_with_tag(sound) {
      expect apply(file, step.to_edit()) fails :another_tag(_)
    } else if model.parse(file) is none {
      // The sound starts with a whole frame or a footer, so the tag seems to have been cut short.
      expect apply(file, step.to_edit()) fails :damaged(_)
    } else if model_step(chapters, step) is some(next) {
      chapters = next
      body = model_frames(major, chapters)
      if body.size > room { room = body.size + 1024 }
      file = apply(file, step.to_edit()).file
      expect file == tag(major, body + zeros(room - body.size)) + sound
    } else {
      expect apply(file, step.to_edit()) fails :bad_edit(_)
    }
  }
}
