// Runs of edits on drawn files, in which all of the format's features can meet.
import random { Rng }
import ./edits { Changes, Edit, NewChapter, Notes, Shift }
import ./episodes
import ./helpers
import ./ids { Id }
import ./model { Episode, Raw }
import ./model_edits { exported_title }
import ./outlines
import ./samples { audio, chap, ctoc, frame, number, picture, tag, zeros }
import ./show_notes { Line }
import ./tags

// There are few of each, so that edits collide. Some are IDs that the program would choose.
const chapter_ids: List<Text> = ["a", "b", "ch4", "toc1"]
const table_ids: List<Text> = ["t", "u", "ch3"]
const titles: List<Text> = ["", "A", "A / B", "Zoë", "–A’", "€🎙", "é".repeat(130)]

fn pick<T: Copy>(edit rng: Rng, choices: [T]) -> T { choices[rng.below(choices.size)] }

fn drawn_title(edit rng: Rng, major: Int) -> List<u8> {
  bodies: List<List<u8>> = [
    [0],
    [0, 'A'],
    [0, 'Z', 'o', 0xeb, 0],
    [1, 0xfe, 0xff, 0, 'A', 0, 0],
    [2, 0x20, 0xac, 0xd8, 0x3c, 0xdf, 0x99],
    [3, 'A', 0, 'B'],
    [0, ' ', 'A', 0x85],
    [0, ' ', 'A', 0x81],
    [0, 0x96, 'A', 0x92],
    [0, '-', '\t', 'A'],
    [2, 0x20, 0x28, 0, 'A', 0x20, 0x29],
  ]
  body = pick(edit rng, bodies)
  restored(edit rng, major, frame(major, "TIT2", body))
}

// Now and then, stores a plain frame as read-only, grouped or unsynchronised.
fn restored(edit rng: Rng, major: Int, plain: [u8]) -> List<u8> {
  (id, body) = (plain[..4].utf8_lossy(), plain[10..])
  match (major, rng.below(24)) {
    (3, 0..=3) => frame(3, id, body, flags: 0xe000)
    (4, 0..=3) => frame(4, id, body, flags: 0x7000)
    (3, 4) => frame(3, id, concat([[0x81], body]), flags: 0x20)
    (4, 4) => frame(4, id, number(body.size, 128) + body.replace([0xff], [0xff, 0]), flags: 0x03)
    else => plain
  }
}

fn drawn_frames(edit rng: Rng, major: Int) -> List<List<u8>> {
  var drawn = List<List<u8>>()
  for _ in 0..rng.below(4) {
    drawn.push(match rng.below(16) {
      0..=2 => picture(major)
      3..=4 => frame(major, "WXXX", "not really zlib", flags: 0xc089)
      5 => frame(major, "XYZ1", [])
      6 => frame(major, "ASPI", zeros(11))
      else => drawn_title(edit rng, major)
    })
  }

  drawn
}

fn drawn_nested(edit rng: Rng, major: Int) -> List<u8> {
  drawn_frames(edit rng, major).flat_map(bytes => bytes) + zeros(pick(edit rng, [0, 0, 3]))
}

// A table may list any chapter or earlier table, in any order and more than once.
fn drawn_outline(edit rng: Rng, major: Int) -> List<List<u8>> {
  var drawn = List<List<u8>>(), names = copy chapter_ids[..rng.below(5)]
  for position, id in names {
    start = if rng.below(3) == 0 { rng.below(6) } else { position }
    places = [0, rng.below(3000), 50_000, 0xffff_ffff - 1024, 0xffff_ffff, 0xffff_ffff]
    offsets = (pick(edit rng, places[..3]), pick(edit rng, places))
    plain = chap(major, id, start, 2 + rng.below(6), drawn_nested(edit rng, major), offsets)
    drawn.push(restored(edit rng, major, plain))
  }

  for id in table_ids[..rng.below(4)] {
    var entries = List<Text>()
    for name in names { entries.grow_by(pick(edit rng, [0, 0, 1, 1, 1, 2]), name) }
    if rng.below(3) == 0 { rng.shuffle(edit entries) }
    plain = ctoc(major, id, entries.join(" "), drawn_nested(edit rng, major), u8(rng.below(4)))
    drawn.push(restored(edit rng, major, plain))
    names.push(id)
  }

  drawn
}

fn drawn_file(edit rng: Rng) -> List<u8> {
  major = 3 + rng.below(2)
  var stored = drawn_outline(edit rng, major) + drawn_frames(edit rng, major)
  if rng.below(3) == 0 { rng.shuffle(edit stored) }

  flags = u8(16 * rng.below(8)) & (if major == 3 { 0x60 } else { 0x70 })
  padding = if (flags & 0x10) != 0 { 0 } else { pick(edit rng, [0, 30, 500]) }
  extended: List<u8> = match (major, (flags & 0x40) != 0, rng.below(2)) {
    (_, false, _) => []
    (3, _, _) => number(6) + zeros(2) + number(padding)
    (_, _, 0) => [0, 0, 0, 6, 1, 0]
    else => [0, 0, 0, 7, 1, 0x40, 0]
  }

  tag(major, extended + stored.flat_map(bytes => bytes) + zeros(padding), flags) + audio()
}

fn drawn_id(edit rng: Rng, names: [Text]) -> Id { helpers.id(pick(edit rng, names)) }

fn sometimes<T>(edit rng: Rng, take value: T) -> T? {
  if rng.below(2) == 0 { value } else { none }
}

fn drawn_edit(edit rng: Rng) -> Edit {
  id = drawn_id(edit rng, chapter_ids + table_ids)
  toc = drawn_id(edit rng, table_ids)
  (start, end, title) = (u32(rng.below(6)), u32(2 + rng.below(6)), pick(edit rng, titles))
  match rng.below(4) {
    0 => :add(NewChapter {
      start,
      end,
      title,
      id: sometimes(edit rng, id),
      toc: sometimes(edit rng, toc),
    })
    1 => :remove(id)
    else => :set(id, Changes {
      start: sometimes(edit rng, start),
      end: sometimes(edit rng, end),
      title: sometimes(edit rng, title),
    })
  }
}

// Makes a run of edits on each of some drawn files, and expects the model's bytes after each edit.
// `next_edit` is given the file as it is by then.
fn expect_runs_match_model(
  seed: u64,
  files: Int,
  steps: Int,
  next_edit: fn(edit Rng, [u8]) -> Edit,
) {
  var rng = random.new(seed), changes = 0
  for _ in 0..files {
    var file = drawn_file(edit rng)
    for _ in 0..steps {
      expect model.parse(file) is not none
      wanted = next_edit(edit rng, file)
      after = some(episodes.apply(file, wanted).file) catch _ { none }
      expect (wanted, after) == (wanted, model_edits.edited(file, wanted))
      if after is some(next) and next != file {
        changes += 1
        file = next
      }
    }
  }

  // Agreeing on refusals alone would show little.
  expect changes >= 10
}

test "any run of edits on any good file matches the model, byte for byte" (seed: u64) {
  set_time_limit(120s)
  expect_runs_match_model(seed, files: 20, steps: 10, (edit rng, _) => drawn_edit(edit rng))
}

// ## Imports

fn parsed(file: [u8]) -> Episode { model.parse(file) else panic("the tag is good") }

// Most lines have some of an old chapter's start, end and title, so that every pass has work to do.
fn drawn_notes(edit rng: Rng, episode: Episode) -> Notes {
  var wanted = episode.chapters.filter(_ => rng.below(5) > 0).map(chapter => {
    (chapter.times.0, chapter.times.1, exported_title(episode.major, chapter))
  })

  wanted.grow_by(if wanted.is_empty() { 1 } else { pick(edit rng, [0, 0, 1, 2]) }, (3, 7, "A"))
  rng.shuffle(edit wanted)

  var lines = List<Line>()
  for (start, end, title) in wanted {
    lines.push(Line {
      number: lines.size + 1,
      start: u32(pick(edit rng, [start, start, rng.below(6)])),
      end: u32(pick(edit rng, [end, end, 5 + rng.below(3)])),
      title: if rng.below(3) == 0 { pick(edit rng, titles) } else { title },
    })
  }

  toc = drawn_id(edit rng, table_ids)
  Notes {
    lines: lines.sorted_by(line => line.start),
    toc: if rng.below(4) == 0 { toc } else { none },
  }
}

test "any run of imports on any good file matches the model, byte for byte" (seed: u64) {
  set_time_limit(120s)
  expect_runs_match_model(seed, files: 30, steps: 4, (edit rng, file) => {
    :import(drawn_notes(edit rng, parsed(file)))
  })
}

fn headings(episode: Episode) -> Map<List<u8>, (Int, Int, Text)> {
  Map.of(episode.chapters, chapter => {
    (chapter.id, (chapter.times.0, chapter.times.1, exported_title(episode.major, chapter)))
  })
}

// Each nested frame that isn't a title, with the ID of its chapter or its table.
fn unrecognized(episode: Episode) -> List<(List<u8>, Raw)> {
  (episode.chapters + episode.tables).sorted_by(owner => owner.id[..]).flat_map(owner => {
    owner.nested.filter(raw => raw.id != "TIT2").map(raw => (owner.id, raw))
  })
}

// This only reads the two files, so it would notice a mistake that the model's import shared.
test "an import gives just the notes' chapters, loses nothing else and counts what it did" (
  seed: u64,
) {
  set_time_limit(120s)
  var rng = random.new(seed), accepted = 0
  for _ in 0..100 {
    file = drawn_file(edit rng)
    notes = drawn_notes(edit rng, parsed(file))
    edited = episodes.apply(file, :import(notes)) catch _ { continue }
    accepted += 1

    (before, after) = (parsed(file), parsed(edited.file))
    (was, now) = (headings(before), headings(after))
    expect now.values().sorted()
      == notes.lines.map(line => (Int(line.start), Int(line.end), line.title)).sorted()
    expect unrecognized(after) == unrecognized(before)
    expect after.others == before.others and after.audio == before.audio

    added = now.count((id, _) => not was.has(id))
    changed = now.count((id, heading) => was.has(id) and was.get(id) != heading)
    removed = was.count((id, _) => not now.has(id))
    expect edited.report == "{added} added, {changed} changed, {removed} removed"
  }

  expect accepted >= 10
}

test "importing any good file's export leaves it byte for byte as it was" (seed: u64) {
  set_time_limit(120s)
  var rng = random.new(seed)
  for _ in 0..100 {
    file = drawn_file(edit rng)
    found = tags.read(file) else panic("the file has a tag")
    chapters = outlines.read(found.header.version, found.frames).chapters
    if chapters.is_empty() { continue }

    lines = show_notes.parse(show_notes.format(chapters, is_plain: false), none)
    expect episodes.apply(file, :import(Notes { lines }))
      == episodes.Edited { file, report: "0 added, 0 changed, 0 removed" }
  }
}

// ## Shifts

fn drawn_shift(edit rng: Rng) -> Shift {
  (at, length) = (u32(rng.below(8)), u32(rng.below(6)))
  if rng.below(2) == 0 { :insert(at, length) } else { :cut(at, length) }
}

test "any run of shifts on any good file matches the model, byte for byte" (seed: u64) {
  set_time_limit(120s)
  expect_runs_match_model(seed, files: 40, steps: 4, (edit rng, _) => {
    // Some stretches take times to the largest, or just past it.
    (at, long) = (u32(rng.below(8)), u32(0xffff_ffff - rng.below(10)))
    :shift(match rng.below(8) {
      0 => :insert(at, long)
      1 => :cut(at, long)
      else => drawn_shift(edit rng)
    })
  })
}

// Edits a show as an audio editor would. Its milliseconds are numbered, and new ones are none.
fn spliced(take show: List<Int?>, shift: Shift) -> List<Int?> {
  match shift {
    :insert(at, length) => for _ in 0..length { show.insert(at, none) }
    :cut(at, length) => show.remove_range(at, at + length)
  }

  show
}

// The numbered milliseconds that a player would play for these times.
fn played(show: [Int?], times: (Int, Int)) -> List<Int> {
  if times.1 < times.0 { [] } else { show[times.0..times.1].filter_map(ms => ms) }
}

// This works out no new time, so it would notice a mistake that the model's shift shared.
test "after a shift, each chapter plays what's left of its audio, and the counts are right" (
  seed: u64,
) {
  set_time_limit(120s)
  var rng = random.new(seed), accepted = 0
  for _ in 0..100 {
    (file, shift) = (drawn_file(edit rng), drawn_shift(edit rng))
    edited = episodes.apply(file, :shift(shift)) catch _ { continue }
    accepted += 1

    (before, after) = (parsed(file), parsed(edited.file))
    old_show = List.filled_by(20, ms => some(Int(ms)))
    new_show = spliced(old_show, shift)
    for chapter in before.chapters {
      times = after.chapters.first_where(other => other.id == chapter.id)?.times else (0, 0)
      expect played(new_show, times)
        == played(old_show, chapter.times).filter(ms => new_show.has(ms))
    }

    expect unrecognized(after) == unrecognized(before)
    expect after.others == before.others and after.audio == before.audio

    (was, now) = (headings(before), headings(after))
    changed = now.count((id, heading) => was.get(id) != heading)
    expect edited.report == "{changed} changed, {was.size - now.size} removed"
  }

  expect accepted >= 10
}

test "a stretch that was inserted can be cut, which gives every chapter its old times" (seed: u64) {
  set_time_limit(120s)
  var rng = random.new(seed), changes = 0
  for _ in 0..100 {
    (file, at, length) = (drawn_file(edit rng), u32(rng.below(8)), u32(1 + rng.below(5)))
    inserted = episodes.apply(file, :shift(:insert(at, length))) catch _ { continue }
    if inserted.file != file { changes += 1 }

    cut = episodes.apply(inserted.file, :shift(:cut(at, length)))
    expect headings(parsed(cut.file)) == headings(parsed(file)) and cut.report == inserted.report
  }

  expect changes >= 5
}
