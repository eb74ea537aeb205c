// Runs of edits on drawn files, in which all of the format's features can meet.
import random { Rng }
import ./edits { Changes, Edit, NewChapter }
import ./episodes
import ./ids { Id }
import ./model
import ./model_edits
import ./samples { audio, chap, ctoc, frame, number, picture, tag, zeros }

// There are few of each, so that edits collide. Some are IDs that the program would choose.
const chapter_ids: List<Text> = ["a", "b", "ch4", "toc1"]
const table_ids: List<Text> = ["t", "u", "ch3"]
const titles: List<Text> = ["", "A", "A / B", "Zoë", "€🎙", "é".repeat(130)]

fn pick<T: Copy>(edit rng: Rng, choices: [T]) -> T { choices[rng.below(choices.size)] }

fn drawn_title(edit rng: Rng, major: Int) -> List<u8> {
  bodies: List<List<u8>> = [
    [0],
    [0, 'A'],
    [0, 'Z', 'o', 0xeb, 0],
    [1, 0xfe, 0xff, 0, 'A', 0, 0],
    [2, 0x20, 0xac, 0xd8, 0x3c, 0xdf, 0x99],
    [3, 'A', 0, 'B'],
  ]
  body = pick(edit rng, bodies)
  restored(edit rng, major, frame(major, "TIT2", body))
}

// Now and then, stores a plain frame as read-only, grouped or unsynchronised.
fn restored(edit rng: Rng, major: Int, plain: [u8]) -> List<u8> {
  (id, body) = (plain[..4].utf8_lossy(), plain[10..])
  match (major, rng.below(24)) {
    (3, 0..=3) => frame(3, id, body, flags: 0xe000)
    (4, 0..=3) => frame(4, id, body, flags: 0x7000)
    (3, 4) => frame(3, id, concat([[0x81], body]), flags: 0x20)
    (4, 4) => frame(4, id, number(body.size, 128) + body.replace([0xff], [0xff, 0]), flags: 0x03)
    else => plain
  }
}

fn drawn_frames(edit rng: Rng, major: Int) -> List<List<u8>> {
  var drawn = List<List<u8>>()
  for _ in 0..rng.below(4) {
    drawn.push(match rng.below(16) {
      0..=2 => picture(major)
      3..=4 => frame(major, "WXXX", "not really zlib", flags: 0xc089)
      5 => frame(major, "XYZ1", [])
      6 => frame(major, "ASPI", zeros(11))
      else => drawn_title(edit rng, major)
    })
  }

  drawn
}

fn drawn_nested(edit rng: Rng, major: Int) -> List<u8> {
  drawn_frames(edit rng, major).flat_map(bytes => bytes) + zeros(pick(edit rng, [0, 0, 3]))
}

// A table may list any chapter or earlier table, in any order and more than once.
fn drawn_outline(edit rng: Rng, major: Int) -> List<List<u8>> {
  var drawn = List<List<u8>>(), names = copy chapter_ids[..rng.below(5)]
  for position, id in names {
    start = if rng.below(3) == 0 { rng.below(6) } else { position }
    places = [0, rng.below(3000), 50_000, 0xffff_ffff - 1024, 0xffff_ffff, 0xffff_ffff]
    offsets = (pick(edit rng, places[..3]), pick(edit rng, places))
    plain = chap(major, id, start, 2 + rng.below(6), drawn_nested(edit rng, major), offsets)
    drawn.push(restored(edit rng, major, plain))
  }

  for id in table_ids[..rng.below(4)] {
    var entries = List<Text>()
    for name in names { entries.grow_by(pick(edit rng, [0, 0, 1, 1, 1, 2]), name) }
    if rng.below(3) == 0 { rng.shuffle(edit entries) }
    plain = ctoc(major, id, entries.join(" "), drawn_nested(edit rng, major), u8(rng.below(4)))
    drawn.push(restored(edit rng, major, plain))
    names.push(id)
  }

  drawn
}

fn drawn_file(edit rng: Rng) -> List<u8> {
  major = 3 + rng.below(2)
  var stored = drawn_outline(edit rng, major) + drawn_frames(edit rng, major)
  if rng.below(3) == 0 { rng.shuffle(edit stored) }

  flags = u8(16 * rng.below(8)) & (if major == 3 { 0x60 } else { 0x70 })
  padding = if (flags & 0x10) != 0 { 0 } else { pick(edit rng, [0, 30, 500]) }
  extended: List<u8> = match (major, (flags & 0x40) != 0, rng.below(2)) {
    (_, false, _) => []
    (3, _, _) => number(6) + zeros(2) + number(padding)
    (_, _, 0) => [0, 0, 0, 6, 1, 0]
    else => [0, 0, 0, 7, 1, 0x40, 0]
  }

  tag(major, extended + stored.flat_map(bytes => bytes) + zeros(padding), flags) + audio()
}

fn drawn_id(edit rng: Rng, names: [Text]) -> Id {
  Id.read(pick(edit rng, names)) else panic("a valid ID")
}

fn sometimes<T>(edit rng: Rng, take value: T) -> T? {
  if rng.below(2) == 0 { value } else { none }
}

fn drawn_edit(edit rng: Rng) -> Edit {
  id = drawn_id(edit rng, chapter_ids + table_ids)
  toc = drawn_id(edit rng, table_ids)
  (start, end, title) = (u32(rng.below(6)), u32(2 + rng.below(6)), pick(edit rng, titles))
  match rng.below(4) {
    0 => :add(NewChapter {
      start,
      end,
      title,
      id: sometimes(edit rng, id),
      toc: sometimes(edit rng, toc),
    })
    1 => :remove(id)
    else => :set(id, Changes {
      start: sometimes(edit rng, start),
      end: sometimes(edit rng, end),
      title: sometimes(edit rng, title),
    })
  }
}

test "any run of edits on any good file matches the model, byte for byte" (seed: u64) {
  set_time_limit(120s)
  var rng = random.new(seed), changes = 0
  for _ in 0..20 {
    var file = drawn_file(edit rng)
    for _ in 0..10 {
      expect model.parse(file) is not none
      wanted = drawn_edit(edit rng)
      after = some(episodes.apply(file, wanted).file) catch _ { none }
      expect (wanted, after) == (wanted, model_edits.edited(file, wanted))
      if after is some(next) and next != file {
        changes += 1
        file = next
      }
    }
  }

  // Agreeing on refusals alone would show little.
  expect changes >= 10
}
