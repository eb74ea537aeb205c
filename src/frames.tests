import ./samples { frame, zeros }

test "a frame's size follows the version" {
  body = List.filled(200, u8(7))
  expect Frame(:v2_3, "PRIV", 0x4000, body).bytes == concat(["PRIV", [0, 0, 0, 200, 0x40, 0], body])
  expect Frame(:v2_4, "PRIV", 0x4000, body).bytes == concat(["PRIV", [0, 0, 1, 72, 0x40, 0], body])
}

test "frames are split up, and written back as they were" (bodies: List<List<u8>>, padding: u8) {
  version = each(Version.all)
  stored = bodies.flat_map(body => frame(version.major, "XY12", body + zeros(130), 0xabcd))
  run = read(version, stored + zeros(padding), "the tag")
  expect run.padding == padding
  expect run.frames.map(found => copy found.body()) == bodies.map(body => body + zeros(130))
  expect run.frames.all(found => found.has_id("XY12") and found.flags() == 0xabcd)

  var written = List<u8>()
  write(edit written, run.frames)
  expect written == stored
}

test "damage is explained" {
  good = frame(4, "TIT2", "abc")
  expect read(:v2_4, good + "TPE1".bytes, "the tag") fails :damaged(
    "frame 2 of the tag is cut off inside its header"
  )
  expect read(:v2_4, good[..12], "the tag") fails :damaged(
    "frame 1 of the tag (TIT2) needs 3 bytes, but has 2"
  )
  expect read(:v2_4, frame(4, "tit2", "abc"), "the tag") fails :damaged(
    "frame 1 of the tag has no valid ID, so a size before it may be wrong"
  )
  expect read(:v2_4, good + zeros(1) + good, "the tag") fails :damaged(
    "the tag has data in its padding, so one of its sizes may be wrong"
  )
}

test "sizes of the other version are damage, and aren't guessed at" {
  body = List.filled(200, u8('x'))
  expect read(:v2_4, frame(3, "PRIV", body), "the tag") fails :damaged(
    "the size of frame 1 of the tag (PRIV) isn't in seven bits per byte"
  )
  expect read(:v2_3, frame(4, "PRIV", body), "the tag") fails :damaged(
    "frame 1 of the tag (PRIV) needs 328 bytes, but has 200"
  )
}

test "a changed frame loses its read-only flag, and keeps the others" {
  (version, flags, cleared) = each((Version.v2_3, 0xe000, 0xc000), (Version.v2_4, 0x7000, 0x6000))
  original = Frame(version, "TIT2", u16(flags), "old")
  expect revise(version, "TIT2", original, "old") == original
  expect revise(version, "TIT2", original, "new").bytes
    == frame(version.major, "TIT2", "new", cleared)
}
