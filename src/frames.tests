import ./samples { frame, zeros }

test "a frame's size follows the version" {
  body = List.filled(200, u8(7))
  expect Frame(:v2_3, "PRIV", 0x4000, body).bytes == concat(["PRIV", [0, 0, 0, 200, 0x40, 0], body])
  expect Frame(:v2_4, "PRIV", 0x4000, body).bytes == concat(["PRIV", [0, 0, 1, 72, 0x40, 0], body])
}

test "frames are split up, and written back as they were" (bodies: List<List<u8>>, padding: u8) {
  version = each(Version.all)
  stored = bodies.flat_map(body => frame(version.major, "XY12", body + zeros(130), 0xabcd))
  run = read(version, stored + zeros(padding), "the tag")
  expect run.padding == padding
  expect run.frames.map(found => copy found.body()) == bodies.map(body => body + zeros(130))
  expect run.frames.all(found => found.has_id("XY12") and found.flags() == 0xabcd)

  var written = List<u8>()
  write(edit written, run.frames)
  expect written == stored
}

test "damage is explained" {
  good = frame(4, "TIT2", "abc")
  expect read(:v2_4, good + "TPE1".bytes, "the tag") fails :damaged(
    "frame 2 of the tag is cut off inside its header"
  )
  expect read(:v2_4, good[..12], "the tag") fails :damaged(
    "frame 1 of the tag (TIT2) needs 3 bytes, but has 2"
  )
  expect read(:v2_4, frame(4, "tit2", "abc"), "the tag") fails :damaged(
    "frame 1 of the tag has no valid ID, so a size before it may be wrong"
  )
  expect read(:v2_4, good + zeros(1) + good, "the tag") fails :damaged(
    "the tag has data in its padding, so one of its sizes may be wrong"
  )
}

test "sizes of the other version are damage, and aren't guessed at" {
  body = List.filled(200, u8('x'))
  expect read(:v2_4, frame(3, "PRIV", body), "the tag") fails :damaged(
    "the size of frame 1 of the tag (PRIV) isn't in seven bits per byte"
  )
  expect read(:v2_3, frame(4, "PRIV", body), "the tag") fails :damaged(
    "frame 1 of the tag (PRIV) needs 328 bytes, but has 200"
  )
}

test "a changed frame loses its read-only flag, and keeps the others" {
  (version, flags, cleared) = each((Version.v2_3, 0xe000, 0xc000), (Version.v2_4, 0x7000, 0x6000))
  original = Frame(version, "TIT2", u16(flags), "old")
  expect revise(version, "TIT2", original, "old", "it") == original
  expect revise(version, "TIT2", original, "new", "it").bytes
    == frame(version.major, "TIT2", "new", cleared)
}

test "the ways of storing a body are undone, or named" {
  expect Frame(:v2_3, "TIT2", 0x20, [0x81, 0xff, 0]).contents(:v2_3, "it") == [0xff, 0]
  expect Frame(:v2_4, "TIT2", 0x43, [0x81, 0, 0, 0, 3, 0xff, 0, 0, 0xff, 0]).contents(:v2_4, "it")
    == [0xff, 0, 0xff]
  expect Frame(:v2_4, "TIT2", 0x01, "abc").contents(:v2_4, "it") fails :damaged(
    "it is too short for its flags"
  )
  for (version, flags, why) in [
    (Version.v2_3, 0x80, "it is compressed"),
    (Version.v2_4, 0x09, "it is compressed"),
    (Version.v2_3, 0x40, "it is encrypted"),
    (Version.v2_4, 0x04, "it is encrypted"),
    (Version.v2_3, 0x02, "it has a flag that ID3v2.3 doesn't define"),
    (Version.v2_4, 0x80, "it has a flag that ID3v2.4 doesn't define"),
  ] {
    expect Frame(version, "TIT2", u16(flags), "abcde")
      .contents(version, "it") fails Refusal.unsupported(why)
  }
}

test "a frame that's stored in a special way is kept, but not changed" {
  original = Frame(:v2_4, "TIT2", 0x02, [0xff, 0])
  expect revise(:v2_4, "TIT2", original, [0xff], "it") == original
  expect revise(:v2_4, "TIT2", original, "new", "it") fails :unsafe(
    "it is grouped, unsynchronised or stored with a data length"
  )
}
