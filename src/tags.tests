import ./samples { audio, chap, frame, number, tag, zeros }

fn rewritten(file: [u8], contents: [u8]) -> List<u8> {
  (read(file) else panic("the sample has a tag")).write(contents)
}

test "the tag's size has seven bits per byte in both versions" {
  major = each(3, 4)
  file = concat(["ID3", [u8(major), 0, 0, 0, 0, 2, 1], frame(major, "PRIV", zeros(247)), audio()])
  expect read(file)?.audio_start == 267
  expect read(file)?.frames.size == 1
}

expect read(audio()) is none
expect read([]) is none

test "a tag keeps its size while its frames fit, and otherwise grows with room to spare" {
  major = each(3, 4)
  file = tag(major, zeros(200), flags: 0x20)
  small = frame(major, "PRIV", "x")
  exact = frame(major, "PRIV", zeros(190))
  large = frame(major, "PRIV", zeros(191))
  expect rewritten(file, small) == tag(major, small + zeros(189), flags: 0x20)
  expect rewritten(file, exact) == tag(major, exact, flags: 0x20)
  expect rewritten(file, large) == tag(major, large + zeros(1024), flags: 0x20)
}

test "a tag with a footer gets no padding" {
  contents = frame(4, "PRIV", zeros(each(1, 300)))
  file = tag(4, frame(4, "PRIV", zeros(50)), flags: 0x10)
  expect rewritten(file, contents) == tag(4, contents, flags: 0x10)
}

test "a 2.3 extended header is told the new size of the padding" {
  start = number(6) + zeros(2)
  contents = frame(3, "PRIV", "x")
  expect rewritten(tag(3, start + number(300) + zeros(300), flags: 0x40), contents)
    == tag(3, start + number(289) + contents + zeros(289), flags: 0x40)
}

test "a 2.4 extended header is kept" {
  extended: List<u8> = if each(true, false) { [0, 0, 0, 6, 1, 0] } else { [0, 0, 0, 7, 1, 0x40, 0] }
  contents = frame(4, "PRIV", "x")
  expect rewritten(tag(4, extended + zeros(11), flags: 0x40), contents)
    == tag(4, extended + contents, flags: 0x40)
}

test "a tag with a CRC or restrictions is read, but not rewritten" {
  for file in [
    tag(3, number(10) + [0x80, 0] + zeros(8), flags: 0x40),
    tag(4, number(12) + [1, 0x20, 5] + zeros(5), flags: 0x40),
    tag(4, number(8) + [1, 0x10, 1, 0], flags: 0x40),
  ] {
    expect read(file) is not none
    expect rewritten(file, []) fails :unsafe(
      "the extended header has a CRC, restrictions or unknown fields"
    )
  }
}

test "what's left out is named" {
  expect read(tag(2, [])) fails :unsupported("the tag is ID3v2.2, and not 2.3 or 2.4")
  expect read(tag(3, [], flags: 0x10)) fails :unsupported(
    "the tag has a flag that ID3v2.3 doesn't define"
  )
  expect read(tag(4, [], flags: 0x08)) fails :unsupported(
    "the tag has a flag that ID3v2.4 doesn't define"
  )
}

test "damage is explained" {
  expect read("ID3") fails :damaged("the file ends inside the tag's header")
  expect read(concat(["ID3", [3, 0, 0], number(128), zeros(128)])) fails :damaged(
    "the tag's size isn't in seven bits per byte"
  )
  expect read(tag(3, zeros(20))[..29]) fails :damaged("it needs 30 bytes, but the file has 29")
  expect read(tag(4, [], flags: 0x10)[..10] + audio()) fails :damaged(
    "its footer doesn't match its header"
  )
  expect read(tag(each(3, 4), number(each(5, 11)) + zeros(6), flags: 0x40)) fails :damaged(
    "its extended header has an impossible size"
  )
}

test "a size that reaches into the audio is damage" {
  expect read(tag(3, zeros(5) + audio())) fails :damaged(
    "the tag has data in its padding, so one of its sizes may be wrong"
  )
}

test "a size that stops short between two frames is damage" {
  major = each(3, 4)
  inside = each(zeros(0), frame(major, "TIT2", "x"))
  outside = frame(major, "XYZ1", zeros(each(0, 300))) + each(zeros(0), audio())
  expect read(tag(major, inside) + outside) fails :damaged(
    "a frame (XYZ1) comes after its end, so its size may be too small"
  )
}

test "an extended header whose size takes in a frame is damage" {
  major = each(3, 4)
  chapter = chap(major, "a", 0, 1)
  fields = if major == 3 { zeros(6) } else { [1, 0] }
  expect read(tag(major, number(6 + chapter.size) + fields + chapter, flags: 0x40)) fails :damaged(
    "its extended header has an impossible size"
  )
}

test "a footer whose flag is lost is damage" {
  var file = tag(4, frame(4, "TIT2", "x"), flags: 0x10) + audio()
  file[5] = 0
  file[30] = each(11, 99)  // The footer's size makes no difference.
  expect read(file) fails :damaged("it has a footer that its header leaves out")
}

test "what else may follow a tag isn't taken for one of its frames" {
  major = each(3, 4)
  for after in [
    zeros(50) + audio(),
    tag(major, frame(major, "TIT2", "x")),
    concat(["RIFF", [0, 0, 1, 0], "WAVE", zeros(65_532)]),
    concat(["TAGA TITLE", zeros(118)]),
    concat(["AUDIO DATA", audio()]),
    concat(["3DI"]),
  ] {
    expect read(tag(major, []) + after)?.audio_start == 10
  }
}

test "an unsynchronised tag is read, but not rewritten" {
  // A frame's size counts the added zero in 2.4, and not in 2.3.
  old_style = tag(3, concat(["PRIV", number(2), [0, 0, 0xff, 0, 0xe0]]), flags: 0x80)
  new_style = tag(4, frame(4, "PRIV", [0xff, 0, 0xe0], flags: each(0, 0x02)), flags: 0x80)
  for file in [old_style, new_style] {
    found = read(file) else panic("the sample has a tag")
    expect found.frames[0].contents(found.header.version, "it") == [0xff, 0xe0]
    expect found.write([]) fails :unsafe("the tag is unsynchronised")
  }
}
