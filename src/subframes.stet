// The frames that are nested in a chapter or a table of contents. Only the title is understood.
import ./frames { Frame }
import ./refusal { Refusal }
import ./sizes { Version }
import ./text_frames

// `title` is the text of the first title frame, or empty if there's none.
pub type Subframes {
  pub readonly frames: List<Frame> = [],
  pub readonly title: Text = "",
  padding: Size = 0,
}

pub spec fn Subframes.stored(self) -> List<u8> {
  frames.joined(@frames) + repeated_byte(0, @padding)
}

// The pictures, the links and all else that isn't a title.
pub spec fn Subframes.unrecognized(self) -> List<Frame> {
  @frames.filter(frame => frame.bytes[..4] != "TIT2".bytes)
}

// What the first title says, or none if it can't be read.
spec fn title_in(version: Version, nested: [Frame]) -> Text? {
  frame = nested.first_where(each => each.bytes[..4] == "TIT2".bytes) else return ""
  text_frames.decode(version, try frames.held(version, frame))
}

// These frames can be nested in a tag of this version, and `title` is what they say.
pub spec fn Subframes.is_valid(self, version: Version) -> Bool {
  opaque
  title_in(version, @frames) == @title and every frame in @frames {
    frames.is_valid(version, frame)
      and not frames.is_chap_or_ctoc(frame)
      and not is_overlong_title(version, frame, @padding)
  }
}

// This is the only title, or if it's empty, there's no title frame at all.
pub spec fn Subframes.is_titled(self, title: Str) -> Bool {
  @title == title and @frames.size == @unrecognized().size + if title.is_empty() { 0 } else { 1 }
}

pub fn Subframes.new() -> Subframes { Subframes {} }

// `owner` names the chapter or the table, for messages.
pub fn read(version: Version, bytes: [u8], owner: Str) -> Subframes {
  claim if succeeds { frames.splits_into(version, bytes, result.frames) }
  claim if succeeds { result.stored() == bytes and result.is_valid(version) }
  claim every nested: Subframes {
    if nested.is_valid(version) and nested.stored() == bytes { succeeds and result == nested }
  }

  run = frames.read(version, bytes, owner)

  // These belong at the top of the tag. Here they'd be hidden, and be removed with their owner.
  if run.frames.any(frames.is_outline_frame) {
    fail Refusal.damaged("{owner} has a chapter or a table inside it, so its size may be too large")
  }

  // Such a frame would pass for text, and be deleted with the title.
  if run.frames.any(frame => is_overlong_title(version, frame, run.padding)) {
    fail Refusal.damaged("a title of {owner} has a frame inside it, so its size may be too large")
  }

  var title = ""
  if run.frames.first_where(frame => frame.has_id("TIT2")) is some(frame) {
    title = text_frames.decode(version, frame.contents(version, "the title of {owner}"))
      else fail Refusal.damaged("the title of {owner} isn't valid text")
  }

  Subframes { frames: run.frames, title, padding: run.padding }
}

// Whether this is a title with another frame in its body. Zeros at the end of that frame may have
// been taken for `padding`. An empty frame doesn't count, as it looks like a word with zeros after.
fn is_overlong_title(version: Version, frame: Frame, padding: Size) -> Bool {
  if not frame.has_id("TIT2") { return false }

  body = frame.body()
  for at in 0..body.size {
    size = frames.announced_size(version, body[at..]) else continue
    if frames.header_size < size <= body.size - at + padding { return true }
  }

  false
}

pub fn Subframes.write(self, edit out: List<u8>) {
  claim out == old out + @stored()

  frames.write(edit out, @frames)
  out.grow_by(@padding, 0)
}

pub fn Subframes.has_unrecognized(self) -> Bool { @frames.any(frame => not frame.has_id("TIT2")) }

// An empty title takes the title frame away.
pub fn Subframes.set_title(edit self, version: Version, title: Str) {
  // The other nested frames keep their bytes and their order.
  claim @unrecognized() == (old self).unrecognized()
  claim if succeeds { @is_titled(title) }
  claim if (old self).is_valid(version) { @is_valid(version) }

  if @has_sole_title(version, title) { return }

  var kept = @frames.filter(frame => not frame.has_id("TIT2"))
  if not title.is_empty() {
    original = copy @frames.first_where(frame => frame.has_id("TIT2"))

    body = text_frames.encode(version, title)
    frame = frames.revise(version, "TIT2", original, body, "the old title")
    if text_frames.decode(version, body) != title or is_overlong_title(version, frame, @padding) {
      fail Refusal.bad_edit("that title wouldn't read back as it was given")
    }

    // It goes first, since some players look no further for it.
    kept.insert(0, frame)
  }

  @frames = kept
  @title = title
}

// What's shown can't tell us this, since it leaves out later titles and joins one title's values.
fn Subframes.has_sole_title(self, version: Version, title: Str) -> Bool {
  not title.is_empty()
    and title == @title
    and @frames.filter(frame => frame.has_id("TIT2")) is [only]
    and text_frames.values(version, only.contents(version, "the old title"))?.size == 1
}
