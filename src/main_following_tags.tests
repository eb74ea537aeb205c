// What every command does about tags that follow the first.
import server/scenarios { CommandResult, read_file_bytes, run_command, write_file }
import ./main { Use, expect_refused, refused, with_episode, zeroed_chap }
import ./samples { audio, chap, ctoc, frame, number, tag, title, zeros }

fn intro(major: Int) -> List<u8> {
  ctoc(major, "toc", "a") + zeroed_chap(major, "a", 0, 10_000, title(major, "Intro"))
}

test "chapters in a second tag stop list and add" with scenarios {
  // The chapter's start offset points to the audio, which an edit of the first tag would move.
  outline = ctoc(3, "toc", "a") + chap(3, "a", 0, 10_000, title(3, "Intro"), offsets: (102, 0))
  file = tag(3, title(3, "Episode 7")) + tag(3, outline) + audio()
  with_episode(file, () => {
    expect_refused("list ep.mp3", ["another tag"])
    expect_refused("add ep.mp3 --start 10 --end 20", ["another tag"])
  })
}

test "chapters in a third tag, after a footer, stop remove" with scenarios {
  second = tag(4, title(4, "Episode 7"), flags: 0x10)
  file = concat([tag(3, intro(3) + zeros(8)), second, tag(4, intro(4)), audio()])
  with_episode(file, () => expect_refused("remove ep.mp3 a", ["another tag"]))
}

test "a second tag that's cut short stops set" with scenarios {
  file = tag(4, intro(4)) + tag(3, title(3, "Episode 7") + intro(3))[..34]
  with_episode(file, () => expect_refused("set ep.mp3 a --title Hello", ["another tag"]))
}

test "the refusal says where the other tag is, and what's wrong with it" with scenarios {
  file = tag(3, []) + tag(4, []) + tag(3, chap(3, "a", 0, 1))
  with_episode(file, () => {
    expect run_command("list ep.mp3") == refused(
      "another tag follows the first: "
        + "the one at byte 20 has chapters or a table, which a player may use"
    )

    write_file("ep.mp3", file[..35])
    expect run_command("list ep.mp3") == refused(
      "another tag follows the first: it may hold chapters, but from byte 20 on, "
        + "the tag is damaged: it needs 38 bytes, but the file has 15"
    )
  })
}

test "a second tag that only mentions chapters is kept" with scenarios {
  rest = concat([tag(4, title(4, "CHAP and CTOC") + zeros(6)), audio()])
  expected = """
    ID3v2.3 tag with 2 chapters

    CHAPTER  START         END           TITLE
    a        00:00:00.000  00:00:10.000  Intro
    ch2      00:00:10.000  00:00:20.000  News

    TABLE  KIND                TITLE  ENTRIES
    toc    top-level, ordered         a ch2

    """
  with_episode(tag(3, intro(3)) + rest, () => {
    expect run_command("add ep.mp3 --start 10 --end 20 --title News")
      == CommandResult { stdout: "added chapter ch2\n" }
    expect read_file_bytes("ep.mp3") is some(after) and after.ends_with(zeros(1024) + rest)
    expect run_command("list ep.mp3") == CommandResult { stdout: expected }
  })
}

test "a second tag that's ID3v2.2 is kept" with scenarios {
  rest = concat([tag(2, concat(["TT2", [0, 0, 4, 0], "Ep7"])), audio()])
  with_episode(tag(3, intro(3)) + rest, () => {
    expect run_command("set ep.mp3 a --title Hello") == CommandResult { stdout: "updated a\n" }
    body = ctoc(3, "toc", "a") + zeroed_chap(3, "a", 0, 10_000, title(3, "Hello"))
    expect read_file_bytes("ep.mp3") == tag(3, body) + rest
  })
}

type Form = plain | extended | unsynchronised | with_footer

// A large one is longer than `list` reads at once.
data Layout { is_2_4: Bool, form: Form, is_large: Bool }

fn Layout.major(self) -> Int {
  if @is_2_4 or @form == :with_footer { 4 } else { 3 }
}

// A sound tag with `last` as its last frame, after others that could be mistaken for chapters.
fn Layout.holding(self, last: [u8]) -> List<u8> {
  major = @major()
  attached = frame(major, "GEOB", intro(major) + zeros(if @is_large { 70_000 } else { 0 }))
  body = concat([frame(major, "TIT2", [9]), attached, frame(major, "PRIV", [0xff, 0xe0]), last])
  match (@form, major) {
    (:plain, _) => tag(major, body + zeros(7))
    (:extended, 3) => tag(3, number(10) + [0x80, 0] + zeros(8) + body, flags: 0x40)
    (:extended, _) => tag(4, number(6) + [1, 0] + body, flags: 0x40)
    (:unsynchronised, 3) => tag(3, body.replace([0xff], [0xff, 0]), flags: 0x80)
    (:unsynchronised, _) => tag(4, body, flags: 0x80)
    (:with_footer, _) => tag(4, body, flags: 0x10)
  }
}

// What comes after a row of harmless tags.
table Next           | is_refused: Bool {
  chapter            | true
  table_of_contents  | true
  compressed_chapter | true
  cut_in_header      | true
  cut_in_body        | true
  bad_size           | true
  undefined_flag     | true
  data_in_padding    | true
  chapter_left_out   | true
  end_of_file        | false
  marker_alone       | false
  sound              | false
  one_zero           | false
  version_2_2        | false
  version_2_5        | false
}

// Where the search has to stop, chapters come next, to show if it goes on.
fn Next.bytes(self, layout: Layout) -> List<u8> {
  major = layout.major()
  (harmless, chapter) = (layout.holding([]), chap(major, "a", 0, 1))
  unseen = layout.holding(chapter)
  match self {
    :chapter => layout.holding(chapter) + harmless + audio()
    :table_of_contents => layout.holding(ctoc(major, "t", "")) + audio()
    :compressed_chapter => layout.holding(frame(major, "CHAP", "zlib", flags: 0x89))
    :cut_in_header => copy harmless[..4]
    :cut_in_body => copy harmless[..harmless.size - 1]
    :bad_size => concat([harmless[..6], [0x80], harmless[7..], audio()])
    :undefined_flag => tag(major, [], flags: 0x01) + audio()
    :data_in_padding => layout.holding(zeros(1) + chapter) + audio()
    :chapter_left_out => harmless + chapter + audio()
    :end_of_file => []
    :marker_alone => concat(["ID3"])
    :sound => audio() + unseen
    :one_zero => zeros(1) + unseen
    :version_2_2 => tag(2, []) + unseen
    :version_2_5 => tag(5, chapter) + unseen
  }
}

type Layouts = List<Layout> where it.size <= 4

// Each file is built to have its answer, so this trusts no reader of the tags that follow.
test "every command is refused just when a following tag may hold chapters" (
  harmless: Layouts,
  layout: Layout,
  has_footer: Bool,
  use: Use,
) with scenarios {
  set_time_limit(120s)
  next = each(Next.all)
  outline = ctoc(4, "toc", "ch1 ch2") + chap(4, "ch1", 0, 1) + chap(4, "ch2", 1, 2)
  first = tag(4, outline, flags: if has_footer { 0x10 } else { 0 })
  rest = harmless.flat_map(other => other.holding([])) + next.bytes(layout)
  with_episode(first + rest, () => {
    if next.is_refused {
      expect_refused(use.arguments, ["another tag"])
    } else {
      write_file("alone.mp3", first)
      expect run_command(use.arguments) == run_command(use.arguments.replace("ep.mp3", "alone.mp3"))
      expect read_file_bytes("ep.mp3") == use.expected(first).map(edited => edited + rest)
    }
  })
}

test "another tag's chapters are reported whatever is wrong with the first tag" with scenarios {
  first = each(tag(3, ctoc(3, "toc", "gone")), tag(3, zeros(1) + intro(3)), tag(3, [], flags: 0x80))
  file = first + tag(4, intro(4)) + audio()
  with_episode(file, () => for use in Use.all { expect_refused(use.arguments, ["another tag"]) })
}
