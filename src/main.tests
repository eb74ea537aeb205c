// These tests run the real main on a simulated machine.
import server/scenarios {
  CommandResult, check_all_or_nothing, check_concurrent, read_file_bytes, run_command,
  start_command, write_file,
}
import ./helpers { id }
import ./model
import ./model_edits
import ./samples { audio, chap, ctoc, frame, link, number, picture, tag, title, zeros }

// For `episode`, these change one chapter, remove none and add one.
const new_notes = "0:00 Intro\n0:30 Ad\n1:01.5-1:00:00 Guest\n"

// Runs a test's commands on a machine where ep.mp3 holds `file`, and new.txt holds `new_notes`.
fn with_episode(file: [u8], scene: fn()) {
  scenarios.run(main, autostart: false, () => {
    write_file("ep.mp3", file)
    write_file("new.txt", new_notes)
    scene()
  })
}

fn episode(major: Int) -> List<u8> {
  body = concat([
    title(major, "Episode 1"),
    ctoc(major, "toc", "ch1 talk"),
    ctoc(major, "talk", "ch2", title(major, "The talk"), flags: 0),
    chap(major, "ch2", 61_500, 3_600_000, picture(major) + title(major, "Guest")),
    chap(major, "ch1", 0, 61_500, title(major, "Intro")),
    picture(major),
    zeros(20),
  ])
  tag(major, body) + audio()
}

fn refused(message: Str) -> CommandResult {
  CommandResult { exit_code: 1, stderr: "chapters: {message}\n" }
}

// Expects that the command only prints a message with each of `words`, and leaves ep.mp3 alone.
fn expect_refused(arguments: Str, words: [Str], input: Str = "", exit_code: Int = 1) {
  before = read_file_bytes("ep.mp3") else panic("the file is there")
  ran = run_command(arguments, input)
  expect (arguments, Int(ran.exit_code), ran.stdout) == (arguments, exit_code, "")
  expect words.all(word => ran.stderr.contains(word)) and read_file_bytes("ep.mp3") == before
}

// Expects that the edit prints `report`, and leaves the audio as it was.
fn expect_saved(arguments: Str, report: Str, input: Str = "") {
  expect run_command(arguments, input) == CommandResult { stdout: "{report}\n" }
  expect read_file_bytes("ep.mp3") is some(after) and after.ends_with(audio())
}

// A chapter whose byte offsets are 0, as some taggers write them. That's before the audio, so they
// have to stay when the audio moves, and only go when a time changes.
fn zeroed_chap(major: Int, name: Str, start: Int, end: Int, nested: [u8]) -> List<u8> {
  chap(major, name, start, end, nested, offsets: (0, 0))
}

test "list shows the chapters by time, and then the tables" with scenarios {
  major = each(3, 4)
  expected = """
    ID3v2.{major} tag with 2 chapters

    CHAPTER  START         END           TITLE
    ch1      00:00:00.000  00:01:01.500  Intro
    ch2      00:01:01.500  01:00:00.000  Guest

    TABLE  KIND                TITLE     ENTRIES
    toc    top-level, ordered            ch1 talk
    talk   nested, unordered   The talk  ch2

    """
  with_episode(episode(major), () => {
    expect run_command("list ep.mp3") == CommandResult { stdout: expected }
  })
}

test "list says when there are no chapters" with scenarios {
  with_episode(audio(), () => {
    expect run_command("list ep.mp3")
      == CommandResult { stdout: "no ID3v2 tag at the start, so no chapters\n" }
    write_file("ep.mp3", tag(3, picture(3)))
    expect run_command("list ep.mp3") == CommandResult { stdout: "ID3v2.3 tag with 0 chapters\n" }
  })
}

test "a title can't send controls to the terminal" with scenarios {
  with_episode(tag(3, chap(3, "c", 0, 1, frame(3, "TIT2", [0, 27, '[', 'm', 10]))), () => {
    expect run_command("list ep.mp3").stdout.ends_with("  �[m�\n")
  })
}

test "list reports a broken link after showing what's there" with scenarios {
  with_episode(tag(3, ctoc(3, "toc", "gone")), () => {
    listed = run_command("list ep.mp3")
    expect listed.stdout.contains("toc    top-level, ordered         gone")
    expect CommandResult { ..listed, stdout: "" }
      == refused("the tag is damaged: table toc lists gone, which isn't in the tag")
  })
}

test "each kind of failure has its exit code" with scenarios {
  with_episode(episode(3)[..50], () => {
    expect run_command("list ep.mp3")
      == refused("the tag is damaged: it needs 827 bytes, but the file has 50")
    expect run_command("list").exit_code == 2
    expect run_command("list x")
      == CommandResult { exit_code: 3, stderr: "chapters: \"x\": no such file or folder\n" }
  })
}

test "a reader that goes away ends the tool with 141" with scenarios {
  with_episode(episode(3), () => {
    process = start_command("list ep.mp3")
    process.close_output()
    expect process.wait_for_exit(1m) == 141
  })
}

test "add gives an MP3 its first tag" with scenarios {
  with_episode(audio(), () => {
    expect run_command("add ep.mp3 --start 0 --end 1:30.5 --title Intro")
      == CommandResult { stdout: "added chapter ch1\n" }
    body = ctoc(3, "toc1", "ch1") + chap(3, "ch1", 0, 90_500, title(3, "Intro")) + zeros(1024)
    expect read_file_bytes("ep.mp3") == tag(3, body) + audio()
  })
}

test "a refused edit says why, and leaves the file alone" with scenarios {
  with_episode(episode(4), () => {
    expect run_command("add ep.mp3 --start 2 --end 1")
      == refused("the chapter would end at 00:00:01.000, before it starts at 00:00:02.000")
    expect run_command("add ep.mp3 --start 1 --end soon").exit_code == 2
    expect run_command("add ep.mp3 --start 1 --end 2 --title 'a\nb'").exit_code == 2
    expect read_file_bytes("ep.mp3") == episode(4)
  })
}

test "every command refuses a tag whose size leaves out its chapters" with scenarios {
  // The second table is longer than `list` reads at once.
  nested = frame(3, "PRIV", zeros(each(0, 200_000)))
  left_out = ctoc(3, "toc", "ch1 ch2", nested) + chap(3, "ch1", 0, 1) + chap(3, "ch2", 1, 2)
  file = tag(3, title(3, "Episode 1")) + left_out + audio()
  with_episode(file, () => {
    for use in Use.all {
      expect run_command(use.arguments) == refused(
        "the tag is damaged: a frame (CTOC) comes after its end, so its size may be too small"
      )
    }

    expect read_file_bytes("ep.mp3") == file
  })
}

test "an edit doesn't create a missing file" with scenarios {
  with_episode(audio(), () => {
    expect run_command("add x --start 0 --end 1")
      == CommandResult { exit_code: 3, stderr: "chapters: \"x\": no such file or folder\n" }
    expect read_file_bytes("x") is none
  })
}

test "set writes a long title's size, and its chapter's, as the version says" with scenarios {
  major = each(3, 4)
  long = "x".repeat(199)
  with_episode(tag(major, chap(major, "c", 0, 1) + zeros(210)) + audio(), () => {
    expect run_command("set ep.mp3 c").exit_code == 2
    expect run_command("set ep.mp3 c --end 2 --title {long}")
      == CommandResult { stdout: "updated c\n" }
    expect read_file_bytes("ep.mp3")
      == tag(major, chap(major, "c", 0, 2000, title(major, long))) + audio()
  })
}

test "each option reaches the edit" with scenarios {
  tables = ctoc(4, "toc", "part") + ctoc(4, "part", "c", flags: 1)
  with_episode(tag(4, tables + chap(4, "c", 0, 9000, title(4, "Old")), flags: 0x10), () => {
    expect run_command("add ep.mp3 --start 1 --end 2 --id ad --table part --title Zoë")
      == CommandResult { stdout: "added chapter ad\n" }
    expect run_command("set ep.mp3 c --start 3 --title ''")
      == CommandResult { stdout: "updated c\n" }
    body = concat([
      ctoc(4, "toc", "part"),
      ctoc(4, "part", "ad c", flags: 1),
      chap(4, "ad", 1000, 2000, title(4, "Zoë")),
      chap(4, "c", 3000, 9000),
    ])
    expect read_file_bytes("ep.mp3") == tag(4, body, flags: 0x10)
  })
}

test "remove turns a chapter's room into padding" with scenarios {
  major = each(3, 4)
  listed = ctoc(major, "toc", "c") + chap(major, "c", 0, 1)
  with_episode(tag(major, listed + picture(major)) + audio(), () => {
    expect run_command("remove ep.mp3 c") == CommandResult { stdout: "removed chapter c\n" }
    expect read_file_bytes("ep.mp3") == tag(major, picture(major) + zeros(listed.size)) + audio()
  })
}

// `add` and `import` move the audio, and the other edits fit in the padding.
table Use | arguments: Str {
  add     | "add ep.mp3 --start 30 --end 40 --id ad"
  set     | "set ep.mp3 ch1 --title Hello"
  remove  | "remove ep.mp3 ch2"
  import  | "import ep.mp3 new.txt"
  insert  | "shift ep.mp3 --at 20 --insert 5"
  cut     | "shift ep.mp3 --at 0 --cut 1:10"
  list    | "list ep.mp3"
  export  | "export ep.mp3"
}

// What the model says that `file` should hold after the command, or none if it should be refused.
fn Use.expected(self, file: [u8]) -> List<u8>? {
  wanted: Edit = match self {
    :add => :add(edits.NewChapter { start: 30_000, end: 40_000, id: id("ad") })
    :set => :set(id("ch1"), edits.Changes { title: "Hello" })
    :remove => :remove(id("ch2"))
    :import => :import(edits.Notes { lines: show_notes.parse(new_notes, none) })
    :insert => :shift(:insert(20_000, 5000))
    :cut => :shift(:cut(0, 70_000))
    :list | :export => return if file.starts_with("ID3") and model.parse(file) is none {
      none
    } else {
      copy file
    }
  }

  model_edits.edited(file, wanted)
}

test "two commands at once act as if one ran after the other" (first: Use, second: Use)
    with scenarios {
  with_episode(episode(4), () => check_concurrent(first.arguments, second.arguments))
}

test "whatever fails, the file is the old one or the new one" with scenarios {
  set_time_limit(120s)
  arguments =
    each("set ep.mp3 ch1 --title {"x".repeat(99)}", "import ep.mp3 new.txt", Use.cut.arguments)
  with_episode(episode(3), () => check_all_or_nothing(arguments))
}

test "a file with any one byte changed is edited as the model says, or left alone" (
  position: u16,
  byte: u8,
  use: Use,
) with scenarios {
  set_time_limit(120s)
  var file = episode(each(3, 4))
  file[Int(position) % (file.size - audio().size)] = byte
  with_episode(file, () => {
    ran = run_command(use.arguments)
    after = read_file_bytes("ep.mp3") else panic("the file is still there")
    if ran.exit_code == 0 {
      expect after == use.expected(file)
      expect after.ends_with(audio()) and run_command("list ep.mp3").exit_code == 0
    } else {
      expect use.expected(file) is none
      expect ran.exit_code == 1 and not ran.stderr.is_empty() and after == file
    }
  })
}

// ## Tags that follow the first

fn intro(major: Int) -> List<u8> {
  ctoc(major, "toc", "a") + zeroed_chap(major, "a", 0, 10_000, title(major, "Intro"))
}

test "chapters in a second tag stop list and add" with scenarios {
  // The chapter's start offset points to the audio, which an edit of the first tag would move.
  outline = ctoc(3, "toc", "a") + chap(3, "a", 0, 10_000, title(3, "Intro"), offsets: (102, 0))
  file = tag(3, title(3, "Episode 7")) + tag(3, outline) + audio()
  with_episode(file, () => {
    expect_refused("list ep.mp3", ["another tag"])
    expect_refused("add ep.mp3 --start 10 --end 20", ["another tag"])
  })
}

test "chapters in a third tag, after a footer, stop remove" with scenarios {
  second = tag(4, title(4, "Episode 7"), flags: 0x10)
  file = concat([tag(3, intro(3) + zeros(8)), second, tag(4, intro(4)), audio()])
  with_episode(file, () => expect_refused("remove ep.mp3 a", ["another tag"]))
}

test "a second tag that's cut short stops set" with scenarios {
  file = tag(4, intro(4)) + tag(3, title(3, "Episode 7") + intro(3))[..34]
  with_episode(file, () => expect_refused("set ep.mp3 a --title Hello", ["another tag"]))
}

test "the refusal says where the other tag is, and what's wrong with it" with scenarios {
  file = tag(3, []) + tag(4, []) + tag(3, chap(3, "a", 0, 1))
  with_episode(file, () => {
    expect run_command("list ep.mp3") == refused(
      "another tag follows the first: "
        + "the one at byte 20 has chapters or a table, which a player may use"
    )

    write_file("ep.mp3", file[..35])
    expect run_command("list ep.mp3") == refused(
      "another tag follows the first: it may hold chapters, but from byte 20 on, "
        + "the tag is damaged: it needs 38 bytes, but the file has 15"
    )
  })
}

test "a second tag that only mentions chapters is kept" with scenarios {
  rest = concat([tag(4, title(4, "CHAP and CTOC") + zeros(6)), audio()])
  expected = """
    ID3v2.3 tag with 2 chapters

    CHAPTER  START         END           TITLE
    a        00:00:00.000  00:00:10.000  Intro
    ch2      00:00:10.000  00:00:20.000  News

    TABLE  KIND                TITLE  ENTRIES
    toc    top-level, ordered         a ch2

    """
  with_episode(tag(3, intro(3)) + rest, () => {
    expect run_command("add ep.mp3 --start 10 --end 20 --title News")
      == CommandResult { stdout: "added chapter ch2\n" }
    expect read_file_bytes("ep.mp3") is some(after) and after.ends_with(zeros(1024) + rest)
    expect run_command("list ep.mp3") == CommandResult { stdout: expected }
  })
}

test "a second tag that's ID3v2.2 is kept" with scenarios {
  rest = concat([tag(2, concat(["TT2", [0, 0, 4, 0], "Ep7"])), audio()])
  with_episode(tag(3, intro(3)) + rest, () => {
    expect run_command("set ep.mp3 a --title Hello") == CommandResult { stdout: "updated a\n" }
    body = ctoc(3, "toc", "a") + zeroed_chap(3, "a", 0, 10_000, title(3, "Hello"))
    expect read_file_bytes("ep.mp3") == tag(3, body) + rest
  })
}

type Form = plain | extended | unsynchronised | with_footer

// A large one is longer than `list` reads at once.
data Layout { is_2_4: Bool, form: Form, is_large: Bool }

fn Layout.major(self) -> Int {
  if @is_2_4 or @form == :with_footer { 4 } else { 3 }
}

// A sound tag with `last` as its last frame, after others that could be mistaken for chapters.
fn Layout.holding(self, last: [u8]) -> List<u8> {
  major = @major()
  attached = frame(major, "GEOB", intro(major) + zeros(if @is_large { 70_000 } else { 0 }))
  body = concat([frame(major, "TIT2", [9]), attached, frame(major, "PRIV", [0xff, 0xe0]), last])
  match (@form, major) {
    (:plain, _) => tag(major, body + zeros(7))
    (:extended, 3) => tag(3, number(10) + [0x80, 0] + zeros(8) + body, flags: 0x40)
    (:extended, _) => tag(4, number(6) + [1, 0] + body, flags: 0x40)
    (:unsynchronised, 3) => tag(3, body.replace([0xff], [0xff, 0]), flags: 0x80)
    (:unsynchronised, _) => tag(4, body, flags: 0x80)
    (:with_footer, _) => tag(4, body, flags: 0x10)
  }
}

// What comes after a row of harmless tags.
table Next           | is_refused: Bool {
  chapter            | true
  table_of_contents  | true
  compressed_chapter | true
  cut_in_header      | true
  cut_in_body        | true
  bad_size           | true
  undefined_flag     | true
  data_in_padding    | true
  chapter_left_out   | true
  end_of_file        | false
  marker_alone       | false
  sound              | false
  one_zero           | false
  version_2_2        | false
  version_2_5        | false
}

// Where the search has to stop, chapters come next, to show if it goes on.
fn Next.bytes(self, layout: Layout) -> List<u8> {
  major = layout.major()
  (harmless, chapter) = (layout.holding([]), chap(major, "a", 0, 1))
  unseen = layout.holding(chapter)
  match self {
    :chapter => layout.holding(chapter) + harmless + audio()
    :table_of_contents => layout.holding(ctoc(major, "t", "")) + audio()
    :compressed_chapter => layout.holding(frame(major, "CHAP", "zlib", flags: 0x89))
    :cut_in_header => copy harmless[..4]
    :cut_in_body => copy harmless[..harmless.size - 1]
    :bad_size => concat([harmless[..6], [0x80], harmless[7..], audio()])
    :undefined_flag => tag(major, [], flags: 0x01) + audio()
    :data_in_padding => layout.holding(zeros(1) + chapter) + audio()
    :chapter_left_out => harmless + chapter + audio()
    :end_of_file => []
    :marker_alone => concat(["ID3"])
    :sound => audio() + unseen
    :one_zero => zeros(1) + unseen
    :version_2_2 => tag(2, []) + unseen
    :version_2_5 => tag(5, chapter) + unseen
  }
}

type Layouts = List<Layout> where it.size <= 4

// Each file is built to have its answer, so this trusts no reader of the tags that follow.
test "every command is refused just when a following tag may hold chapters" (
  harmless: Layouts,
  layout: Layout,
  has_footer: Bool,
  use: Use,
) with scenarios {
  set_time_limit(120s)
  next = each(Next.all)
  outline = ctoc(4, "toc", "ch1 ch2") + chap(4, "ch1", 0, 1) + chap(4, "ch2", 1, 2)
  first = tag(4, outline, flags: if has_footer { 0x10 } else { 0 })
  rest = harmless.flat_map(other => other.holding([])) + next.bytes(layout)
  with_episode(first + rest, () => {
    if next.is_refused {
      expect_refused(use.arguments, ["another tag"])
    } else {
      write_file("alone.mp3", first)
      expect run_command(use.arguments) == run_command(use.arguments.replace("ep.mp3", "alone.mp3"))
      expect read_file_bytes("ep.mp3") == use.expected(first).map(edited => edited + rest)
    }
  })
}

test "another tag's chapters are reported whatever is wrong with the first tag" with scenarios {
  first = each(tag(3, ctoc(3, "toc", "gone")), tag(3, zeros(1) + intro(3)), tag(3, [], flags: 0x80))
  file = first + tag(4, intro(4)) + audio()
  with_episode(file, () => for use in Use.all { expect_refused(use.arguments, ["another tag"]) })
}

// ## Show notes

test "export prints the chapters by time, with their ends or without" with scenarios {
  with_episode(episode(each(3, 4)), () => {
    expect run_command("export ep.mp3")
      == CommandResult { stdout: "0:00 Intro\n1:01.500-1:00:00 Guest\n" }
    expect run_command("export ep.mp3 --plain")
      == CommandResult { stdout: "0:00 Intro\n1:01 Guest\n" }
  })
}

test "export prints nothing if there are no chapters" with scenarios {
  with_episode(each(audio(), tag(3, picture(3))), () => {
    expect run_command("export ep.mp3") == CommandResult {}
  })
}

test "export refuses a broken link before it prints anything" with scenarios {
  with_episode(tag(3, ctoc(3, "toc", "a gone") + chap(3, "a", 0, 1)), () => {
    expect run_command("export ep.mp3")
      == refused("the tag is damaged: table toc lists gone, which isn't in the tag")
  })
}

test "notes from a file become chapters, which export prints" with scenarios {
  with_episode(tag(3, title(3, "Episode 1")) + audio(), () => {
    write_file(
      "notes.txt",
      "\u{feff}00:00 Intro\r\n\r\n(1:30.5) – Talking to Zoë\r\n  [20:00-20:30]\tAd\r\n"
        + "62:03 - 10 things we learned \r\n",
    )
    expect_saved("import ep.mp3 notes.txt --end 1:10:00", "4 added, 0 changed, 0 removed")
    expect run_command("export ep.mp3") == CommandResult {
      stdout: "0:00 Intro\n1:30.500 Talking to Zoë\n20:00-20:30 Ad\n"
        + "1:02:03-1:10:00 10 things we learned\n",
    }

    expect run_command("export ep.mp3 --plain") == CommandResult {
      stdout: "0:00 Intro\n1:30 Talking to Zoë\n20:00 Ad\n1:02:03 10 things we learned\n",
    }
  })
}

fn latin_1_title(text: Str) -> List<u8> { frame(4, "TIT2", concat([[0], text])) }

test "notes on standard input add, change and remove chapters, or are refused" with scenarios {
  body = concat([
    ctoc(4, "toc", "intro news ch1 outro", latin_1_title("Contents")),
    zeroed_chap(4, "intro", 0, 10_000, latin_1_title("Intro")),
    zeroed_chap(4, "news", 10_000, 20_000, latin_1_title("News") + link(4)),
    zeroed_chap(4, "ch1", 20_000, 30_000, latin_1_title("Old ad")),
    zeroed_chap(4, "outro", 30_000, 70_000, latin_1_title("Otro")),
  ])
  expected = """
    ID3v2.4 tag with 4 chapters

    CHAPTER  START         END           TITLE
    intro    00:00:00.000  00:00:10.000  Intro
    ch2      00:00:10.000  00:00:15.000  Sponsor
    news     00:00:15.000  00:00:30.000  News
    outro    00:00:30.000  00:01:10.000  Outro

    TABLE  KIND                TITLE     ENTRIES
    toc    top-level, ordered  Contents  intro ch2 news outro

    """
  with_episode(tag(4, body) + audio(), () => {
    expect run_command("import ep.mp3 -", "0:00 Intro\n0:10 Sponsor\n0:15 News\n0:30-1:10 Outro\n")
      == CommandResult { stdout: "1 added, 2 changed, 1 removed\n" }
    expect run_command("list ep.mp3") == CommandResult { stdout: expected }
    after = read_file_bytes("ep.mp3") else panic("the file is still there")
    expect after.contains(link(4)) and after.ends_with(audio())

    (notes, reason) = each(
      ("0:00 Intro\n0:10-1:10 Sponsor\n", "news"),
      ("0:00 Intro\n\n10 things we learned\n0:15-1:10 News\n", "line 3"),
      ("0:00 Intro\n0:15 News\n", "--end"),
      ("", "no chapters"),
    )
    expect_refused("import ep.mp3 -", [reason], notes)
  })
}

test "a line that only shares its start with a chapter doesn't get its link" with scenarios {
  body = concat([
    ctoc(3, "toc", "intro promo talk"),
    zeroed_chap(3, "intro", 0, 20_000, title(3, "Intro")),
    zeroed_chap(3, "promo", 20_000, 30_000, title(3, "Sponsor") + link(3)),
    zeroed_chap(3, "talk", 30_000, 70_000, title(3, "Talk")),
  ])
  with_episode(tag(3, body) + audio(), () => {
    expect_refused(
      "import ep.mp3 -",
      ["chapter promo,", "set or remove it first"],
      "0:00 Intro\n0:20-1:00 Interview\n",
    )
  })
}

test "a repeated title only carries a link if each of its chapters has a line" with scenarios {
  body = concat([
    ctoc(3, "toc", "intro ad1 talk ad2"),
    zeroed_chap(3, "intro", 0, 10_000, title(3, "Intro") + link(3)),
    zeroed_chap(3, "ad1", 10_000, 20_000, title(3, "Ad") + link(3)),
    zeroed_chap(3, "talk", 20_000, 30_000, title(3, "Talk")),
    zeroed_chap(3, "ad2", 30_000, 70_000, title(3, "Ad")),
  ])
  with_episode(tag(3, body) + audio(), () => {
    expect_refused(
      "import ep.mp3 -",
      ["chapter ad1,", "set or remove it first"],
      "0:00 Intro\n0:10 Talk\n0:20-1:00 Ad\n",
    )

    expect run_command("import ep.mp3 -", "0:00-0:10 Welcome\n0:15 Ad\n0:25 Talk\n0:35-1:15 Ad\n")
      == CommandResult { stdout: "0 added, 4 changed, 0 removed\n" }
    after = read_file_bytes("ep.mp3") else panic("the file is still there")
    expect after.contains(chap(3, "ad1", 15_000, 25_000, title(3, "Ad") + link(3)))
    expect after.ends_with(audio())
  })
}

test "pasted notes are read line by line, with their ranges" with scenarios {
  body = concat([
    ctoc(3, "toc", "a b c"),
    zeroed_chap(3, "a", 0, 10_000, title(3, "Intro")),
    zeroed_chap(3, "b", 10_000, 20_000, title(3, "Ad")),
    zeroed_chap(3, "c", 20_000, 70_000, title(3, "Talk")),
  ])
  notes = "0:00 Intro\u{2028}0:10 - 0:15 Ad\u{2029}(0:20 – 0:25) Talk\n0:30—0:35 - 3:16 verse\n"
    + "[0:40] - 4:20 song\n0:50 5:00 news\n1:00 - 10 things\n"
  with_episode(tag(3, body) + audio(), () => {
    expect_saved("import ep.mp3 - --end 1:10", "4 added, 2 changed, 0 removed", notes)
    expect run_command("export ep.mp3") == CommandResult {
      stdout: "0:00 Intro\n0:10-0:15 Ad\n0:20-0:25 Talk\n0:30-0:35 3:16 verse\n0:40 4:20 song\n"
        + "0:50 5:00 news\n1:00-1:10 10 things\n",
    }
  })
}

test "importing an export changes nothing, however odd the chapters are" with scenarios {
  body = concat([
    zeroed_chap(3, "z", 30_000, 20_000, title(3, "- aside")),
    zeroed_chap(3, "a", 0, 30_000, title(3, " Two\nlines ")),
    zeroed_chap(3, "b", 10_000, 30_000, link(3)),
  ])
  notes = "0:00-0:30 Two lines\n0:10\n0:30-0:20 - - aside\n"

  // No edit could be saved to a tag that's unsynchronised.
  file = tag(3, body, flags: each(0, 0x80)) + audio()
  with_episode(file, () => {
    expect run_command("export ep.mp3") == CommandResult { stdout: notes }
    expect run_command("import ep.mp3 -", notes)
      == CommandResult { stdout: "0 added, 0 changed, 0 removed\n" }
    expect read_file_bytes("ep.mp3") == file
  })
}

test "Windows punctuation is exported, and is kept as it's stored" with scenarios {
  windows = frame(4, "TIT2", concat([[0], "Caf", [0xe9, 0x97, 0x93], "Ol", [0xe9, 0x85, 0x94]]))
  body = concat([
    ctoc(4, "toc", "a b c d"),
    zeroed_chap(4, "a", 0, 10_000, windows),
    zeroed_chap(4, "b", 10_000, 20_000, title(4, "Two\u{2028}lines")),
    zeroed_chap(4, "c", 20_000, 30_000, latin_1_title("-0:25")),
    zeroed_chap(4, "d", 30_000, 70_000, latin_1_title("3:16 verse")),
  ])
  notes = "0:00 Café—“Olé…”\n0:10 Two lines\n0:20 - -0:25\n0:30-1:10 3:16 verse\n"
  file = tag(4, body) + audio()
  with_episode(file, () => {
    expect run_command("export ep.mp3") == CommandResult { stdout: notes }
    expect run_command("list ep.mp3").stdout.contains("  Café—“Olé…”\n")
    expect run_command("import ep.mp3 -", notes)
      == CommandResult { stdout: "0 added, 0 changed, 0 removed\n" }
    expect run_command("set ep.mp3 a --title Café—“Olé…”").exit_code == 0
    expect read_file_bytes("ep.mp3") == file
  })
}

test "each option reaches the import" with scenarios {
  tables = ctoc(4, "toc", "part") + ctoc(4, "part", "c", flags: 1)
  with_episode(tag(4, tables + chap(4, "c", 0, 9000), flags: 0x10), () => {
    expect run_command("import ep.mp3 - --table part --end 90", "0:00\n0:09-0:10").exit_code == 0
    body = concat([
      ctoc(4, "toc", "part"),
      ctoc(4, "part", "c ch1", flags: 1),
      chap(4, "c", 0, 9000),
      chap(4, "ch1", 9000, 90_000),
    ])
    expect read_file_bytes("ep.mp3") == tag(4, body, flags: 0x10)
  })
}

test "notes that can't be read exit with 3" with scenarios {
  with_episode(episode(3), () => {
    expect run_command("import ep.mp3 x")
      == CommandResult { exit_code: 3, stderr: "chapters: \"x\": no such file or folder\n" }
    expect read_file_bytes("ep.mp3") == episode(3)
  })
}

// ## Shifts

test "an insert lengthens the chapter that spans it, or leaves a gap between two" with scenarios {
  body = concat([
    ctoc(3, "toc", "a b c"),
    zeroed_chap(3, "a", 0, 10_000, title(3, "Intro")),
    zeroed_chap(3, "b", 10_000, 20_000, title(3, "Talk")),
    zeroed_chap(3, "c", 20_000, 30_000, title(3, "Outro")),
  ])
  with_episode(tag(3, body) + audio(), () => {
    expect_saved("shift ep.mp3 --at 15 --insert 30", "2 changed, 0 removed")
    expect run_command("export ep.mp3")
      == CommandResult { stdout: "0:00 Intro\n0:10 Talk\n0:50-1:00 Outro\n" }
    expect_saved("shift ep.mp3 --at 0:10 --insert 2.5", "2 changed, 0 removed")
    expect run_command("export ep.mp3")
      == CommandResult { stdout: "0:00-0:10 Intro\n0:12.500 Talk\n0:52.500-1:02.500 Outro\n" }
  })
}

test "a cut shortens, drops and moves chapters, and a bad shift leaves them alone" with scenarios {
  body = concat([
    ctoc(4, "toc", "a b c d"),
    zeroed_chap(4, "a", 0, 10_000, title(4, "Intro")),
    zeroed_chap(4, "b", 10_000, 20_000, title(4, "Ad")),
    zeroed_chap(4, "c", 20_000, 70_000, title(4, "Talk")),
    zeroed_chap(4, "d", 70_000, 72_000, title(4, "Outro")),
  ])
  expected = """
    ID3v2.4 tag with 3 chapters

    CHAPTER  START         END           TITLE
    a        00:00:00.000  00:00:08.000  Intro
    c        00:00:08.000  00:00:56.000  Talk
    d        00:00:56.000  00:00:58.000  Outro

    TABLE  KIND                TITLE  ENTRIES
    toc    top-level, ordered         a c d

    """
  with_episode(tag(4, body) + audio(), () => {
    expect_saved("shift ep.mp3 --at 8 --cut 14", "3 changed, 1 removed")
    expect run_command("list ep.mp3") == CommandResult { stdout: expected }

    for (options, exit_code) in [
      ("--at 0 --insert 1193:02:00", 1),
      ("--at 0 --insert 5 --cut 5", 2),
      ("--at 0", 2),
      ("--cut 5", 2),
      ("--at 0 --cut -5", 2),
      ("--at 0 --insert 1193:02:47.296", 2),
    ] {
      expect_refused("shift ep.mp3 {options}", [], exit_code: exit_code)
    }
  })
}

test "a shift of no length, or of no chapters, leaves every byte in place" with scenarios {
  (file, length) = each((episode(3), 0), (tag(4, ctoc(4, "toc", "")) + audio(), 5), (audio(), 5))
  with_episode(file, () => {
    expect run_command("shift ep.mp3 --at 0 {each("--insert", "--cut")} {length}")
      == CommandResult { stdout: "0 changed, 0 removed\n" }
    expect read_file_bytes("ep.mp3") == file
  })
}

test "a shift refuses a file with no tag that isn't MP3 or AAC" with scenarios {
  with_episode("RIFF and so on", () => {
    expect run_command("shift ep.mp3 --at 0 --cut 5") == refused(
      "can't be rewritten safely: the file starts with neither an ID3v2 tag nor MP3 or AAC audio"
    )
  })
}

test "a cut that would lose a picture is refused until its chapter is removed" with scenarios {
  with_episode(episode(4), () => {
    expect_refused("shift ep.mp3 --at 1:00 --cut 1:00:00", ["chapter ch2"])
    expect run_command("remove ep.mp3 ch2").exit_code == 0
    expect run_command("shift ep.mp3 --at 1:00 --cut 1:00:00")
      == CommandResult { stdout: "1 changed, 0 removed\n" }
  })
}

// ## Repeated options

test "two inserts in one shift are a mistake" with scenarios {
  with_episode(episode(3), () => {
    arguments = "shift ep.mp3 --at 5 --insert 30 --at 40 --insert 10"
    expect_refused(arguments, ["--at was given twice"], exit_code: 2)
  })
}

test "a value or a file that looks like an option isn't a repeat of it" with scenarios {
  with_episode(episode(3), () => {
    expect run_command("set ep.mp3 ch1 --title=--title").exit_code == 0
    write_file("--plain", episode(3))
    expect run_command("export --plain -- --plain")
      == CommandResult { stdout: "0:00 Intro\n1:01 Guest\n" }
  })
}

// The rows that `--help` prints after these words, each up to its description.
fn help_rows(words: Str) -> List<Text> {
  rows =
    run_command("{words} --help").stdout.lines().filter_map(line => copy line.strip_prefix("  "))
  rows.map(row => copy row.cut_text("  ").0).filter(row => row != "-h, --help")
}

// The commands and options come from the help, so one that's added later is tried too.
test "any option of any command is a mistake if it's given twice" with scenarios {
  with_episode(episode(3), () => {
    var tried = 0
    for row in help_rows("") {
      command = row.replace("FILE", "ep.mp3").replace("ID", "ch1").replace("NOTES", "new.txt")
      for option in help_rows(row.cut(' ').0) {
        (name, value) = option.cut(' ')
        repeats: List<Text> = if value is none {
          ["{name} {name}", "{name} {name} {name}"]
        } else {
          ["{name} 1 {name} 1", "{name}=1 {name} 2"]
        }

        for repeat in repeats {
          expect_refused("{command} {repeat}", ["{name} was given twice"], exit_code: 2)
        }

        tried += 1
      }
    }

    expect tried >= 14
  })
}

// ## Output that can't be printed

test "add exits with 0 if nobody reads its report" with scenarios {
  with_episode(audio(), () => {
    process = start_command("add ep.mp3 --start 0 --end 1")
    process.close_output()
    expect process.wait_for_exit(1m) == 0
    expect run_command("list ep.mp3").stdout.starts_with("ID3v2.3 tag with 1 chapter\n")
  })
}
