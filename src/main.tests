// These tests run the real main on a simulated machine. So do those in the files main_*.tests,
// which have a subject each and share the helpers here.
import server/scenarios {
  CommandResult, check_all_or_nothing, check_concurrent, read_file_bytes, run_command, write_file,
}
import ./helpers { id }
import ./model
import ./model_edits
import ./samples { audio, chap, ctoc, frame, link, picture, tag, title, zeros }

// For `episode`, these change one chapter, remove none and add one.
const new_notes = "0:00 Intro\n0:30 Ad\n1:01.5-1:00:00 Guest\n"

// Runs a test's commands on a machine where ep.mp3 holds `file`, and new.txt holds `new_notes`.
pub fn with_episode(file: [u8], scene: fn()) {
  scenarios.run(main, autostart: false, () => {
    write_file("ep.mp3", file)
    write_file("new.txt", new_notes)
    scene()
  })
}

pub fn episode(major: Int) -> List<u8> {
  body = concat([
    title(major, "Episode 1"),
    ctoc(major, "toc", "ch1 talk"),
    ctoc(major, "talk", "ch2", title(major, "The talk"), flags: 0),
    chap(major, "ch2", 61_500, 3_600_000, picture(major) + title(major, "Guest")),
    chap(major, "ch1", 0, 61_500, title(major, "Intro")),
    picture(major),
    zeros(20),
  ])
  tag(major, body) + audio()
}

pub fn refused(message: Str) -> CommandResult {
  CommandResult { exit_code: 1, stderr: "chapters: {message}\n" }
}

// Expects that the command only prints a message with each of `words`, and leaves ep.mp3 alone.
pub fn expect_refused(arguments: Str, words: [Str], input: Str = "", exit_code: Int = 1) {
  before = read_file_bytes("ep.mp3") else panic("the file is there")
  ran = run_command(arguments, input)
  expect (arguments, Int(ran.exit_code), ran.stdout) == (arguments, exit_code, "")
  expect words.all(word => ran.stderr.contains(word)) and read_file_bytes("ep.mp3") == before
}

// Expects that the edit prints `report`, and leaves the audio as it was.
pub fn expect_saved(arguments: Str, report: Str, input: Str = "") {
  expect run_command(arguments, input) == CommandResult { stdout: "{report}\n" }
  expect read_file_bytes("ep.mp3") is some(after) and after.ends_with(audio())
}

// A chapter whose byte offsets are 0, as some taggers write them. That's before the audio, so they
// have to stay when the audio moves, and only go when a time changes.
pub fn zeroed_chap(major: Int, name: Str, start: Int, end: Int, nested: [u8]) -> List<u8> {
  chap(major, name, start, end, nested, offsets: (0, 0))
}

// `add` and `import` move the audio, and the other edits fit in the padding.
pub table Use | arguments: Str {
  add         | "add ep.mp3 --start 30 --end 40 --id ad"
  set         | "set ep.mp3 ch1 --title Hello"
  remove      | "remove ep.mp3 ch2"
  import      | "import ep.mp3 new.txt"
  insert      | "shift ep.mp3 --at 20 --insert 5"
  cut         | "shift ep.mp3 --at 0 --cut 1:10"
  list        | "list ep.mp3"
  export      | "export ep.mp3"
}

// What the model says that `file` should hold after the command, or none if it should be refused.
pub fn Use.expected(self, file: [u8]) -> List<u8>? {
  wanted: Edit = match self {
    :add => :add(edits.NewChapter { start: 30_000, end: 40_000, id: id("ad") })
    :set => :set(id("ch1"), edits.Changes { title: "Hello" })
    :remove => :remove(id("ch2"))
    :import => :import(edits.Notes { lines: show_notes.parse(new_notes, none) })
    :insert => :shift(:insert(20_000, 5000))
    :cut => :shift(:cut(0, 70_000))
    :list | :export => return if file.starts_with("ID3") and model.parse(file) is none {
      none
    } else {
      copy file
    }
  }

  model_edits.edited(file, wanted)
}

// ## List

test "list shows the chapters by time, and then the tables" with scenarios {
  major = each(3, 4)
  expected = """
    ID3v2.{major} tag with 2 chapters

    CHAPTER  START         END           TITLE
    ch1      00:00:00.000  00:01:01.500  Intro
    ch2      00:01:01.500  01:00:00.000  Guest

    TABLE  KIND                TITLE     ENTRIES
    toc    top-level, ordered            ch1 talk
    talk   nested, unordered   The talk  ch2

    """
  with_episode(episode(major), () => {
    expect run_command("list ep.mp3") == CommandResult { stdout: expected }
  })
}

test "list says when there are no chapters" with scenarios {
  with_episode(audio(), () => {
    expect run_command("list ep.mp3")
      == CommandResult { stdout: "no ID3v2 tag at the start, so no chapters\n" }
    write_file("ep.mp3", tag(3, picture(3)))
    expect run_command("list ep.mp3") == CommandResult { stdout: "ID3v2.3 tag with 0 chapters\n" }
  })
}

test "a title can't send controls to the terminal" with scenarios {
  with_episode(tag(3, chap(3, "c", 0, 1, frame(3, "TIT2", [0, 27, '[', 'm', 10]))), () => {
    expect run_command("list ep.mp3").stdout.ends_with("  �[m�\n")
  })
}

test "list reports an entry that names nothing after showing what's there" with scenarios {
  with_episode(tag(3, ctoc(3, "toc", "gone")), () => {
    listed = run_command("list ep.mp3")
    expect listed.stdout.contains("toc    top-level, ordered         gone")
    expect CommandResult { ..listed, stdout: "" }
      == refused("the tag is damaged: table toc lists gone, which isn't in the tag")
  })
}

test "list shows the chapters of a table that also lists a missing one" with scenarios {
  expected = """
    ID3v2.3 tag with 1 chapter

    CHAPTER  START         END           TITLE
    a        00:00:00.000  00:00:10.000  Intro

    TABLE  KIND                TITLE  ENTRIES
    toc    top-level, ordered         a gone

    """
  body = ctoc(3, "toc", "a gone") + zeroed_chap(3, "a", 0, 10_000, title(3, "Intro"))
  with_episode(tag(3, body) + audio(), () => {
    listed = run_command("list ep.mp3")
    expect (listed.exit_code, listed.stdout) == (1, expected) and listed.stderr.contains("gone")
    expect read_file_bytes("ep.mp3") == tag(3, body) + audio()
  })
}

// ## Add, set and remove

test "add gives an MP3 its first tag" with scenarios {
  with_episode(audio(), () => {
    expect run_command("add ep.mp3 --start 0 --end 1:30.5 --title Intro")
      == CommandResult { stdout: "added chapter ch1\n" }
    body = ctoc(3, "toc1", "ch1") + chap(3, "ch1", 0, 90_500, title(3, "Intro")) + zeros(1024)
    expect read_file_bytes("ep.mp3") == tag(3, body) + audio()
  })
}

test "a refused edit says why, and leaves the file alone" with scenarios {
  with_episode(episode(4), () => {
    expect run_command("add ep.mp3 --start 2 --end 1")
      == refused("the chapter would end at 00:00:01.000, before it starts at 00:00:02.000")
    expect run_command("add ep.mp3 --start 1 --end soon").exit_code == 2
    expect run_command("add ep.mp3 --start 1 --end 2 --title 'a\nb'").exit_code == 2
    expect read_file_bytes("ep.mp3") == episode(4)
  })
}

test "an edit doesn't create a missing file" with scenarios {
  with_episode(audio(), () => {
    expect run_command("add x --start 0 --end 1")
      == CommandResult { exit_code: 3, stderr: "chapters: \"x\": no such file or folder\n" }
    expect read_file_bytes("x") is none
  })
}

test "set writes a long title's size, and its chapter's, as the version says" with scenarios {
  major = each(3, 4)
  long = "x".repeat(199)
  with_episode(tag(major, chap(major, "c", 0, 1) + zeros(210)) + audio(), () => {
    expect run_command("set ep.mp3 c").exit_code == 2
    expect run_command("set ep.mp3 c --end 2 --title {long}")
      == CommandResult { stdout: "updated c\n" }
    expect read_file_bytes("ep.mp3")
      == tag(major, chap(major, "c", 0, 2000, title(major, long))) + audio()
  })
}

test "each option reaches the edit" with scenarios {
  tables = ctoc(4, "toc", "part") + ctoc(4, "part", "c", flags: 1)
  with_episode(tag(4, tables + chap(4, "c", 0, 9000, title(4, "Old")), flags: 0x10), () => {
    expect run_command("add ep.mp3 --start 1 --end 2 --id ad --table part --title Zoë")
      == CommandResult { stdout: "added chapter ad\n" }
    expect run_command("set ep.mp3 c --start 3 --title ''")
      == CommandResult { stdout: "updated c\n" }
    body = concat([
      ctoc(4, "toc", "part"),
      ctoc(4, "part", "ad c", flags: 1),
      chap(4, "ad", 1000, 2000, title(4, "Zoë")),
      chap(4, "c", 3000, 9000),
    ])
    expect read_file_bytes("ep.mp3") == tag(4, body, flags: 0x10)
  })
}

test "remove turns a chapter's room into padding" with scenarios {
  major = each(3, 4)
  listed = ctoc(major, "toc", "c") + chap(major, "c", 0, 1)
  with_episode(tag(major, listed + picture(major)) + audio(), () => {
    expect run_command("remove ep.mp3 c") == CommandResult { stdout: "removed chapter c\n" }
    expect read_file_bytes("ep.mp3") == tag(major, picture(major) + zeros(listed.size)) + audio()
  })
}

// The ad has a link and a table of its own, and its ID has a space, which `ctoc` can't be given.
fn episode_with_ad() -> List<u8> {
  body = concat([
    title(4, "Episode 9"),
    ctoc(4, "top", "intro part talk"),
    ctoc(4, "part", "my_ad", flags: 1).replace("my_ad", "my ad"),
    zeroed_chap(4, "intro", 0, 10_000, title(4, "Intro")),
    zeroed_chap(4, "my ad", 10_000, 20_000, title(4, "Ad") + link(4)),
    zeroed_chap(4, "talk", 20_000, 70_000, title(4, "Talk")),
  ])
  tag(4, body) + audio()
}

test "edits in and around a nested table keep time order, and a chapter's link" with scenarios {
  expected = """
    ID3v2.4 tag with 4 chapters

    CHAPTER  START         END           TITLE
    my%20ad  00:00:10.000  00:00:20.000  Ad
    ch4      00:00:12.000  00:00:15.000  Offer
    talk     00:00:20.000  00:01:10.000  Talk
    intro    00:00:30.000  00:00:40.000

    TABLE  KIND                TITLE  ENTRIES
    top    top-level, ordered         part talk intro
    part   nested, ordered     Ads    my%20ad ch4

    """
  with_episode(episode_with_ad(), () => {
    expect_saved("add ep.mp3 --start 12 --end 15 --table part --title Offer", "added chapter ch4")
    expect_saved("set ep.mp3 part --title Ads", "updated part")
    expect_saved("set ep.mp3 intro --start 30 --end 40 --title ''", "updated intro")
    expect run_command("list ep.mp3") == CommandResult { stdout: expected }
    expect read_file_bytes("ep.mp3") is some(after)
      and after.contains(zeroed_chap(4, "my ad", 10_000, 20_000, title(4, "Ad") + link(4)))
  })
}

test "remove takes an ID as it's listed, and the table that it empties goes too" with scenarios {
  expected = """
    ID3v2.4 tag with 2 chapters

    CHAPTER  START         END           TITLE
    intro    00:00:00.000  00:00:10.000  Intro
    talk     00:00:20.000  00:01:10.000  Talk

    TABLE  KIND                TITLE  ENTRIES
    top    top-level, ordered         intro talk

    """
  with_episode(episode_with_ad(), () => {
    expect_saved("remove ep.mp3 my%20ad", "removed chapter my%20ad")
    expect run_command("list ep.mp3") == CommandResult { stdout: expected }
  })
}

test "set refuses a 2.4 chapter whose title has a 2.3 size" with scenarios {
  with_episode(tag(4, zeroed_chap(4, "a", 0, 10_000, title(3, "x".repeat(255)))) + audio(), () => {
    expect_refused("set ep.mp3 a --title Hello", ["damaged"])
  })
}

// ## Every command

test "each kind of failure has its exit code" with scenarios {
  with_episode(episode(3)[..50], () => {
    expect run_command("list ep.mp3")
      == refused("the tag is damaged: it needs 827 bytes, but the file has 50")
    expect run_command("list").exit_code == 2
    expect run_command("list x")
      == CommandResult { exit_code: 3, stderr: "chapters: \"x\": no such file or folder\n" }
  })
}

test "every command refuses a tag whose size leaves out its chapters" with scenarios {
  // The second table is longer than `list` reads at once.
  nested = frame(3, "PRIV", zeros(each(0, 200_000)))
  left_out = ctoc(3, "toc", "ch1 ch2", nested) + chap(3, "ch1", 0, 1) + chap(3, "ch2", 1, 2)
  file = tag(3, title(3, "Episode 1")) + left_out + audio()
  with_episode(file, () => {
    for use in Use.all {
      expect run_command(use.arguments) == refused(
        "the tag is damaged: a frame (CTOC) comes after its end, so its size may be too small"
      )
    }

    expect read_file_bytes("ep.mp3") == file
  })
}

test "two commands at once act as if one ran after the other" (first: Use, second: Use)
    with scenarios {
  with_episode(episode(4), () => check_concurrent(first.arguments, second.arguments))
}

test "whatever fails, the file is the old one or the new one" with scenarios {
  set_time_limit(120s)
  arguments =
    each("set ep.mp3 ch1 --title {"x".repeat(99)}", "import ep.mp3 new.txt", Use.cut.arguments)
  with_episode(episode(3), () => check_all_or_nothing(arguments))
}

test "a file with any one byte changed is edited as the model says, or left alone" (
  position: u16,
  byte: u8,
  use: Use,
) with scenarios {
  set_time_limit(120s)
  var file = episode(each(3, 4))
  file[Int(position) % (file.size - audio().size)] = byte
  with_episode(file, () => {
    ran = run_command(use.arguments)
    after = read_file_bytes("ep.mp3") else panic("the file is still there")
    if ran.exit_code == 0 {
      expect after == use.expected(file)
      expect after.ends_with(audio()) and run_command("list ep.mp3").exit_code == 0
    } else {
      expect use.expected(file) is none
      expect ran.exit_code == 1 and not ran.stderr.is_empty() and after == file
    }
  })
}
