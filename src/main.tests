// These tests run the real main on a simulated machine.
import server/scenarios {
  CommandResult, check_all_or_nothing, check_concurrent, read_file_bytes, run_command,
  start_command, write_file,
}
import ./model
import ./model_edits
import ./samples { audio, chap, ctoc, frame, picture, tag, title, zeros }

// Runs a test's commands on a machine where ep.mp3 holds `file`.
fn with_episode(file: [u8], scene: fn()) {
  scenarios.run(main, autostart: false, () => {
    write_file("ep.mp3", file)
    scene()
  })
}

fn episode(major: Int) -> List<u8> {
  body = concat([
    title(major, "Episode 1"),
    ctoc(major, "toc", "ch1 talk"),
    ctoc(major, "talk", "ch2", title(major, "The talk"), flags: 0),
    chap(major, "ch2", 61_500, 3_600_000, picture(major) + title(major, "Guest")),
    chap(major, "ch1", 0, 61_500, title(major, "Intro")),
    picture(major),
    zeros(20),
  ])
  tag(major, body) + audio()
}

fn refused(message: Str) -> CommandResult {
  CommandResult { exit_code: 1, stderr: "chapters: {message}\n" }
}

test "list shows the chapters by time, and then the tables" with scenarios {
  major = each(3, 4)
  expected = """
    ID3v2.{major} tag with 2 chapters

    CHAPTER  START         END           TITLE
    ch1      00:00:00.000  00:01:01.500  Intro
    ch2      00:01:01.500  01:00:00.000  Guest

    TABLE  KIND                TITLE     ENTRIES
    toc    top-level, ordered            ch1 talk
    talk   nested, unordered   The talk  ch2

    """
  with_episode(episode(major), () => {
    expect run_command("list ep.mp3") == CommandResult { stdout: expected }
  })
}

test "list says when there are no chapters" with scenarios {
  with_episode(audio(), () => {
    expect run_command("list ep.mp3")
      == CommandResult { stdout: "no ID3v2 tag at the start, so no chapters\n" }
    write_file("ep.mp3", tag(3, picture(3)))
    expect run_command("list ep.mp3") == CommandResult { stdout: "ID3v2.3 tag with 0 chapters\n" }
  })
}

test "a title can't send controls to the terminal" with scenarios {
  with_episode(tag(3, chap(3, "c", 0, 1, frame(3, "TIT2", [0, 27, '[', 'm', 10]))), () => {
    expect run_command("list ep.mp3").stdout.ends_with("  �[m�\n")
  })
}

test "list reports a broken link after showing what's there" with scenarios {
  with_episode(tag(3, ctoc(3, "toc", "gone")), () => {
    listed = run_command("list ep.mp3")
    expect listed.stdout.contains("toc    top-level, ordered         gone")
    expect CommandResult { ..listed, stdout: "" }
      == refused("the tag is damaged: table toc lists gone, which isn't in the tag")
  })
}

test "each kind of failure has its exit code" with scenarios {
  with_episode(episode(3)[..50], () => {
    expect run_command("list ep.mp3")
      == refused("the tag is damaged: it needs 827 bytes, but the file has 50")
    expect run_command("list").exit_code == 2
    expect run_command("list x")
      == CommandResult { exit_code: 3, stderr: "chapters: \"x\": no such file or folder\n" }
  })
}

test "a reader that goes away ends the tool with 141" with scenarios {
  with_episode(episode(3), () => {
    process = start_command("list ep.mp3")
    process.close_output()
    expect process.wait_for_exit(1m) == 141
  })
}

test "add gives an MP3 its first tag" with scenarios {
  with_episode(audio(), () => {
    expect run_command("add ep.mp3 --start 0 --end 1:30.5 --title Intro")
      == CommandResult { stdout: "added chapter ch1\n" }
    body = ctoc(3, "toc1", "ch1") + chap(3, "ch1", 0, 90_500, title(3, "Intro")) + zeros(1024)
    expect read_file_bytes("ep.mp3") == tag(3, body) + audio()
  })
}

test "a refused edit says why, and leaves the file alone" with scenarios {
  with_episode(episode(4), () => {
    expect run_command("add ep.mp3 --start 2 --end 1")
      == refused("the chapter would end at 00:00:01.000, before it starts at 00:00:02.000")
    expect run_command("add ep.mp3 --start 1 --end soon").exit_code == 2
    expect run_command("add ep.mp3 --start 1 --end 2 --title 'a\nb'").exit_code == 2
    expect read_file_bytes("ep.mp3") == episode(4)
  })
}

test "every command refuses a tag whose size leaves out its chapters" with scenarios {
  // The second table is longer than `list` reads at once.
  nested = frame(3, "PRIV", zeros(each(0, 200_000)))
  left_out = ctoc(3, "toc", "ch1 ch2", nested) + chap(3, "ch1", 0, 1) + chap(3, "ch2", 1, 2)
  file = tag(3, title(3, "Episode 1")) + left_out + audio()
  with_episode(file, () => {
    for use in Use.all {
      expect run_command(use.arguments) == refused(
        "the tag is damaged: a frame (CTOC) comes after its end, so its size may be too small"
      )
    }

    expect read_file_bytes("ep.mp3") == file
  })
}

test "an edit doesn't create a missing file" with scenarios {
  with_episode(audio(), () => {
    expect run_command("add x --start 0 --end 1")
      == CommandResult { exit_code: 3, stderr: "chapters: \"x\": no such file or folder\n" }
    expect read_file_bytes("x") is none
  })
}

test "set writes a long title's size, and its chapter's, as the version says" with scenarios {
  major = each(3, 4)
  long = "x".repeat(199)
  with_episode(tag(major, chap(major, "c", 0, 1) + zeros(210)) + audio(), () => {
    expect run_command("set ep.mp3 c").exit_code == 2
    expect run_command("set ep.mp3 c --end 2 --title {long}")
      == CommandResult { stdout: "updated c\n" }
    expect read_file_bytes("ep.mp3")
      == tag(major, chap(major, "c", 0, 2000, title(major, long))) + audio()
  })
}

test "each option reaches the edit" with scenarios {
  tables = ctoc(4, "toc", "part") + ctoc(4, "part", "c", flags: 1)
  with_episode(tag(4, tables + chap(4, "c", 0, 9000, title(4, "Old")), flags: 0x10), () => {
    expect run_command("add ep.mp3 --start 1 --end 2 --id ad --table part --title Zoë")
      == CommandResult { stdout: "added chapter ad\n" }
    expect run_command("set ep.mp3 c --start 3 --title ''")
      == CommandResult { stdout: "updated c\n" }
    body = concat([
      ctoc(4, "toc", "part"),
      ctoc(4, "part", "ad c", flags: 1),
      chap(4, "ad", 1000, 2000, title(4, "Zoë")),
      chap(4, "c", 3000, 9000),
    ])
    expect read_file_bytes("ep.mp3") == tag(4, body, flags: 0x10)
  })
}

test "remove turns a chapter's room into padding" with scenarios {
  major = each(3, 4)
  listed = ctoc(major, "toc", "c") + chap(major, "c", 0, 1)
  with_episode(tag(major, listed + picture(major)) + audio(), () => {
    expect run_command("remove ep.mp3 c") == CommandResult { stdout: "removed chapter c\n" }
    expect read_file_bytes("ep.mp3") == tag(major, picture(major) + zeros(listed.size)) + audio()
  })
}

// The first edit moves the audio, and the others fit in the padding.
table Use | arguments: Str {
  add     | "add ep.mp3 --start 30 --end 40 --id ad"
  set     | "set ep.mp3 ch1 --title Hello"
  remove  | "remove ep.mp3 ch2"
  list    | "list ep.mp3"
}

// What the model says that `file` should hold after the command, or none if it should be refused.
fn Use.expected(self, file: [u8]) -> List<u8>? {
  wanted: Edit = match self {
    :add => :add(edits.NewChapter { start: 30_000, end: 40_000, id: Id.read("ad") })
    :set => :set(try Id.read("ch1"), edits.Changes { title: "Hello" })
    :remove => :remove(try Id.read("ch2"))
    :list => return if file.starts_with("ID3") and model.parse(file) is none {
      none
    } else {
      copy file
    }
  }

  model_edits.edited(file, wanted)
}

test "two commands at once act as if one ran after the other" (first: Use, second: Use)
    with scenarios {
  with_episode(episode(4), () => check_concurrent(first.arguments, second.arguments))
}

test "whatever fails, the file is the old one or the new one" with scenarios {
  set_time_limit(120s)
  with_episode(episode(3), () => check_all_or_nothing("set ep.mp3 ch1 --title {"x".repeat(99)}"))
}

test "a file with any one byte changed is edited as the model says, or left alone" (
  position: u16,
  byte: u8,
  use: Use,
) with scenarios {
  set_time_limit(120s)
  var file = episode(each(3, 4))
  file[Int(position) % (file.size - audio().size)] = byte
  with_episode(file, () => {
    ran = run_command(use.arguments)
    after = read_file_bytes("ep.mp3") else panic("the file is still there")
    if ran.exit_code == 0 {
      expect after == use.expected(file)
      expect after.ends_with(audio()) and run_command("list ep.mp3").exit_code == 0
    } else {
      expect use.expected(file) is none
      expect ran.exit_code == 1 and not ran.stderr.is_empty() and after == file
    }
  })
}

// ## Tags that follow the first

fn intro(major: Int, offsets: (Int, Int) = (0, 0)) -> List<u8> {
  ctoc(major, "toc", "a") + chap(major, "a", 0, 10_000, title(major, "Intro"), offsets)
}

// Expects that the command is refused for another tag, and that ep.mp3 still holds `file`.
fn expect_another_tag(arguments: Str, file: [u8]) {
  ran = run_command(arguments)
  expect (arguments, ran.exit_code, ran.stdout) == (arguments, 1, "")
  expect ran.stderr.contains("another tag") and read_file_bytes("ep.mp3") == file
}

test "chapters in a second tag stop list and add" with scenarios {
  file = concat([tag(3, title(3, "Episode 7")), tag(3, intro(3, offsets: (102, 0))), "the audio"])
  with_episode(file, () => {
    expect_another_tag("list ep.mp3", file)
    expect_another_tag("add ep.mp3 --start 10 --end 20", file)
  })
}

test "chapters in a third tag, after a footer, stop remove" with scenarios {
  second = tag(4, title(4, "Episode 7"), flags: 0x10)
  file = concat([tag(3, intro(3) + zeros(8)), second, tag(4, intro(4)), "the audio"])
  with_episode(file, () => expect_another_tag("remove ep.mp3 a", file))
}

test "a second tag that's cut short stops set" with scenarios {
  file = tag(4, intro(4)) + tag(3, title(3, "Episode 7") + intro(3))[..34]
  with_episode(file, () => expect_another_tag("set ep.mp3 a --title Hello", file))
}

test "a second tag that only mentions chapters is kept" with scenarios {
  rest = concat([tag(4, title(4, "CHAP and CTOC") + zeros(6)), "the audio"])
  expected = """
    ID3v2.3 tag with 2 chapters

    CHAPTER  START         END           TITLE
    a        00:00:00.000  00:00:10.000  Intro
    ch2      00:00:10.000  00:00:20.000  News

    TABLE  KIND                TITLE  ENTRIES
    toc    top-level, ordered         a ch2

    """
  with_episode(tag(3, intro(3)) + rest, () => {
    expect run_command("add ep.mp3 --start 10 --end 20 --title News")
      == CommandResult { stdout: "added chapter ch2\n" }
    expect read_file_bytes("ep.mp3") is some(after) and after.ends_with(zeros(1024) + rest)
    expect run_command("list ep.mp3") == CommandResult { stdout: expected }
  })
}

test "a second tag that's ID3v2.2 is kept" with scenarios {
  rest = concat([tag(2, concat(["TT2", [0, 0, 4, 0], "Ep7"])), "the audio"])
  with_episode(tag(3, intro(3)) + rest, () => {
    expect run_command("set ep.mp3 a --title Hello") == CommandResult { stdout: "updated a\n" }
    body = ctoc(3, "toc", "a") + chap(3, "a", 0, 10_000, title(3, "Hello"), offsets: (0, 0))
    expect read_file_bytes("ep.mp3") == tag(3, body) + rest
  })
}
