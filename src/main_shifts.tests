// The command `shift`.
import server/scenarios { CommandResult, read_file_bytes, run_command }
import ./main { episode, expect_refused, expect_saved, refused, with_episode, zeroed_chap }
import ./samples { audio, ctoc, tag, title }

test "an insert lengthens the chapter that spans it, or leaves a gap between two" with scenarios {
  body = concat([
    ctoc(3, "toc", "a b c"),
    zeroed_chap(3, "a", 0, 10_000, title(3, "Intro")),
    zeroed_chap(3, "b", 10_000, 20_000, title(3, "Talk")),
    zeroed_chap(3, "c", 20_000, 30_000, title(3, "Outro")),
  ])
  with_episode(tag(3, body) + audio(), () => {
    expect_saved("shift ep.mp3 --at 15 --insert 30", "2 changed, 0 removed")
    expect run_command("export ep.mp3")
      == CommandResult { stdout: "0:00 Intro\n0:10 Talk\n0:50-1:00 Outro\n" }
    expect_saved("shift ep.mp3 --at 0:10 --insert 2.5", "2 changed, 0 removed")
    expect run_command("export ep.mp3")
      == CommandResult { stdout: "0:00-0:10 Intro\n0:12.500 Talk\n0:52.500-1:02.500 Outro\n" }
  })
}

test "a cut shortens, drops and moves chapters, and a bad shift leaves them alone" with scenarios {
  body = concat([
    ctoc(4, "toc", "a b c d"),
    zeroed_chap(4, "a", 0, 10_000, title(4, "Intro")),
    zeroed_chap(4, "b", 10_000, 20_000, title(4, "Ad")),
    zeroed_chap(4, "c", 20_000, 70_000, title(4, "Talk")),
    zeroed_chap(4, "d", 70_000, 72_000, title(4, "Outro")),
  ])
  expected = """
    ID3v2.4 tag with 3 chapters

    CHAPTER  START         END           TITLE
    a        00:00:00.000  00:00:08.000  Intro
    c        00:00:08.000  00:00:56.000  Talk
    d        00:00:56.000  00:00:58.000  Outro

    TABLE  KIND                TITLE  ENTRIES
    toc    top-level, ordered         a c d

    """
  with_episode(tag(4, body) + audio(), () => {
    expect_saved("shift ep.mp3 --at 8 --cut 14", "3 changed, 1 removed")
    expect run_command("list ep.mp3") == CommandResult { stdout: expected }

    for (options, exit_code) in [
      ("--at 0 --insert 1193:02:00", 1),
      ("--at 0 --insert 5 --cut 5", 2),
      ("--at 0", 2),
      ("--cut 5", 2),
      ("--at 0 --cut -5", 2),
      ("--at 0 --insert 1193:02:47.296", 2),
    ] {
      expect_refused("shift ep.mp3 {options}", [], exit_code: exit_code)
    }
  })
}

test "a shift of no length, or of no chapters, leaves every byte in place" with scenarios {
  (file, length) = each((episode(3), 0), (tag(4, ctoc(4, "toc", "")) + audio(), 5), (audio(), 5))
  with_episode(file, () => {
    expect run_command("shift ep.mp3 --at 0 {each("--insert", "--cut")} {length}")
      == CommandResult { stdout: "0 changed, 0 removed\n" }
    expect read_file_bytes("ep.mp3") == file
  })
}

test "a shift refuses a file with no tag that isn't MP3 or AAC" with scenarios {
  with_episode("RIFF and so on", () => {
    expect run_command("shift ep.mp3 --at 0 --cut 5") == refused(
      "can't be rewritten safely: the file starts with neither an ID3v2 tag nor MP3 or AAC audio"
    )
  })
}

test "a cut that would lose a picture is refused until its chapter is removed" with scenarios {
  with_episode(episode(4), () => {
    expect_refused("shift ep.mp3 --at 1:00 --cut 1:00:00", ["chapter ch2"])
    expect run_command("remove ep.mp3 ch2").exit_code == 0
    expect run_command("shift ep.mp3 --at 1:00 --cut 1:00:00")
      == CommandResult { stdout: "1 changed, 0 removed\n" }
  })
}
