// The commands `export` and `import`.
import server/scenarios { CommandResult, read_file_bytes, run_command, write_file }
import ./main { episode, expect_refused, expect_saved, refused, with_episode, zeroed_chap }
import ./samples { audio, chap, ctoc, frame, link, picture, tag, title }

test "export prints the chapters by time, with their ends or without" with scenarios {
  with_episode(episode(each(3, 4)), () => {
    expect run_command("export ep.mp3")
      == CommandResult { stdout: "0:00 Intro\n1:01.500-1:00:00 Guest\n" }
    expect run_command("export ep.mp3 --plain")
      == CommandResult { stdout: "0:00 Intro\n1:01 Guest\n" }
  })
}

test "export prints nothing if there are no chapters" with scenarios {
  with_episode(each(audio(), tag(3, picture(3))), () => {
    expect run_command("export ep.mp3") == CommandResult {}
  })
}

test "export refuses an entry that names nothing before it prints anything" with scenarios {
  with_episode(tag(3, ctoc(3, "toc", "a gone") + chap(3, "a", 0, 1)), () => {
    expect run_command("export ep.mp3")
      == refused("the tag is damaged: table toc lists gone, which isn't in the tag")
  })
}

test "notes from a file become chapters, which export prints" with scenarios {
  with_episode(tag(3, title(3, "Episode 1")) + audio(), () => {
    write_file(
      "notes.txt",
      "\u{feff}00:00 Intro\r\n\r\n(1:30.5) – Talking to Zoë\r\n  [20:00-20:30]\tAd\r\n"
        + "62:03 - 10 things we learned \r\n",
    )
    expect_saved("import ep.mp3 notes.txt --end 1:10:00", "4 added, 0 changed, 0 removed")
    expect run_command("export ep.mp3") == CommandResult {
      stdout: "0:00 Intro\n1:30.500 Talking to Zoë\n20:00-20:30 Ad\n"
        + "1:02:03-1:10:00 10 things we learned\n",
    }

    expect run_command("export ep.mp3 --plain") == CommandResult {
      stdout: "0:00 Intro\n1:30 Talking to Zoë\n20:00 Ad\n1:02:03 10 things we learned\n",
    }
  })
}

fn latin_1_title(text: Str) -> List<u8> { frame(4, "TIT2", concat([[0], text])) }

test "notes on standard input add, change and remove chapters, or are refused" with scenarios {
  body = concat([
    ctoc(4, "toc", "intro news ch1 outro", latin_1_title("Contents")),
    zeroed_chap(4, "intro", 0, 10_000, latin_1_title("Intro")),
    zeroed_chap(4, "news", 10_000, 20_000, latin_1_title("News") + link(4)),
    zeroed_chap(4, "ch1", 20_000, 30_000, latin_1_title("Old ad")),
    zeroed_chap(4, "outro", 30_000, 70_000, latin_1_title("Otro")),
  ])
  expected = """
    ID3v2.4 tag with 4 chapters

    CHAPTER  START         END           TITLE
    intro    00:00:00.000  00:00:10.000  Intro
    ch2      00:00:10.000  00:00:15.000  Sponsor
    news     00:00:15.000  00:00:30.000  News
    outro    00:00:30.000  00:01:10.000  Outro

    TABLE  KIND                TITLE     ENTRIES
    toc    top-level, ordered  Contents  intro ch2 news outro

    """
  with_episode(tag(4, body) + audio(), () => {
    expect run_command("import ep.mp3 -", "0:00 Intro\n0:10 Sponsor\n0:15 News\n0:30-1:10 Outro\n")
      == CommandResult { stdout: "1 added, 2 changed, 1 removed\n" }
    expect run_command("list ep.mp3") == CommandResult { stdout: expected }
    after = read_file_bytes("ep.mp3") else panic("the file is still there")
    expect after.contains(link(4)) and after.ends_with(audio())

    (notes, reason) = each(
      ("0:00 Intro\n0:10-1:10 Sponsor\n", "news"),
      ("0:00 Intro\n\n10 things we learned\n0:15-1:10 News\n", "line 3"),
      ("0:00 Intro\n0:15 News\n", "--end"),
      ("", "no chapters"),
    )
    expect_refused("import ep.mp3 -", [reason], notes)
  })
}

test "a line that only shares its start with a chapter doesn't get its link" with scenarios {
  body = concat([
    ctoc(3, "toc", "intro promo talk"),
    zeroed_chap(3, "intro", 0, 20_000, title(3, "Intro")),
    zeroed_chap(3, "promo", 20_000, 30_000, title(3, "Sponsor") + link(3)),
    zeroed_chap(3, "talk", 30_000, 70_000, title(3, "Talk")),
  ])
  with_episode(tag(3, body) + audio(), () => {
    expect_refused(
      "import ep.mp3 -",
      ["chapter promo,", "set or remove it first"],
      "0:00 Intro\n0:20-1:00 Interview\n",
    )
  })
}

test "a repeated title only carries a link if each of its chapters has a line" with scenarios {
  body = concat([
    ctoc(3, "toc", "intro ad1 talk ad2"),
    zeroed_chap(3, "intro", 0, 10_000, title(3, "Intro") + link(3)),
    zeroed_chap(3, "ad1", 10_000, 20_000, title(3, "Ad") + link(3)),
    zeroed_chap(3, "talk", 20_000, 30_000, title(3, "Talk")),
    zeroed_chap(3, "ad2", 30_000, 70_000, title(3, "Ad")),
  ])
  with_episode(tag(3, body) + audio(), () => {
    expect_refused(
      "import ep.mp3 -",
      ["chapter ad1,", "set or remove it first"],
      "0:00 Intro\n0:10 Talk\n0:20-1:00 Ad\n",
    )

    expect run_command("import ep.mp3 -", "0:00-0:10 Welcome\n0:15 Ad\n0:25 Talk\n0:35-1:15 Ad\n")
      == CommandResult { stdout: "0 added, 4 changed, 0 removed\n" }
    after = read_file_bytes("ep.mp3") else panic("the file is still there")
    expect after.contains(chap(3, "ad1", 15_000, 25_000, title(3, "Ad") + link(3)))
    expect after.ends_with(audio())
  })
}

test "pasted notes are read line by line, with their ranges" with scenarios {
  body = concat([
    ctoc(3, "toc", "a b c"),
    zeroed_chap(3, "a", 0, 10_000, title(3, "Intro")),
    zeroed_chap(3, "b", 10_000, 20_000, title(3, "Ad")),
    zeroed_chap(3, "c", 20_000, 70_000, title(3, "Talk")),
  ])
  notes = "0:00 Intro\u{2028}0:10 - 0:15 Ad\u{2029}(0:20 – 0:25) Talk\n0:30—0:35 - 3:16 verse\n"
    + "[0:40] - 4:20 song\n0:50 5:00 news\n1:00 - 10 things\n"
  with_episode(tag(3, body) + audio(), () => {
    expect_saved("import ep.mp3 - --end 1:10", "4 added, 2 changed, 0 removed", notes)
    expect run_command("export ep.mp3") == CommandResult {
      stdout: "0:00 Intro\n0:10-0:15 Ad\n0:20-0:25 Talk\n0:30-0:35 3:16 verse\n0:40 4:20 song\n"
        + "0:50 5:00 news\n1:00-1:10 10 things\n",
    }
  })
}

test "importing an export changes nothing, however odd the chapters are" with scenarios {
  body = concat([
    zeroed_chap(3, "z", 30_000, 20_000, title(3, "- aside")),
    zeroed_chap(3, "a", 0, 30_000, title(3, " Two\nlines ")),
    zeroed_chap(3, "b", 10_000, 30_000, link(3)),
  ])
  notes = "0:00-0:30 Two lines\n0:10\n0:30-0:20 - - aside\n"

  // No edit could be saved to a tag that's unsynchronised.
  file = tag(3, body, flags: each(0, 0x80)) + audio()
  with_episode(file, () => {
    expect run_command("export ep.mp3") == CommandResult { stdout: notes }
    expect run_command("import ep.mp3 -", notes)
      == CommandResult { stdout: "0 added, 0 changed, 0 removed\n" }
    expect read_file_bytes("ep.mp3") == file
  })
}

test "Windows punctuation is exported, and is kept as it's stored" with scenarios {
  windows = frame(4, "TIT2", concat([[0], "Caf", [0xe9, 0x97, 0x93], "Ol", [0xe9, 0x85, 0x94]]))
  body = concat([
    ctoc(4, "toc", "a b c d"),
    zeroed_chap(4, "a", 0, 10_000, windows),
    zeroed_chap(4, "b", 10_000, 20_000, title(4, "Two\u{2028}lines")),
    zeroed_chap(4, "c", 20_000, 30_000, latin_1_title("-0:25")),
    zeroed_chap(4, "d", 30_000, 70_000, latin_1_title("3:16 verse")),
  ])
  notes = "0:00 Café—“Olé…”\n0:10 Two lines\n0:20 - -0:25\n0:30-1:10 3:16 verse\n"
  file = tag(4, body) + audio()
  with_episode(file, () => {
    expect run_command("export ep.mp3") == CommandResult { stdout: notes }
    expect run_command("list ep.mp3").stdout.contains("  Café—“Olé…”\n")
    expect run_command("import ep.mp3 -", notes)
      == CommandResult { stdout: "0 added, 0 changed, 0 removed\n" }
    expect run_command("set ep.mp3 a --title Café—“Olé…”").exit_code == 0
    expect read_file_bytes("ep.mp3") == file
  })
}

test "each option reaches the import" with scenarios {
  tables = ctoc(4, "toc", "part") + ctoc(4, "part", "c", flags: 1)
  with_episode(tag(4, tables + chap(4, "c", 0, 9000), flags: 0x10), () => {
    expect run_command("import ep.mp3 - --table part --end 90", "0:00\n0:09-0:10").exit_code == 0
    body = concat([
      ctoc(4, "toc", "part"),
      ctoc(4, "part", "c ch1", flags: 1),
      chap(4, "c", 0, 9000),
      chap(4, "ch1", 9000, 90_000),
    ])
    expect read_file_bytes("ep.mp3") == tag(4, body, flags: 0x10)
  })
}

test "notes that can't be read exit with 3" with scenarios {
  with_episode(episode(3), () => {
    expect run_command("import ep.mp3 x")
      == CommandResult { exit_code: 3, stderr: "chapters: \"x\": no such file or folder\n" }
    expect read_file_bytes("ep.mp3") == episode(3)
  })
}
