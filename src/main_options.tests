// Options that are given twice.
import server/scenarios { CommandResult, run_command, write_file }
import ./main { episode, expect_refused, with_episode }

test "two inserts in one shift are a mistake" with scenarios {
  with_episode(episode(3), () => {
    arguments = "shift ep.mp3 --at 5 --insert 30 --at 40 --insert 10"
    expect_refused(arguments, ["--at was given twice"], exit_code: 2)
  })
}

test "a value or a file that looks like an option isn't a repeat of it" with scenarios {
  with_episode(episode(3), () => {
    expect run_command("set ep.mp3 ch1 --title=--title").exit_code == 0
    write_file("--plain", episode(3))
    expect run_command("export --plain -- --plain")
      == CommandResult { stdout: "0:00 Intro\n1:01 Guest\n" }
  })
}

// The rows that `--help` prints after these words, each up to its description.
fn help_rows(words: Str) -> List<Text> {
  rows =
    run_command("{words} --help").stdout.lines().filter_map(line => copy line.strip_prefix("  "))
  rows.map(row => copy row.cut_text("  ").0).filter(row => row != "-h, --help")
}

// The commands and options come from the help, so one that's added later is tried too.
test "any option of any command is a mistake if it's given twice" with scenarios {
  with_episode(episode(3), () => {
    var tried = 0
    for row in help_rows("") {
      command = row.replace("FILE", "ep.mp3").replace("ID", "ch1").replace("NOTES", "new.txt")
      for option in help_rows(row.cut(' ').0) {
        (name, value) = option.cut(' ')
        repeats: List<Text> = if value is none {
          ["{name} {name}", "{name} {name} {name}"]
        } else {
          ["{name} 1 {name} 1", "{name}=1 {name} 2"]
        }

        for repeat in repeats {
          expect_refused("{command} {repeat}", ["{name} was given twice"], exit_code: 2)
        }

        tried += 1
      }
    }

    expect tried >= 14
  })
}
