// What becomes of a command whose output can't be printed. test/lost_output.py has more ways.
import server/scenarios { run_command, start_command }
import ./main { episode, with_episode }
import ./samples { audio }

test "a reader that goes away ends the tool with 141" with scenarios {
  with_episode(episode(3), () => {
    process = start_command("list ep.mp3")
    process.close_output()
    expect process.wait_for_exit(1m) == 141
  })
}

test "add exits with 0 if nobody reads its report" with scenarios {
  with_episode(audio(), () => {
    process = start_command("add ep.mp3 --start 0 --end 1")
    process.close_output()
    expect process.wait_for_exit(1m) == 0
    expect run_command("list ep.mp3").stdout.starts_with("ID3v2.3 tag with 1 chapter\n")
  })
}
