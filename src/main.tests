// These tests run the real main on a simulated machine.
import server/scenarios { CommandResult, read_file, run_command }

fn with_tool(scene: fn()) {
  scenarios.run(main, autostart: false, files: [("taken", "")], scene)
}

test "a seed's pages are saved, and their names printed" with scenarios {
  with_tool(() => {
    expect run_command("7 -o club/week1")
      == CommandResult { stdout: "club/week1/puzzle-7.svg\nclub/week1/puzzle-7-key.svg\n" }
    expect read_file("club/week1/puzzle-7.svg") == sheet.draw(puzzle.make(7))
    expect read_file("club/week1/puzzle-7-key.svg") == key.draw(puzzle.make(7))
  })
}

test "without a seed, each run makes a new puzzle" with scenarios {
  with_tool(() => {
    first = run_command("")
    expect first.exit_code == 0 and first.stdout.starts_with("./puzzle-")
    expect run_command("").stdout != first.stdout
  })
}

test "withheld tests are reported" with scenarios {
  with_tool(() => {
    expect run_command("1 --max-examples 5") == CommandResult {
      stdout: "./puzzle-1-max5.svg\n./puzzle-1-max5-key.svg\n",
      stderr: "decode: withheld 5 of the tests, which the examples don't settle\n",
    }
  })
}

test "nothing is saved if every test would be withheld" with scenarios {
  with_tool(() => {
    expect run_command("1 --max-examples 2") == CommandResult {
      exit_code: 1,
      stderr: "decode: every test would be withheld; this seed needs --max-examples 5 or more\n",
    }

    expect read_file("puzzle-1-max2.svg") is none
  })
}

test "a wrong command line is refused" with scenarios {
  with_tool(() => {
    expect run_command(each("-1", "seven", "18446744073709551616", "1 --max-examples -1")).exit_code
      == 2
  })
}

test "a folder that can't be made is reported" with scenarios {
  with_tool(() => {
    result = run_command("7 -o taken")
    expect result.exit_code == 3 and result.stdout == "" and result.stderr.contains("taken")
  })
}
