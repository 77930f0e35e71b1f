// These tests run the real main on a simulated machine.
import server/scenarios { run_command }

fn with_game(scene: fn()) { scenarios.run(main, autostart: false, scene) }

const examine_the_house = "x all\nw\nx all\nbathroom\nx all\nparlour\nx all\ns\nx all\nw\nx all\n"

test "a case's solution leaves no paradox, and an idle day does" with scenarios {
  with_game(() => {
    solution = run_command("--case 7 --solution").stdout
    solved = run_command("--case 7", input: "{examine_the_house}sleep\n{solution}finish\n")
    expect solved.exit_code == 0 and solved.stdout.contains("No paradoxes. Every trace")
    expect solved.stdout.lines().all(line => line.size <= 78)
    idle = run_command("--case 7", input: "{examine_the_house}sleep\nfinish\n")
    expect idle.exit_code == 0 and idle.stdout.contains("Paradoxes:")
  })
}

test "quitting, or the end of the input, ends the game with no report" with scenarios {
  input = each("", "sleep\n", "sleep\nquit\nfinish\n")
  with_game(() => {
    ended = run_command("", input: input)
    expect ended.exit_code == 0 and not ended.stdout.contains("CLOSING REPORT")
    expect ended.stdout.contains("That was case")
  })
}

test "bytes that aren't text are neither fatal nor echoed" with scenarios {
  with_game(() => {
    ended = run_command("-c 1", input: concat([[u8(0xff), 0x1b, 0], "[2J\r\nmap\r\n"]))
    expect ended.exit_code == 0
      and not ended.stdout.has(0x1b)
      and ended.stdout.contains("---- hall")
  })
}

test "a wrong option is refused" with scenarios {
  arguments = each("--case 0", "--case 10000", "--case x", "--solution")
  with_game(() => { expect run_command(arguments).exit_code == 2 })
}
