// These tests run the real main on a simulated machine.
import server/scenarios { run_command }

fn with_game(scene: fn()) { scenarios.run(main, autostart: false, scene) }

const examine_the_house = "x all\nw\nx all\nbathroom\nx all\nparlour\nx all\ns\nx all\nw\nx all\n"

test "a case's solution leaves no paradox, and an idle day does" with scenarios {
  with_game(() => {
    solution = run_command("--case 7 --solution").stdout
    solved = run_command("--case 7", input: "{examine_the_house}sleep\n{solution}finish\n")
    expect solved.exit_code == 0 and solved.stdout.contains("No paradoxes. Every trace")
    expect solved.stdout.lines().all(line => line.size <= 78)
    idle = run_command("--case 7", input: "{examine_the_house}sleep\nfinish\n")
    expect idle.exit_code == 0 and idle.stdout.contains("Paradoxes:")
  })
}

test "quitting, or the end of the input, ends the game with no report" with scenarios {
  input = each("", "sleep\n", "sleep\nquit\nfinish\n")
  with_game(() => {
    ended = run_command("", input: input)
    expect ended.exit_code == 0 and not ended.stdout.contains("CLOSING REPORT")
    expect ended.stdout.contains("That was case")
  })
}

test "bytes that aren't text are neither fatal nor echoed" with scenarios {
  with_game(() => {
    ended = run_command("-c 1", input: concat([[u8(0xff), 0x1b, 0], "[2J\r\nmap\r\n"]))
    expect ended.exit_code == 0
      and not ended.stdout.has(0x1b)
      and ended.stdout.contains("---- hall")
  })
}

test "a wrong option is refused" with scenarios {
  arguments = each("--case 0", "--case 10000", "--case x", "--solution")
  with_game(() => { expect run_command(arguments).exit_code == 2 })
}

test "a solution has to be of some case" with scenarios {
  with_game(() => {
    refused = run_command("--solution")
    expect refused.exit_code == 2 and refused.stdout == "" and refused.stderr.contains("--case")
  })
}

test "the game in README.md plays as it says, and a refused line costs no time" with scenarios {
  input = "examine clock\ngo to the parlour\nexamine vase\nsleep\neast\nkick the clock\nxyzzy\nsing\nwest\nwait until 10:55\nkick the clock\nfinish\n"
  with_game(() => {
    expect run_command("--case 12", input: input).stdout.contains("""
      The clues, explained:
      - The vase is smashed.
          At 9:05: You sing an aria, and attempt the top C, which is too much for
          the vase. Six centuries of Ming come to an end.
      - The clock has stopped at 10:55.
          At 10:55: You give the clock a thoughtful kick. The clock coughs, and
          stops at 10:55.
      """)
  })
}

// Each has the options after "$ " on its first line, and then all that's printed, with what's typed
// after "> ".
const transcripts: [(Str, Str)] = embed "../test/transcripts/"

test "whole games play word for word as their transcripts" with scenarios {
  (options, some(game)) =
    transcripts[each(0..transcripts.size)].1.cut('\n') else panic("it's empty")
  var typed = "", printed = ""
  for line in game.lines() {
    if line.strip_prefix("> ") is some(command) {
      typed.add("{command}\n")
    } else {
      printed.add("{line}\n")
    }
  }

  with_game(() => {
    played = run_command(options.trim_prefix("$ "), input: typed)
    expect played.exit_code == 0
    expect played.stdout == printed
  })
}
