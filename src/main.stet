// Tomorrow's Footprints. This is the only module that reads or prints.
import cli
import io
import ./cases
import ./commands
import ./game { Game }
import ./layout
import ./screens

// Investigate tomorrow's clues, and then live the day that causes them.
data Options {
  case: cases.Number?,  // play this case, from 1 to 9999, instead of a random one
  solution: Bool,       // don't play, but print one day that leaves all of the case's traces
} where not solution or case is not none, "--solution needs --case"

Options is cli.Cli { case as "-c --case N" }

fn show(text: Str) {
  for line in layout.wrap(text) { Console.print(line) }
}

fn play(case: cases.Case) {
  var game = Game.new(case), input = io.stdin()
  show("{screens.opening(case)}\n\n{game.look()}")
  while not game.is_over() {
    show("\n{game.prompt()}")
    line = input.read_line() else break
    show(game.respond(line.utf8_lossy()) catch refusal { refusal.reason })
  }

  show("\nThat was case {case.number}. To try it again, start the game with --case {case.number}.")
}

fn main() -> u8 {
  options = cli.read<Options>("footprints") catch e { return cli.report(e) }
  case = cases.generate(options.case else (1 + Random.below(cases.count)))
  if options.solution {
    for action in case.script { Console.print(commands.spell(action)) }
    return 0
  }

  play(case) catch e { return io.report(2, "footprints: {e}") }
  0
}
