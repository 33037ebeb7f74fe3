// reindeer [--seed N] [--years N]
//
// Reads a command from each line of standard input, and prints the game's answer.
must only panic explicitly

import cli
import io
import ./game { Game }
import ./help
import ./session { Session }

// Herd reindeer through eight seasons a year, and leave the range fit for the next generation.
data Options {
  seed: Int?,              // the same seed and commands give the same game
  years: game.Years = 10,  // how long until the next generation takes over
}

Options is cli.Cli { seed as "--seed N", years as "--years N" }

// A seed that's picked for the player is short enough to note down.
const picked_seeds = 1_000_000

fn play(take state: Game) {
  Console.print("{help.welcome(state)}\n")
  var input = io.stdin(), session = Session(state)
  while input.read_line() is some(bytes) {
    line = bytes.utf8_lossy()
    if line.is_blank() { continue }

    reply = session.answer(line)
    Console.print("{reply.text}\n")
    if reply.is_last { return }
  }
}

fn main() -> u8 {
  options = cli.read<Options>("reindeer") catch e { return cli.report(e) }
  state = Game(options.seed else Random.below(picked_seeds), options.years)
  play(state) catch e { return io.report(1, "reindeer: {e}") }
  0
}
