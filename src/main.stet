// Plays a season: reads a command from each line of standard input, and prints the answer.
import cli
import io
import ./game { Game }

// Run a costume rental shop through a town's masquerade season.
data Options {
  seed: Int?,  // play the season with this number, in place of a random one
}

Options is cli.Cli { seed as "--seed N" }

fn play(seed: Int) {
  var game = Game.new(seed), input = io.stdin()
  Console.print("Season number {seed}. To play this one again, use --seed {seed}.\n")
  Console.print("{game.opening()}\n")
  while not game.is_finished() {
    line = input.read_line() else return
    if game.respond(line.utf8_lossy()) is some(page) { Console.print("{page}\n") }
  }
}

fn main() -> u8 {
  options = cli.read<Options>("costumes") catch e { return cli.report(e) }
  play(options.seed else Random.below(100_000)) catch e { return io.report(2, "costumes: {e}") }
  0
}
