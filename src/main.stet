// snores [SEED] [--rival drowsy|bold|sly]
//
// Passes the player's lines to the game, and prints its replies.
import cli
import io
import ./computer { Level }
import ./game { Game }

// A fresh seed is kept short, so that it's easy to type again.
const fresh_seeds = 100_000

// Race the computer from the attic to the pantry and back, under cover of the snores.
data Options {
  seed: Int?,            // builds the same house each time
  rival: Level = :bold,  // how well Pip plays
}

Options is cli.Cli { seed as "SEED", rival as "--rival" }

fn main() -> u8 {
  options = cli.read<Options>("snores") catch e { return cli.report(e) }
  play(options) catch e { return io.report(1, "snores: {e}") }
  0
}

fn play(options: Options) {
  seed = options.seed else Random.below(fresh_seeds)
  var game = Game.new(seed, options.rival), input = io.stdin()
  print_lines(["CREEPING UNDER THE SNORES, against {options.rival.name} Pip in house {seed}", ""])
  print_lines(game.opening())
  while not game.has_quit {
    line = input.read_line() else return
    print_lines(game.respond(line.utf8_lossy()))
  }
}

fn print_lines(lines: [Text]) {
  for line in lines { Console.print(line) }
}
