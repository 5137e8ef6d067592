// snores [SEED] [--rival drowsy|bold|sly] [--awake NAMES]
//
// Passes the player's lines to the game, and prints its replies.
import cli
import io
import system
import ./game { Game }
import ./night { Refusal }
import ./options { Misuse, Options, read_options }

// A fresh seed is kept short, so that it's easy to type again.
const fresh_seeds = 100_000

fn main() -> u8 {
  run_game(read_options()) catch e {
    return match e {
      cli.Error(mistake) => cli.report(mistake)
      Misuse(misuse) => refuse(misuse.message())
      Refusal(refusal) => refuse(refusal.message())
      io.Error(reason) => io.report(1, "snores: {reason}")
    }
  }

  0
}

fn refuse(why: Str) -> u8 { io.report(2, "snores: {system.unquoted_line(why)}") }

fn run_game(options: Options) {
  seed = options.seed else Random.below(fresh_seeds)
  var game = Game.new(seed, options.rival, options.awake), input = io.stdin()
  print_lines([game.title(seed), ""])
  print_lines(game.opening())
  while not game.has_quit {
    line = input.read_line() else return
    print_lines(game.respond(line.utf8_lossy()))
  }
}

fn print_lines(lines: [Text]) {
  for line in lines { Console.print(line) }
}
