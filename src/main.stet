// snores [SEED] [--rival drowsy|bold|sly] [--awake NAMES]
//
// Passes the player's lines to the game, and prints its replies.
import cli
import io
import system
import ./computer { Level }
import ./game { Game }
import ./night { Refusal }

// A fresh seed is kept short, so that it's easy to type again.
const fresh_seeds = 100_000

// Race the computer from the attic to the pantry and back, under cover of the snores.
data Options {
  seed: Int?,            // builds the same house each time
  rival: Level = :bold,  // how well Pip plays
  awake: Text?,          // keeps one or two of that house's sleepers awake, as in mum,uncle
}

Options is cli.Cli { seed as "SEED", rival as "--rival", awake as "--awake NAMES" }

fn main() -> u8 {
  run_game(read_options()) catch e {
    return match e {
      cli.Error(mistake) => cli.report(mistake)
      Refusal(refusal) => io.report(2, "snores: {system.unquoted_line(refusal.message())}")
      io.Error(reason) => io.report(1, "snores: {reason}")
    }
  }

  0
}

// Left to itself, cli would keep only the last --awake, and blame the seed for a name that's apart.
fn read_options() -> Options {
  times = times_awake_is_given()
  options = cli.read<Options>("snores") catch e {
    if times > 1 { fail Refusal.given_twice }
    is_spare_word = e.reason is :too_many or "{e.name}" == "SEED"
    if times == 1 and is_spare_word { fail Refusal.spare_word }
    fail e
  }

  if times > 1 { fail Refusal.given_twice }
  options
}

// No option takes a value that looks like another, and nothing after -- is an option.
fn times_awake_is_given() -> Int {
  var times = 0
  for argument in Env.args() {
    if argument == "--" { break }
    if argument == "--awake" or argument.starts_with("--awake=") { times += 1 }
  }

  times
}

fn run_game(options: Options) {
  if options.awake is not none and options.seed is none { fail Refusal.no_seed }

  seed = options.seed else Random.below(fresh_seeds)
  var game = Game.new(seed, options.rival, options.awake), input = io.stdin()
  print_lines([game.title(seed), ""])
  print_lines(game.opening())
  while not game.has_quit {
    line = input.read_line() else return
    print_lines(game.respond(line.utf8_lossy()))
  }
}

fn print_lines(lines: [Text]) {
  for line in lines { Console.print(line) }
}
