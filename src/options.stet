// Reads the command line. Whether the names after --awake suit the house is for night.stet to say.
import cli
import ./computer { Level }

// Race the computer from the attic to the pantry and back, under cover of the snores.
pub data Options {
  seed: Int?,            // builds the same house each time
  rival: Level = :bold,  // how well Pip plays
  awake: Text?,          // keeps one or two of that house's sleepers awake, as in mum,uncle
}

Options is cli.Cli { seed as "SEED", rival as "--rival", awake as "--awake NAMES" }

// The mistakes with --awake that cli doesn't catch, or would blame on the seed.
pub type Misuse = given_twice | spare_word | no_seed

pub fn Misuse.message(self) -> Text {
  match self {
    :given_twice => "--awake can only be given once, so put two names together, as in mum,uncle"
    :spare_word =>
      "--awake takes its names as one word, as in mum,uncle, and the only other word is a seed"
    :no_seed => "--awake needs a seed, since each house has its own sleepers"
  }
}

// What cli made of the command line.
type Reading = accepted(Options) | rejected(cli.Error)

pub fn read_options() -> Options {
  // This comes first, so that --help is answered whatever else is wrong.
  reading = Reading.accepted(cli.read<Options>("snores")) catch e { :rejected(e) }
  times = times_awake_is_given()
  if times > 1 { fail Misuse.given_twice }

  match reading {
    :rejected(e) if times == 1 and is_spare_word(e.reason) => fail Misuse.spare_word
    :rejected(e) => fail e
    :accepted(options) if times == 1 and options.seed is none => fail Misuse.no_seed
    :accepted(options) => options
  }
}

// A word that stands alone is read as the seed, so it's one too many, not a number, or out of
// range. No option gives these reasons, since none takes a number or has a `where`.
fn is_spare_word(reason: cli.StopReason) -> Bool { reason is :too_many | :bad_number | :invalid }

// cli keeps only the last, so they're counted here. No option takes a value that looks like
// another, and nothing after -- is an option.
fn times_awake_is_given() -> Int {
  var times = 0
  for argument in Env.args() {
    if argument == "--" { break }
    if argument == "--awake" or argument.starts_with("--awake=") { times += 1 }
  }

  times
}
