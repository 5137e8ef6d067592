// These tests run the real main on a simulated machine.
import server/scenarios { becomes_true, run_command, start_command }
import ./computer { Level }

fn with_tool(scene: fn()) { scenarios.run(main, autostart: false, scene) }

test "each line is answered before the next is typed" with scenarios {
  with_tool(() => {
    process = start_command("7")
    expect becomes_true(1s, () => process.stdout().count("Your move?") == 1)
    process.type_text(".\n")
    expect becomes_true(1s, () => process.stdout().count("Your move?") == 2)
    process.type_text("quit\n")
    expect process.wait_for_exit(1s) == 0
    expect process.stdout().ends_with("Good night.\n")
  })
}

test "a fresh house can be played again by the seed that's printed" with scenarios {
  with_tool(() => {
    first = run_command("", input: "aa\r\nbb")
    expect first.exit_code == 0 and first.stdout.contains("Beat 7")
    seed = first.stdout.lines()[0].words().last() else panic("no title")
    expect run_command(seed, input: "aa\nbb\n") == first
  })
}

// In house 7 these bring the player nearly home, and nudge Rover while Pip is near him.
const ambush = "bbbb\nbbba\n.aaa\naaaa\naaaa\nb\nbbaa\naa.a\naaaa\naaaa\nabbb\nnudge rover\n"

test "--rival changes who is played, and bold is the default" with scenarios {
  (option, level, is_caught, steps_to_go) = each(
    ("--rival drowsy", "drowsy", false, 11),
    ("--rival bold", "bold", true, 12),
    ("--rival sly", "sly", false, 7),
    ("", "bold", true, 12),
  )

  with_tool(() => {
    printed = run_command("7 {option}", input: ambush).stdout
    expect printed.starts_with("CREEPING UNDER THE SNORES, against {level} Pip in house 7\n")
    expect printed.contains("Pip scurries") == is_caught
    expect printed.lines().last_where(line => line.starts_with("Steps to go"))
      == "Steps to go: you 4 to the attic, Pip {steps_to_go} to the attic."
  })
}

// The referee judges a Game, so this carries its verdict over to the program.
fn expect_same_as_game(seed: Int, level: Level) {
  var game = Game.new(seed, level), lines = game.opening()
  for line in ambush.lines() { lines += game.respond(line) }

  with_tool(() => {
    run = run_command("{seed} --rival {level.name}", input: ambush)
    expect run.exit_code == 0 and run.stderr == ""
    expect run.stdout.lines()[2..].join("\n") == lines.join("\n")
  })
}

test "the program prints just what the game for that seed and rival does" (seed: Int, level: Level)
    with scenarios {
  expect_same_as_game(seed, level)
}

test "the whole of a long seed reaches the game" with scenarios {
  expect_same_as_game(each(Int.min_value(), Int.max_value()), :bold)
}

test "a seed has to be a whole number, and a rival one of the three" with scenarios {
  arguments = each("--rival rude", "attic", "1.5", "99999999999999999999")
  with_tool(() => {
    refused = run_command(arguments)
    expect refused.exit_code == 2 and refused.stdout == ""
  })
}

test "the first line says who is awake, in the chart's order" with scenarios {
  (arguments, ending) = each(
    ("7 --awake dad", "bold Pip in house 7, with Dad awake"),
    ("7 --rival sly --awake MUM,uncle", "sly Pip in house 7, with Uncle and Mum awake"),
    ("--awake grandpa 12 --rival drowsy", "drowsy Pip in house 12, with Grandpa awake"),
    ("0 --awake cook,uncle", "bold Pip in house 0, with Cook and Uncle awake"),
    ("--awake dad 7", "bold Pip in house 7, with Dad awake"),
    ("--rival sly --awake=dad -5 --rival drowsy", "drowsy Pip in house -5, with Dad awake"),
  )

  with_tool(() => {
    run = run_command(arguments)
    expect run.exit_code == 0 and run.stderr == ""
    expect run.stdout.starts_with("CREEPING UNDER THE SNORES, against {ending}\n")
  })
}

test "a night that can't be played gets one line of why, and exits with 2" with scenarios {
  (arguments, why) = each(
    ("--awake dad", "needs a seed, since each house has its own sleepers"),
    ("7 --awake", "needs a value after it: NAMES (see --help)"),
    ("7 --awake=", "has an empty name"),
    ("7 --awake dad,", "has an empty name"),
    ("7 --awake cook", "names \"cook\", who isn't in this house"),
    ("7 --awake dad,Dad", "names Dad twice"),
    ("7 --awake uncle,nana,auntie", "takes two names at most"),
    ("7 --awake dad,uncle", "would leave no quiet way to the pantry and back"),
  )

  with_tool(() => {
    refused = run_command(arguments, input: "hint\n")
    expect refused.exit_code == 2 and refused.stdout == ""
    expect refused.stderr == "snores: --awake {why}\n"
  })
}

fn expect_form_shown(arguments: Str) {
  refused = run_command(arguments, input: "hint\n")
  expect refused.exit_code == 2 and refused.stdout == "" and refused.stderr.count("\n") == 1
  expect refused.stderr.contains("--awake") and refused.stderr.contains("mum,uncle")
}

test "names that are apart, or a second --awake, are shown how to be written" with scenarios {
  arguments =
    each("7 --awake dad, mum", "7 --awake dad mum", "--awake dad mum", "7 --awake dad --awake mum")
  with_tool(() => expect_form_shown(arguments))
}

// Parts of a command line for house 7, where either name can be kept awake.
table Part   | typed: Str {
  seed       | "7"
  rival      | "--rival sly"
  awake      | "--awake mum"
  joined     | "--awake=uncle"
  spare_name | "uncle"
}

test "a game starts with just the names typed awake, or the line is refused" with scenarios {
  parts = List.filled_by(each(1..=4), _ => each(Part.all))
  lists = parts.count(part => part is :awake | :joined)
  seeds = parts.count(part => part is :seed)
  if lists == 0 { return }

  arguments = parts.map(part => part.typed).join(" ")
  with_tool(() => {
    if lists > 1 or seeds > 1 or parts.has(:spare_name) { return expect_form_shown(arguments) }

    run = run_command(arguments)
    if seeds == 0 {
      expect run.exit_code == 2 and run.stderr.contains("--awake needs a seed")
    } else {
      name = if parts.has(:awake) { "Mum" } else { "Uncle" }
      expect run.exit_code == 0 and run.stdout.lines()[0].ends_with("house 7, with {name} awake")
    }
  })
}

test "an --awake with no names counts as one, and so does a word that can't be a seed"
    with scenarios {
  arguments = each(
    "7 --awake dad --awake",
    "7 --awake --awake dad",
    "7 --awake dad -- mum",
    "7 --awake dad -- --awake",
    "--awake dad 1.5",
    "--awake dad 99999999999999999999",
  )

  with_tool(() => expect_form_shown(arguments))
}

test "other mistakes keep their own messages" with scenarios {
  (arguments, why) = each(
    ("7 mum", "too many arguments for [SEED]: expected at most 1"),
    ("7 -- --awake dad", "too many arguments for [SEED]: expected at most 1"),
    ("mum", "SEED has to be an integer"),
    ("7 --awake dad --rivl sly", "unknown option --rivl. Did you mean --rival?"),
    ("7 --awake dad mum --rivl sly", "unknown option --rivl. Did you mean --rival?"),
    ("7 --awake dad --rival rude", "--rival has to be one of drowsy, bold, sly"),
  )

  with_tool(() => {
    expect run_command(arguments).stderr == "snores: {why} (see --help)\n"
  })
}

test "a reader that goes away ends the tool with 141" with scenarios {
  with_tool(() => {
    process = start_command("7")
    process.close_output()
    expect process.wait_for_exit(1m) == 141
  })
}

test "the program stays after the ending, until quit or the end of the input" with scenarios {
  with_tool(() => {
    won = ambush + "bb.b\nb\n"
    prompt = "What now? (recap, undo, retry N, or quit)\n"
    run = run_command("7", input: won)
    expect run.exit_code == 0 and run.stdout.ends_with("You win!\n{prompt}")

    longer = run_command("7", input: won + "look\nquit\nrecap\n")
    expect longer.exit_code == 0
    expect longer.stdout
      == "{run.stdout}The race is over.\n{prompt}You tiptoe back to bed. Good night.\n"
  })
}
