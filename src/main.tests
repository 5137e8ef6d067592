// These tests run the real main on a simulated machine.
import server/scenarios { becomes_true, run_command, start_command }

fn with_tool(scene: fn()) { scenarios.run(main, autostart: false, scene) }

test "each line is answered before the next is typed" with scenarios {
  with_tool(() => {
    process = start_command("7")
    expect becomes_true(1s, () => process.stdout().count("Your move?") == 1)
    process.type_text(".\n")
    expect becomes_true(1s, () => process.stdout().count("Your move?") == 2)
    process.type_text("quit\n")
    expect process.wait_for_exit(1s) == 0
    expect process.stdout().ends_with("Good night.\n")
  })
}

test "a fresh house can be played again by the seed that's printed" with scenarios {
  with_tool(() => {
    first = run_command("", input: "aa\r\nbb")
    expect first.exit_code == 0 and first.stdout.contains("Beat 7")
    seed = first.stdout.lines()[0].words().last() else panic("no title")
    expect run_command(seed, input: "aa\nbb\n") == first
  })
}

test "a seed has to be a whole number, and a rival one of the three" with scenarios {
  arguments = each("--rival rude", "attic", "1.5", "99999999999999999999")
  with_tool(() => {
    refused = run_command(arguments)
    expect refused.exit_code == 2 and refused.stdout == ""
  })
}

test "a reader that goes away ends the tool with 141" with scenarios {
  with_tool(() => {
    process = start_command("7")
    process.close_output()
    expect process.wait_for_exit(1m) == 141
  })
}
