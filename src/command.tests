import ./fixtures { silent_house }

fn parse(line: Str) -> Command { parse_command(line, silent_house(0)) }

test "moves may have spaces and capitals, and are filled out with waits" {
  expect parse(each("a.b", "a.b.", " A . B ")) == :act(:creep([:step(:a), :wait, :step(:b), :wait]))
}

test "a nudge names a sleeper who is in this house" {
  expect parse("Nudge  Uncle") == :act(:nudge(2))
  expect parse(each("nudge", "nudge rover", "nudge mum dad")) fails :unknown_sleeper
}

test "somebody who's awake can't be nudged" {
  house = silent_house(0).with_awake([2])
  expect parse_command(each("nudge uncle", "try nudge Uncle"), house) fails :already_awake(:uncle)
  expect parse_command("nudge nana", house) == :act(:nudge(1))
  expect Mistake.already_awake(:uncle).message() == "Uncle is already awake."
}

test "try goes before moves or a nudge" {
  expect parse("try nudge nana") == :preview(:nudge(1))
  expect parse("try b") == :preview(:creep([:step(:b), :wait, :wait, :wait]))
  expect parse("try") fails :nothing_to_try
}

test "a slip isn't taken for a move" {
  expect parse("aaaaa") fails :too_many_moves
  expect parse(each("aac", "backwards", "é", "quit now")) fails :unknown
  expect parse(each("", "  ")) == :look
}

test "any line is either a command or a mistake" (line: Text) {
  _ = parse(line) catch mistake { expect not mistake.message().is_empty() }
}

test "an action that's spelled out reads back the same" (action: Action) {
  expect parse(spell(action, silent_house(0))) == :act(action)
}

test "retry takes one number" {
  expect parse(each("retry 12", " Retry  012 ")) == :retry(12)
  expect parse(each("retry", "retry two", "retry 1 2", "retry 1.0", "retry 99999999999999999999"))
    == :retry(none)
  expect parse(each("retry1", "undo 1", "hint a", "recap 1", "try hint")) fails :unknown
}
