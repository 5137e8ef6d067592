// The lines that cost no turn.
import ./playing { last_reply }

test "looking, trying and mistyping cost no time" {
  var game = Game.new(7, :bold)
  reply = game.respond(
    each(
      "",
      "look",
      "help",
      "hint",
      "recap",
      "try aaaa",
      "try nudge dad",
      "aaaaa",
      "nudge pip",
      "run",
    )
  )
  expect reply.last() == move_prompt and game == Game.new(7, :bold)
}

test "a hint gives an action and both best finishes, and allows for Pip's level" {
  expect last_reply(7, :bold, "hint") == ["Hint: bbbb (best finish: you 47, Pip 54)", move_prompt]
  expect last_reply(4, :drowsy, "hint") == ["Hint: aa.a (best finish: you 50, Pip 50)", move_prompt]
  expect last_reply(4, :sly, " Hint ") == ["Hint: aa.. (best finish: you 50, Pip 50)", move_prompt]
}

// The first test in sessions.tests pins this recap's six lines.
test "a recap is the same if no hint was asked for, and only the prompt follows it" {
  reply = last_reply(7, :bold, ".aaa,aaaa,nudge uncle,recap")
  expect reply == last_reply(7, :bold, "hint,recap,undo,.aaa,hint,aaaa,nudge uncle,recap")
  expect reply[6..] == [move_prompt]
}
