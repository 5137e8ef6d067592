// What undo and retry say, and what they bring back.
import ./command { spell }
import ./computer { Level }
import ./game { Game }
import ./playing { last_reply, lost_game, type_lines }
import ./race { Action }
import ./referee { ending_prompt, move_prompt }

test "going back says so, and then shows what look did before that turn" {
  reply = last_reply(7, :bold, each(".aaa,nudge dad,undo", ".aaa,nudge dad,bb,retry 2"))
  expect reply[0] == "Back to just before turn 2."
  expect reply[1..] == last_reply(7, :bold, ".aaa,look")
}

test "only a turn that has been played, and not forgotten, can be gone back to" {
  (lines, line) = each(
    ("look", "undo"),
    ("look", "retry 1"),
    ("a,undo", "undo"),
    ("a,a,retry 2", "retry 2"),
    ("a,a", each("retry", "retry 0", "retry -1", "retry 3", "retry -9223372036854775808")),
  )

  var game = Game.new(7, :bold)
  _ = type_lines(edit game, lines)
  before = copy game
  expect game.respond(line) == ["There's no such turn to go back to.", move_prompt]
    and game == before
}

type Step = act(Action) | undo | retry(TurnNumber) | hint | recap
type TurnNumber = Int where 0 <= it <= 5
type Steps = List<Step> where it.size <= 24

test "a game is the same as one in which only the remaining turns were typed" (
  seed: Int,
  level: Level,
  steps: Steps,
) {
  var game = Game.new(seed, level), remaining = List<Text>()
  for step in steps {
    line = match step {
      :act(action) => spell(action, game.history.race.house)
      :undo => "undo"
      :retry(number) => "retry {number}"
      :hint => "hint"
      :recap => "recap"
    }

    was_racing = not game.has_ending()
    _ = game.respond(line)
    match step {
      :act(_) => if was_racing { remaining.push(line) }
      :undo => _ = remaining.pop()
      :retry(number) => if number >= 1 { remaining.truncate(number - 1) }
      :hint | :recap => {}
    }
  }

  var direct = Game.new(seed, level)
  for line in remaining { _ = direct.respond(line) }
  expect game == direct
}

test "going back from the ending resumes the race" {
  var game = lost_game()
  expect game.respond("undo").last() == move_prompt
  expect game.respond(".").last() == ending_prompt and game == lost_game()
  expect game.respond("retry 1").last() == move_prompt and game == Game.new(7, :bold)
}
