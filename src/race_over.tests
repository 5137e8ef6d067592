// What the game says at the ending, and after it.
import ./game { Game }
import ./playing { help_text, lost_game, play_to_end }
import ./referee { ending_prompt, move_prompt }

test "a player who never moves loses" {
  var game = Game.new(7, :bold)
  expect play_to_end(edit game, :keeping_still).last_items(2)
    == ["From the attic comes a small, smug crunch. Pip wins!", ending_prompt]
}

test "after the ending, any line but the five is told that the race is over" {
  var game = lost_game()
  line = each("", "look", "hint", "aa", "nudge dad", "try a", "try", "aaaaa", "nudge pip", "undo 1")
  expect game.respond(line) == ["The race is over.", "What now? (recap, undo, retry N, or quit)"]
  expect game == lost_game()
}

test "after the ending, recap, help and a retry of no turn leave it as it is" {
  var game = lost_game()
  expect game.respond("recap").last() == ending_prompt
  expect game.respond(each("help", "?")).join("\n") == "{help_text}\n{ending_prompt}"
  expect game.respond(each("retry", "retry 99"))
    == ["There's no such turn to go back to.", ending_prompt]
  expect game == lost_game()
  expect game.respond(each("quit", "q")) == ["You tiptoe back to bed. Good night."]
    and game.has_quit
}

test "a nudge to somebody who's awake costs no turn, and after the ending the race is just over" {
  var game = Game.new(7, :bold, "dad")
  line = each("nudge dad", "try nudge Dad")
  expect game.respond(line) == ["Dad is already awake.", move_prompt]
  expect game == Game.new(7, :bold, "dad")

  _ = play_to_end(edit game, :keeping_still)
  expect game.respond(line) == ["The race is over.", ending_prompt]
}
