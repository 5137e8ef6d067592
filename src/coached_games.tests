// Generated games, with every hint and the last recap checked by the coach.
import ./coach { Coach }
import ./command { spell }
import ./computer { Level }
import ./game { Game }
import ./house { RoomId }
import ./playing { awake_names }
import ./race { Action }
import ./referee { Referee, move_prompt }

// Plays the hints, apart from a whim every `spacing` turns while they last, and returns the last
// recap.
fn play_with_coach(
  seed: Int,
  level: Level,
  whims: [Action],
  awake: Str? = none,
  spacing: Int = 3,
) -> Text {
  var game = Game.new(seed, level, awake), referee = Referee(game.opening())
  var coach = Coach(referee, pip_nudges: level != :drowsy)
  for turn in 0..30 {
    (hinted, hint_line) = coach.hint(referee)
    expect game.respond("hint") == [hint_line, move_prompt]

    line = if (turn + 1) % spacing == 0 and whims.get(turn / spacing) is some(whim) {
      spell(whim, game.history.race.house)
    } else {
      hinted
    }

    reply = referee.gist(game.respond(line))
    expect reply == referee.follow(line, reply)
    expect line != hinted or not reply.any(told => told.contains("You scurry"))

    // An ending doesn't print the moves that Pip had left, so the referee has to be given them.
    if game.has_ending() {
      plan = game.history.race.rival.plan
      referee.pip.keys = plan.map(move => if move is :step(side) { side.name[0] } else { '.' })
    }

    if not reply[0].ends_with("already awake.") { coach.note_turn(line, hinted, referee, reply) }
    if game.has_ending() { break }
  }

  recapped = referee.gist(game.respond("recap"))
  expect recapped[..recapped.size - 1] == coach.recap()
  recapped.join("\n")
}

test "the hints and the recap are what the printed charts lead to" (
  seed: Int,
  level: Level,
  whims: List<Action>,
) {
  _ = play_with_coach(seed, level, whims)
}

test "with somebody awake, the hints and the recap are still what the charts lead to" (
  seed: Int,
  level: Level,
  whims: List<Action>,
  rooms: (RoomId, RoomId),
) {
  _ = play_with_coach(seed, level, whims, awake_names(seed, rooms))
}

// The routes between the nudges may wait, cross, gain ground or be heard.
test "the hints and the recap count the nudges since the player last gained ground" (
  seed: Int,
  level: Level,
  bouts: [(RoomId, RoomId, Action); 5],
  rooms: (RoomId, RoomId),
) {
  whims = bouts.flat_map(((one, other, action)) => [Action.nudge(one), Action.nudge(other), action])
  _ = play_with_coach(seed, level, whims, awake_names(seed, rooms), spacing: 1)
}

test "the coach sees every kind of incident" {
  whims = [Action.creep([:step(:b), :step(:b), :step(:b), :step(:b)]); 10]
  recapped = List.filled_by(6, seed => play_with_coach(seed, :bold, whims)).join("\n")
  expect ["Pip was heard.", "Pip nudged", "You were heard.", "fell most"].all(
    sight => recapped.contains(sight)
  )
}
