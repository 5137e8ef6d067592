// Generated games, with every reply checked by the referee.
import ./command { spell }
import ./computer { Level }
import ./game { Game }
import ./house { RoomId }
import ./playing { awake_names, help_text }
import ./race { Action, Race }
import ./referee { Referee }

// What the computer would type in the player's place. Good moves take a game to the far rooms.
fn good_line(race: Race) -> Text { spell(computer.choose(race, :bold), race.house) }

// Plays up to 30 turns, and returns the replies. Every third is one of the whims, while they last.
fn play_with_referee(seed: Int, level: Level, whims: [Action], awake: Str? = none) -> Text {
  var game = Game.new(seed, level, awake), replies = List<Text>()
  var referee = Referee(game.opening())
  expect referee.gist(game.opening()[help_text.lines().size..]) == referee.situation()

  for turn in 0..30 {
    line = if turn % 3 == 2 and whims.get(turn / 3) is some(whim) {
      spell(whim, game.history.race.house)
    } else {
      good_line(game.history.race)
    }

    for tried in [line, "aaaa", "bbbb", spell(:nudge(turn % 6), game.history.race.house)] {
      expect referee.gist(game.respond("try {tried}")) == referee.foretell(tried)
    }

    reply = referee.gist(game.respond(line))
    expect reply == referee.follow(line, reply)
    replies += reply
    if game.has_ending() { break }

    expect referee.gist(game.respond("look")) == referee.situation()
  }

  replies.join("\n")
}

test "the game does what its printed charts foretell" (
  seed: Int,
  level: Level,
  whims: List<Action>,
) {
  _ = play_with_referee(seed, level, whims)
}

// Generated games needn't reach these, and the referee can only judge what it sees.
test "the referee sees each child exposed, each ending, and the hundredth beat" {
  (seed, sight) = each((7, "You win"), (4, "Pip wins"), (5, "It's a tie"), (1, "Beat 100"))
  replies = play_with_referee(seed, :bold, [])
  expect replies.contains(sight)
  expect replies.contains("You scurry") and replies.contains("Pip scurries")
}

test "with somebody awake, the game still does what its printed charts foretell" (
  seed: Int,
  level: Level,
  whims: List<Action>,
  rooms: (RoomId, RoomId),
) {
  _ = play_with_referee(seed, level, whims, awake_names(seed, rooms))
}
