import ./referee { Printout, Walker }

test "looking, trying and mistyping cost no time" {
  var game = Game.new(7, :bold)
  reply =
    game.respond(each("", "look", "help", "try aaaa", "try nudge dad", "aaaaa", "nudge pip", "run"))
  expect reply.last() == prompt and game == Game.new(7, :bold)
}

test "a player who never moves loses" {
  var game = Game.new(7, :bold), reply = List<Text>()
  while not game.is_over() { reply = game.respond(".") }
  expect reply.last() == "From the attic comes a small, smug crunch. Pip wins!"
}

// What the computer would type in the player's place. Good moves take a game to the far rooms.
fn good_line(race: Race) -> Text { typed(computer.choose(race, :bold), race) }

fn typed(action: Action, race: Race) -> Text {
  match action {
    :creep(route) => route.map(move => if move is :step(side) { side.name } else { "." }).join("")
    :nudge(room) => "nudge {race.house.rooms[room].sleeper.name}"
  }
}

// Plays up to 30 turns. Every third is one of the whims, while they last.
fn play_with_referee(seed: Int, level: Level, whims: [Action]) {
  var game = Game.new(seed, level), walker = Walker {}
  var printout = Printout(game.opening())
  for turn in 0..30 {
    line = if turn % 3 == 2 and whims.get(turn / 3) is some(whim) {
      typed(whim, game.race)
    } else {
      good_line(game.race)
    }

    reply = game.respond(line)
    text = reply.join("\n")
    if not line.starts_with("nudge") {
      is_heard = walker.walk(line, printout, reply)
      expect text.contains("You scurry") == is_heard
      expect not text.contains("Pip scurries")
    }

    expect (text.contains("You win") or text.contains("a tie")) == (walker.landings == 6)
    if game.is_over() { return }

    expect text.contains(walker.standing())
    expect printout.adds_up() and printout.holds_in(reply)
    printout = Printout(reply)
  }
}

test "the game does what its printed charts foretell" (
  seed: Int,
  level: Level,
  whims: List<Action>,
) {
  play_with_referee(seed, level, whims)
}
