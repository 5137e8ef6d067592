// Races come to an end. These tests know a game only by the lines that go in and come out.
import ./builder { build_house }
import ./computer { Level }
import ./game { Game }
import ./house { room_count }

// Of millions of races that were tried, the longest took about a hundred turns.
const turns_to_spare = 300

// A new game for each night that's played in this house, with nobody, one or two awake.
fn every_night(seed: Int, level: Level) -> List<Game> {
  names = build_house(seed).rooms.map(room => room.sleeper.name)
  var games: List<Game> = [Game.new(seed, level)]
  for one in 0..room_count {
    games.push(Game.new(seed, level, names[one]))
    for other in 0..one {
      games.push(Game.new(seed, level, "{names[one]},{names[other]}") catch :no_way { continue })
    }
  }

  games
}

fn Game.hinted(edit self) -> Text { @respond("hint")[0].trim_prefix("Hint: ").cut_text(" (").0 }

fn expect_hints_to_end(seed: Int, level: Level) {
  var games = every_night(seed, level)
  for edit game in games {
    for _ in 0..turns_to_spare {
      if game.has_ending() { break }
      hinted = game.hinted()
      expect not game.respond(hinted).any(line => line.contains("You scurry"))
    }

    if not game.has_ending() { panic("no ending in {game.title(seed)}") }
  }
}

test "a player who plays every hint is never heard, and the race ends" (seed: Int, level: Level) {
  expect_hints_to_end(seed, level)
}

// Few nights are hard enough to hold up a race, so a few generated houses could miss them all.
test "the hints end the race on every night of the first houses" {
  expect_hints_to_end(each(0..10), each(Level.all))
}

test "the hints end the race in houses where they can have Pip heard again and again" {
  expect_hints_to_end(each(98, 387), each(:bold, :sly))
}
