// Races come to an end. These tests know a game only by the lines that go in and come out.
import ./builder { build_house }
import ./command { spell }
import ./computer { Level }
import ./game { Game }
import ./house { room_count }
import ./playing { play_to_end, type_lines }
import ./race { Action }

// A new game for each night that's played in this house, with nobody, one or two awake.
fn every_night(seed: Int, level: Level) -> List<Game> {
  names = build_house(seed).rooms.map(room => room.sleeper.name)
  var games: List<Game> = [Game.new(seed, level)]
  for one in 0..room_count {
    games.push(Game.new(seed, level, names[one]))
    for other in 0..one {
      games.push(Game.new(seed, level, "{names[one]},{names[other]}") catch :no_way { continue })
    }
  }

  games
}

fn expect_hints_to_end(seed: Int, level: Level) {
  var games = every_night(seed, level)
  for edit game in games {
    expect not play_to_end(edit game, :taking_hints).any(line => line.contains("You scurry"))
    if not game.has_ending() { panic("no ending in {game.title(seed)}") }
  }
}

test "a player who plays every hint is never heard, and the race ends" (seed: Int, level: Level) {
  expect_hints_to_end(seed, level)
}

// Few nights are hard enough to hold up a race, so a few generated houses could miss them all.
test "the hints end the race on every night of the first houses" {
  expect_hints_to_end(each(0..10), each(Level.all))
}

test "the hints end the race in houses where they can have Pip heard again and again" {
  expect_hints_to_end(each(98, 387), each(:bold, :sly))
}

fn expect_waiting_to_end(seed: Int, level: Level, opening: [Action]) {
  var games = every_night(seed, level)
  house = build_house(seed)
  for edit game in games {
    for action in opening { _ = game.respond(spell(action, house)) }
    _ = play_to_end(edit game, :keeping_still)
    if not game.has_ending() { panic("no ending in {game.title(seed)}") }
  }
}

test "whatever has been played, the race ends once the player keeps still" (
  seed: Int,
  level: Level,
  opening: List<Action>,
) {
  expect_waiting_to_end(seed, level, opening)
}

// About one night in a thousand has a board where all of Pip's cover could be nudged away, which is
// too few for generated houses to meet. A search of the seeds found these.
test "Pip gets home on every night of the houses with the least cover" {
  seed = each(125, 351, 650, 1189, 1450, 1455, 1580, 1615, 1649, 1721, 2238, 2480)
  expect_waiting_to_end(seed, each(Level.all), [])
}

// Pip has no limit on its nudges, since the player can always get out of this.
test "a player who keeps walking into Pip's nudges holds up the race only until they stop" {
  var game = Game.new(6, each(:bold, :sly), "nana,auntie")
  _ = type_lines(edit game, "bbbb,aa.a,abbb,aa,bb,aaaa,bb,aa,...a")
  for _ in 0..50 {
    _ = game.respond("aaa")
    expect game.respond("...b").any(line => line.contains("You scurry"))
  }

  _ = play_to_end(edit game, each(:keeping_still, :taking_hints))
  expect game.has_ending()
}
