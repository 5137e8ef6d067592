import ./builder { build_house }
import ./course { Move, Place }
import ./fixtures { child_at, forward, grandpas_house, midstride, silent_house }
import ./house { Side }
import ./race { Child }

fn hinted(race: Race, level: Level) -> Text { spell(hint(History(race), level), race.house) }

test "of routes that are as good, it takes the fewest steps, and then dictionary order" {
  expect hinted(Race { house: silent_house(0) }, :bold) == "aaaa"

  player = child_at(41)
  expect hinted(Race { house: silent_house(0), player }, :bold) == "a..."
}

test "it only stakes a step on the first beat of a snore against drowsy Pip" {
  child = child_at(39)
  race = Race { house: grandpas_house(4), beat: 4, player: child, rival: child }
  expect hinted(race, :drowsy) == "..aa"
  expect hinted(race, each(:bold, :sly)) == "...a"
}

test "a route is safe if Pip will be home before it could nudge" {
  var house = grandpas_house(4)
  house.rooms[0].creaks = [0, 4, 4, 4, 4, 4]
  race = midstride(house, beat: 4, player_at: 39, rival_at: 40)
  expect best_safe_route(race, :bold).route == [:wait, :wait, forward, forward]
}

// Grandpa's snore begins on beat 16, and covers Pip's steps. A nudge to him would send Pip back.
test "a route that wins comes before a nudge with a greater lead" {
  race = midstride(grandpas_house(4), beat: 16, player_at: 40, rival_at: 39)
  expect hinted(race, :bold) == "aa.."
  expect lead_after(race, :nudge(0)) > lead_after(race, hint(History(race), :bold))
}

test "a route that only ties doesn't" {
  race = midstride(grandpas_house(4), beat: 16, player_at: 40, rival_at: 40)
  expect hinted(race, :bold) == "nudge grandpa"
}

test "in the room of somebody who's awake, the nudge is to the neighbor whose snore is the cover" {
  var race = midstride(grandpas_house(2).with_awake([0]), beat: 16, player_at: 40, rival_at: 40)
  race.house.rooms[1].rhythm = race.house.rooms[0].rhythm
  expect hinted(race, :bold) == "nudge nana"
}

// Every way for Pip to spend the rest of the player's turn.
fn answers(level: Level) -> List<Action> {
  moves = [Move.wait, forward, Move.step(:b)]
  routes = List.filled_by(9, number => {
    Action.creep([moves[number % 3], moves[number / 3], :wait, :wait])
  })

  if level.nudges {
    routes + List.filled_by(room_count, room => Action.nudge(room))
  } else {
    routes
  }
}

test "a player who takes the hint isn't heard, whatever Pip does" (
  seed: Int,
  level: Level,
  turn: u8,
  place: Place,
  rival: Child,
) {
  var race = Race { house: build_house(seed), beat: 4 * Int(turn), player: Child { place }, rival }
  if race.ending() is not none { return }

  first_half = race.play(hint(History(race), level))
  for answer in answers(level) {
    var next = copy race, events = copy first_half
    if next.ending() is none { events += next.play(answer) }
    expect not events.any(event => event.who == :player and event.outcome is :heard(_))
  }
}

// Pip is two steps from home, and committed to both. The player may be anywhere.
test "the hint stops Pip's winning steps if it can, by the first nudge with the greatest lead" (
  seed: Int,
  level: Level,
  side: Side,
  place: Place,
) {
  rival = Child { place: Place { distance: 40, side }, plan: [Move.step(side); 2] }
  for turn in 0..20 {
    race = Race { house: build_house(seed), beat: 4 * turn, player: Child { place }, rival }
    if race.ending() is not none { return }

    route = Action.creep(best_safe_route(race, level).route)
    if race.after(route).ending() != :won_by(:rival) { continue }

    nudges = List.filled_by(room_count, room => Action.nudge(room))
    stoppers = nudges.filter(nudge => race.after(nudge).ending() is none)
    if stoppers.sorted_by(nudge => -lead_after(race, nudge)).first() is some(best) {
      expect hint(History(race), level) == best
    }
  }
}
