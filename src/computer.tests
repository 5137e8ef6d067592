import ./builder { build_house }
import ./course { Move, Place }
import ./fixtures { grandpas_house, silent_house }
import ./house { Side }
import ./race { Child }

const forward = Move.step(:a)

// It's the rival's choice on beat 6, when Grandpa's snore begins. The player is about to step.
fn midstride(player_at: Int, rival_at: Int) -> Race {
  Race {
    house: grandpas_house(4),
    beat: 6,
    player: Child { place: Place { distance: player_at }, plan: [forward, forward] },
    rival: Child { place: Place { distance: rival_at } },
  }
}

test "it waits for a snore, and then hurries" {
  expect choose(Race { house: grandpas_house(4) }, each(Level.all))
    == :creep([:wait, forward, forward, forward])
}

test "it picks its room by what lies beyond this turn" {
  side = each(Side.all)
  var house = silent_house(0)
  house.rooms[1 - Int(side)].creaks[4] = 9
  expect choose(Race { house }, :bold) == :creep([Move.step(side); 4])
}

test "it nudges a child who is about to win" {
  expect choose(midstride(player_at: 40, rival_at: 35), each(:bold, :sly)) == :nudge(0)
}

test "it doesn't nudge when it can get home first" {
  expect choose(midstride(player_at: 40, rival_at: 41), each(Level.all))
    == :creep([forward, :wait, :wait, :wait])
}

test "when drowsy, it neither nudges nor takes four steps in a turn" {
  expect choose(midstride(player_at: 40, rival_at: 35), :drowsy) is :creep(_)
  expect choose(Race { house: silent_house(0) }, :drowsy)
    == :creep([forward, forward, forward, :wait])
}

test "when sly, it won't stake five boards on the first beat of a snore" {
  var house = grandpas_house(0)
  house.rooms[0].creaks = [4; 6]
  house.rooms[1].creaks = [9; 6]
  race = Race { house, beat: 14, rival: Child { place: Place { distance: 5 } } }
  expect choose(race, :bold) == :creep([:wait, :wait, forward, forward])
  expect choose(race, :sly) == :creep([:wait, :wait, :wait, forward])
}

test "it's only ever heard just after a nudge" (seed: Int, level: Level, actions: List<Action>) {
  var race = Race { house: build_house(seed) }
  for action in actions {
    if race.ending() is not none { break }
    var events = race.play(action)
    if action is :nudge(_) { events.clear() }
    if race.ending() is none { events += race.play(choose(race, level)) }
    expect not events.any(event => event.who == :rival and event.outcome is :heard(_))
  }
}

test "it gets home if it's left alone" (seed: Int, level: Level) {
  var race = Race { house: build_house(seed) }
  while race.ending() is none and race.beat < 200 {
    _ = race.play(
      if race.chooser() is :rival { choose(race, level) } else { :creep([Move.wait; 4]) }
    )
  }

  expect race.ending() == :won_by(:rival)
}
