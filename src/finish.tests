import ./builder { build_house }
import ./course { Move }
import ./fixtures { child_at, forward, grandpas_house, silent_house }
import ./house { RoomId }
import ./routes { furthest_reach }

test "Pip waits out beats 0 and 1" {
  finishes = best_finishes(Race { house: silent_house(0) })
  expect finishes == Finishes { player: 41, rival: 43 } and finishes.lead() == 2
}

test "a child sees out the waits of a turn, and can get home in the middle of one" {
  race = Race { house: silent_house(0), player: child_at(40), rival: child_at(40, [forward; 2]) }
  expect best_finishes(race) == Finishes { player: 1, rival: 1 }
  expect best_finish(race.after(:creep([:wait, :wait, forward, forward])), :player) == 3
  expect best_finish(race.after(:creep([forward, :wait, :wait, :wait])), :player) == 4
  expect best_finish(race.after(:nudge(0)), :player) == 5
}

test "a child who is about to be heard sets out again from the landing" {
  // Grandpa is silent on beats 4 and 5, and covers 6 to 8 and 11 to 13.
  race = Race { house: grandpas_house(4), beat: 4, rival: child_at(40, [forward; 2]) }
  var rival_waits = copy race
  rival_waits.rival.plan = []
  expect best_finish(rival_waits, :rival) == 7
  expect best_finish(race, :rival) == 14
}

test "the winner's finish is the beat of arrival, and the loser still sees out their turn" {
  // The player gets home on each beat of a turn. From the third on, Pip has chosen to keep still.
  (steps_to_go, rival) = each((1, 43), (2, 43), (3, 47), (4, 47))
  var race = Race { house: silent_house(0), player: child_at(finish_distance - steps_to_go) }
  race = race.after(:creep([forward; 4]))
  if race.ending() is none { race = race.after(:creep([Move.wait; 4])) }
  expect best_finishes(race) == Finishes { player: steps_to_go - 1, rival }
}

// That search keeps every place that has been reached, and not just the furthest.
test "the arrival is the one that the computer's search finds" (
  seed: Int,
  nudges: List<RoomId>,
  from: Place,
  beat: u16,
) {
  if from.is_home() { return }

  var house = build_house(seed)
  for room in nudges { house = house.nudged(room) }
  arrival = earliest_arrival(house, from, beat)
  expect furthest_reach(house, from, beat, arrival + 1) == finish_distance
}
