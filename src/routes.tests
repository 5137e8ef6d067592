import ./builder { build_house }
import ./fixtures { grandpas_house, silent_house }
import ./house { RoomId }

test "every route is open where nothing creaks" {
  routes = quiet_routes(silent_house(0), Place {}, 0).map(found => found.route)
  expect Set.of(routes).size == 81
}

test "only standing still is quiet where nobody snores" {
  expect quiet_routes(silent_house(1), Place {}, 0)
    == [QuietRoute { route: [:wait, :wait, :wait, :wait], end: Place {} }]
}

test "the search waits out the silences" {
  // The snores are on beats 1 to 3, 6 to 8, and 11. The step onto the landing needs none.
  expect furthest_reach(grandpas_house(4), Place {}, 0, 6) == 3
  expect furthest_reach(grandpas_house(4), Place {}, 0, each(10, 12)) == 7
}

test "getting home sooner counts as reaching further" {
  expect furthest_reach(silent_house(0), Place { distance: 40 }, 0, 2) == 42
  expect furthest_reach(silent_house(0), Place { distance: 40 }, 0, 5) == 45
}

// Tries every sequence of moves, one at a time.
fn reach_by_trial(house: House, from: Place, beat: Beat, until: Beat) -> Int {
  if beat == until or from.is_home() { return from.distance + until - beat }
  var best = 0
  for move in [Move.wait, Move.step(:a), Move.step(:b)] {
    outcome = from.attempt(move, house, beat)
    if outcome is :heard(_) { continue }
    best = max(best, reach_by_trial(house, from.after(outcome), beat + 1, until))
  }

  best
}

test "the search agrees with trying everything" (seed: Int, from: Place, beat: u16) {
  house = build_house(seed)
  until = Int(beat) + 7
  expect furthest_reach(house, from, beat, until) == reach_by_trial(house, from, beat, until)
}

// A step may have to wait out a whole cycle, and a child may have to cross out of a tricky room.
test "there's a quiet way home from anywhere, after any nudges" (
  seed: Int,
  nudges: List<RoomId>,
  from: Place,
) {
  var house = build_house(seed)
  for room in nudges { house = house.nudged(room) }
  expect furthest_reach(house, from, 0, 9 * (finish_distance + 1)) >= finish_distance
}
