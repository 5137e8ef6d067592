// How soon each child could be home, if nobody nudged again.
import ./course { Distance, Place, finish_distance }
import ./house { House, Side }
import ./race { Race, Who }
import ./rhythm { Beat }
import ./way_home { patient_beats }

pub data Finishes { player: Beat, rival: Beat }

// The furthest that a child can have got by some beat, and whether they can be there on each side.
// No place behind it is worth keeping. Whenever a child from behind steps level, one who has waited
// here is on that board already, or can cross to it under the same snore.
data Front { distance: Distance, in_a: Bool, in_b: Bool }

pub fn Finishes.lead(self) -> Int { @rival - @player }

pub fn best_finishes(race: Race) -> Finishes {
  Finishes { player: best_finish(race, :player), rival: best_finish(race, :rival) }
}

// The child first sees out the turn that they're in, even if the race has ended in the middle of
// it.
pub fn best_finish(race: Race, who: Who) -> Beat {
  var child = copy race.child(who)

  // Play stops as soon as anybody is home, so they arrived on the last beat that was played.
  if child.place.is_home() { return race.beat - 1 }

  next_turn = race.next_turn(who)
  for beat in race.beat..next_turn {
    _ = child.advance(race.house, beat)
    if child.place.is_home() { return beat }
  }

  earliest_arrival(race.house, child.place, next_turn)
}

// The first beat on which quiet moves from here can step into the attic.
fn earliest_arrival(house: House, from: Place, beat: Beat) -> Beat {
  require not from.is_home()

  var front = Front { distance: from.distance, in_a: from.side == :a, in_b: from.side == :b }
  for now in beat..beat + patient_beats {
    front = front.advanced(house, now)
    if front.distance == finish_distance { return now }
  }

  panic("there's always a quiet way home")
}

fn Front.advanced(self, house: House, beat: Beat) -> Front {
  var next = self
  for side in Side.all {
    if not @has(side) { continue }
    for toward in Side.all {
      outcome = Place { distance: @distance, side }.attempt(:step(toward), house, beat)
      if outcome is :quiet(onto) { next = next.including(onto) }
    }
  }

  next
}

fn Front.has(self, side: Side) -> Bool {
  if side is :a { @in_a } else { @in_b }
}

fn Front.including(self, place: Place) -> Front {
  if place.distance < @distance { return self }

  is_level = place.distance == @distance
  Front {
    distance: place.distance,
    in_a: place.side == :a or (is_level and @in_a),
    in_b: place.side == :b or (is_level and @in_b),
  }
}
