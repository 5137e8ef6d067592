// How soon each child could be home, if nobody nudged again.
import ./chorus { longest_way_beats }
import ./course { Distance, Move, Place, finish_distance }
import ./house { House, Side }
import ./race { Race, Who }
import ./rhythm { Beat }
import ./rules { can_get_home, destination, is_heard }

pub data Finishes { player: Beat, rival: Beat }

// The furthest that a child can have got by some beat, and whether they can be there on each side.
// No place behind it is worth keeping. Whenever a child from behind steps level, one who has waited
// here is on that board already, or can cross to it under the same snore.
data Front { distance: Distance, in_a: Bool, in_b: Bool }

// How many beats sooner than Pip the player could be home.
pub fn Finishes.lead(self) -> Int { @rival - @player }

pub fn best_finishes(race: Race) -> Finishes {
  Finishes { player: best_finish(race, :player), rival: best_finish(race, :rival) }
}

// The child first sees out the turn that they're in, even if the race has ended in the middle of
// it.
pub fn best_finish(race: Race, who: Who) -> Beat {
  (place, beat) = race.see_out_turn(who)

  // Play stops as soon as a child is home, so they arrived on the beat before.
  if place.is_home() { beat - 1 } else { earliest_arrival(race.house, place, beat) }
}

// The first beat on which quiet moves from here can step into the attic.
fn earliest_arrival(house: House, from: Place, beat: Beat) -> Beat {
  require not from.is_home()

  claim can_get_home(house, from, beat, result + 1) and not can_get_home(house, from, beat, result)

  var front = Front { distance: from.distance, in_a: from.side == :a, in_b: from.side == :b }
  for now in beat..beat + longest_way_beats {
    invariant front.distance < finish_distance and (front.in_a or front.in_b)
    invariant every until: Int {
      if until >= now {
        can_get_home(house, from, beat, until) == front.can_get_home(house, now, until)
      }
    }

    spec before = front
    front = front.advanced(house, now)
    prove every until: Int {
      if until > now {
        before.can_get_home(house, now, until) == front.can_get_home(house, now + 1, until)
      }
    } by {
      the_front_loses_no_time(house, before, front, now, until)
    }

    if front.distance == finish_distance { return now }
  }

  panic("there's always a quiet way home")
}

fn Front.advanced(self, house: House, beat: Beat) -> Front {
  claim result.follows(self, house, beat)

  var next = self
  for side in Side.all {
    if not @has(side) { continue }
    for toward in Side.all {
      outcome = Place { distance: @distance, side }.attempt(:step(toward), house, beat)
      if outcome is :quiet(onto) { next = next.including(onto) }
    }
  }

  next
}

fn Front.has(self, side: Side) -> Bool {
  if side is :a { @in_a } else { @in_b }
}

fn Front.including(self, place: Place) -> Front {
  if place.distance < @distance { return self }

  is_level = place.distance == @distance
  Front {
    distance: place.distance,
    in_a: place.side == :a or (is_level and @in_a),
    in_b: place.side == :b or (is_level and @in_b),
  }
}

// The rest is the proof that keeping only the front loses no time.

spec fn Front.place(self, side: Side) -> Place { Place { distance: @distance, side } }

spec fn Front.holds(self, place: Place) -> Bool { place.distance == @distance and @has(place.side) }

spec fn Front.can_get_home(self, house: House, beat: Int, until: Int) -> Bool {
  (@in_a and can_get_home(house, @place(:a), beat, until))
    or (@in_b and can_get_home(house, @place(:b), beat, until))
}

// Whether one quiet move on this beat leads from somewhere in the front to this place.
spec fn Front.leads_to(self, place: Place, house: House, beat: Beat) -> Bool {
  any side in [Side.a, Side.b] {
    @has(side) and any move in [Move.wait, Move.step(:a), Move.step(:b)] {
      not is_heard(house, @place(side), move, beat) and destination(@place(side), move) == place
    }
  }
}

// Whether this is the furthest of the places that one more beat leads to.
spec fn Front.follows(self, before: Front, house: House, beat: Beat) -> Bool {
  (if before.in_a or before.in_b { @in_a or @in_b }) and every place: Place {
    if before.leads_to(place, house, beat) {
      place.distance < @distance or @holds(place)
    } else {
      not @holds(place)
    }
  }
}

proof fn the_front_loses_no_time(
  house: House,
  before: Front,
  after: Front,
  beat: Beat,
  until: Int,
) {
  require after.follows(before, house, beat), before.distance < finish_distance

  claim if until > beat {
    before.can_get_home(house, beat, until) == after.can_get_home(house, beat + 1, until)
  }

  if until > beat {
    no_way_is_lost(house, before, after, :a, beat, until)
    no_way_is_lost(house, before, after, :b, beat, until)

    // Nor does either side of the new front have a way that the old one lacked.
    no_way_is_made_up(house, before, after, :a, beat, until)
    no_way_is_made_up(house, before, after, :b, beat, until)
  }
}

proof fn no_way_is_lost(
  house: House,
  before: Front,
  after: Front,
  side: Side,
  beat: Beat,
  until: Int,
) {
  require after.follows(before, house, beat), before.distance < finish_distance

  claim if before.has(side) and can_get_home(house, before.place(side), beat, until) {
    after.can_get_home(house, beat + 1, until)
  }

  ahead = after.place(if after.in_a { :a } else { :b })
  prove every move: Move {
    onto = destination(before.place(side), move)
    if before.has(side)
        and not is_heard(house, before.place(side), move, beat)
        and can_get_home(house, onto, beat + 1, until) {
      after.can_get_home(house, beat + 1, until)
    }
  } by {
    onto = destination(before.place(side), move)
    prove if before.has(side) and not is_heard(house, before.place(side), move, beat) {
      before.leads_to(onto, house, beat)
    }

    further_is_never_slower(house, onto, ahead, beat + 1, until)
  }
}

proof fn no_way_is_made_up(
  house: House,
  before: Front,
  after: Front,
  side: Side,
  beat: Beat,
  until: Int,
) {
  require after.follows(before, house, beat), beat < until

  claim if after.has(side) and can_get_home(house, after.place(side), beat + 1, until) {
    before.can_get_home(house, beat, until)
  }
}

proof fn further_is_never_slower(house: House, behind: Place, ahead: Place, beat: Int, until: Int) {
  decreases until - beat

  claim if (behind.distance < ahead.distance
        or (behind.distance == ahead.distance and ahead.is_landing()))
      and can_get_home(house, behind, beat, until) {
    can_get_home(house, ahead, beat, until)
  }

  if beat < until {
    further_is_never_slower(house, behind, ahead, beat + 1, until)
    further_is_never_slower(house, destination(behind, :step(:a)), ahead, beat + 1, until)
    further_is_never_slower(house, destination(behind, :step(:b)), ahead, beat + 1, until)
  }
}
