// The race: two children on one clock, whose turns overlap.
import ./course { Move, Outcome, Place }
import ./house { House, RoomId }
import ./rhythm { Beat }
import ./rules { end_of, is_covered, outcome_of }

pub const beats_per_turn = 4

// One child chooses when the other is halfway through a turn, and so can be caught in midstride.
pub const beats_between_choices = beats_per_turn / 2

// Both children know the snoring this far ahead.
pub const forecast_beats = 3 * beats_per_turn

pub type Who = player | rival
pub type Route = [Move; beats_per_turn]
pub type Action = creep(Route) | nudge(RoomId)
pub type Ending = won_by(Who) | tie

// The plan is the moves that the child has committed to and not yet made, one for each beat.
pub data Child { place: Place = Place {}, plan: List<Move> = [] }
pub data Event { who: Who, beat: Beat, outcome: Outcome }

// The beat is the next one to be played.
pub data Race { house: House, beat: Beat = 0, player: Child = Child {}, rival: Child = Child {} }

pub fn Who.other(self) -> Who {
  if self is :player { :rival } else { :player }
}

pub fn Race.child(self, who: Who) -> read Child {
  if who is :player { @player } else { @rival }
}

pub fn Race.chooser(self) -> Who {
  if @beat % beats_per_turn == 0 { :player } else { :rival }
}

// The beat on which this child's next turn begins, which is now if they're about to choose.
fn Race.next_turn(self, who: Who) -> Beat {
  first_turn = if who is :player { 0 } else { beats_between_choices }
  @beat + (first_turn - @beat).floor_mod(beats_per_turn)
}

// Where this child is left by the rest of the turn that they're in, if nobody nudges, and the next
// beat after that. Getting home cuts the turn short, but the other child's doing so doesn't.
pub fn Race.see_out_turn(self, who: Who) -> (Place, Beat) {
  next_turn = @next_turn(who)
  var child = copy @child(who)
  for beat in @beat..next_turn {
    if child.place.is_home() { return (child.place, beat) }
    _ = child.advance(@house, beat)
  }

  (child.place, next_turn)
}

pub fn Race.ending(self) -> Ending? {
  // Whoever is home alone wins, and the race goes on only while nobody is.
  claim every who: Who {
    (result == :won_by(who))
      == (@child(who).place.is_home() and not @child(who.other()).place.is_home())
  }

  claim (result is none) == every who: Who { not @child(who).place.is_home() }

  match (@player.place.is_home(), @rival.place.is_home()) {
    (true, true) => :tie
    (true, false) => :won_by(:player)
    (false, true) => :won_by(:rival)
    (false, false) => none
  }
}

// Takes the chooser's action, and plays on until the other child's choice or the end of the race.
pub fn Race.play(edit self, action: Action) -> List<Event> {
  // Only a nudge changes the snoring, so until then any forecast holds.
  claim @house == match action {
    :creep(_) => old @house
    :nudge(room) => (old @house).nudged(room)
  }

  // A route that the forecast covers isn't heard, either now or during the other child's turn,
  // unless that turn is a nudge that uncovers it.
  spec before = old self
  claim every who: Who {
    moves = before.moves_after(action, who)
    if is_covered(@house, before.child(who).place, moves, before.beat) {
      not was_heard(result, who) and @is_safe(who)
    }
  }

  // Two beats are played, unless somebody is home after the first.
  claim @beat - before.beat
    == if any who: Who { before.place_after(action, @house, who, 1).is_home() } { 1 } else { 2 }

  // Each child's moves are judged on their own beats, by the snoring as it is after any nudge.
  claim result.size == 2 * (@beat - before.beat)
  claim every who: Who {
    from = before.child(who).place
    moves = before.moves_after(action, who)
    every ahead in 0..@beat - before.beat {
      event = result[2 * ahead + Int(who)]
      event.who == who
        and event.beat == before.beat + ahead
        and event.outcome == outcome_of(@house, from, moves, before.beat, ahead)
    }
  }

  // Each child ends up where those moves lead, and keeps the rest of them unless one was heard.
  claim every who: Who {
    played = @beat - before.beat
    moves = before.moves_after(action, who)
    @child(who).place == before.place_after(action, @house, who, played)
      and @child(who).plan
        == if was_heard(result, who) { [] } else { moves[min(played, moves.size)..] }
  }

  // Nobody loses ground without being heard, loses a landing, or gains more than a step a beat.
  claim every who: Who {
    from = before.child(who).place
    lowest = if was_heard(result, who) { from.last_landing() } else { from }
    lowest.distance <= @child(who).place.distance <= from.distance + @beat - before.beat
  }

  edit child = if @chooser() is :player { @player } else { @rival }
  match action {
    :creep(route) => child.plan = copy route[..]
    :nudge(room) => @house = @house.nudged(room)
  }

  first_events = @play_beat()
  if @ending() is none { first_events + @play_beat() } else { first_events }
}

// The race as it would stand after this action.
pub fn Race.after(self, action: Action) -> Race {
  var next = self
  _ = next.play(action)
  next
}

// What would happen on the way there. This is for claims, which have no race to edit.
pub fn Race.events_of(self, action: Action) -> List<Event> {
  var next = copy self
  next.play(action)
}

fn Race.play_beat(edit self) -> List<Event> {
  beat = @beat
  @beat += 1
  [
    Event { who: :player, beat, outcome: @player.advance(@house, beat) },
    Event { who: :rival, beat, outcome: @rival.advance(@house, beat) },
  ]
}

// Makes the plan's next move. A child who is heard loses the rest of the plan.
pub fn Child.advance(edit self, house: House, beat: Beat) -> Outcome {
  if @plan.is_empty() { return :stayed }

  outcome = @place.attempt(@plan.remove(0), house, beat)
  @place = @place.after(outcome)
  if outcome is :heard(_) { @plan.clear() }
  outcome
}

// What would come of each move in the plan, up to the first that's heard.
pub fn Child.rehearse(self, house: House, beat: Beat) -> List<Outcome> {
  // A rehearsal follows the same rules as the race, and leaves out no step.
  claim every ahead, outcome in result { outcome == outcome_of(house, @place, @plan, beat, ahead) }
  claim every ahead in result.size..@plan.size {
    outcome_of(house, @place, @plan, beat, ahead) is :stayed
  }

  var child = copy self, outcomes = List<Outcome>()
  while not child.plan.is_empty() {
    invariant every ahead, outcome in outcomes {
      outcome == outcome_of(house, @place, @plan, beat, ahead)
    }

    invariant every ahead in outcomes.size..@plan.size {
      outcome_of(house, @place, @plan, beat, ahead)
        == outcome_of(house, child.place, child.plan, beat + outcomes.size, ahead - outcomes.size)
    }

    // Naming the next outcome first spares the prover a long search.
    spec next = outcome_of(house, child.place, child.plan, beat + outcomes.size, 0)
    prove next == outcome_of(house, @place, @plan, beat, outcomes.size)

    outcomes.push(child.advance(house, beat + outcomes.size))
    prove outcomes[outcomes.size - 1] == next
  }

  outcomes
}

// The moves that a child has still to make, once the chooser has taken this action.
pub spec fn Race.moves_after(self, action: Action, who: Who) -> [Move] {
  if action is :creep(route) and who == @chooser() { route[..] } else { @child(who).plan[..] }
}

// Where the first few of those moves leave that child, in this house.
pub spec fn Race.place_after(self, action: Action, house: House, who: Who, beats: Int) -> Place {
  moves = @moves_after(action, who)
  end_of(house, @child(who).place, moves[..beats.clamp(0, moves.size)], @beat)
}

pub spec fn Race.is_safe(self, who: Who) -> Bool {
  is_covered(@house, @child(who).place, @child(who).plan, @beat)
}

// Whether the child in midstride is safe as things stand, but wouldn't be in this nudged house.
pub spec fn Race.is_exposed_in(self, nudged: House) -> Bool {
  other = @chooser().other()
  @is_safe(other) and not is_covered(nudged, @child(other).place, @child(other).plan, @beat)
}

pub spec fn was_heard(events: [Event], who: Who) -> Bool {
  any event in events { event.who == who and event.outcome is :heard(_) }
}
