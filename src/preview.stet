// Shows the player what an action would do, without taking it.
import ./chart { chart }
import ./house { RoomId }
import ./names { child_name }
import ./race { Action, Child, Race, Route, Who, beats_per_turn }
import ./routes { exposing_nudges }
import ./story { beat_line, tell_outcome }

pub fn preview(race: Race, action: Action) -> List<Text> {
  match action {
    :creep(route) => preview_route(race, route)
    :nudge(room) => preview_nudge(race, room)
  }
}

fn preview_route(race: Race, route: Route) -> List<Text> {
  committed = Race { ..race, player: Child { ..race.player, plan: copy route[..] } }
  var lines: List<Text> = ["If you went, and nobody nudged:"]
  lines += rehearsal(committed, :player)

  midstride = race.after(:creep(route))
  if midstride.rival.place.is_home() {
    lines.push("  Pip would be home on beat {midstride.beat - 1}.")
  }

  sleepers = exposing_nudges(midstride).map(room => race.house.rooms[room].sleeper.title)
  if midstride.ending() is none and not sleepers.is_empty() {
    lines.push("  A nudge to {sleepers.join(" or ")} would expose you.")
  }

  lines
}

fn preview_nudge(race: Race, room: RoomId) -> List<Text> {
  nudged = Race { ..race, house: race.house.nudged(room) }
  heading: List<Text> = ["If you nudged {race.house.rooms[room].sleeper.title}:"]
  heading + chart(nudged) + rehearsal(nudged, :rival)
}

// The race ends as soon as either child is home, so no later beat is shown.
fn rehearsal(race: Race, who: Who) -> List<Text> {
  beats_left = Who.all.filter_map(child => beats_to_home(race, child)).min() else beats_per_turn
  outcomes = race.child(who).rehearse(race.house, race.beat)
  var lines = List<Text>()
  for ahead, outcome in outcomes.first_items(beats_left) {
    beat = race.beat + ahead
    told = "{child_name(who)}: {tell_outcome(outcome, race.house, beat)}"
    lines.push("  " + beat_line(beat, told))
  }

  lines
}

// This is none unless the moves that the child has committed to take them home.
fn beats_to_home(race: Race, who: Who) -> Int? {
  outcomes = race.child(who).rehearse(race.house, race.beat)
  ahead = try outcomes.find_where(outcome => outcome is :quiet(onto) and onto.is_home())
  ahead + 1
}
