// Searches the future snores for ways through the house.
import ./course { Move, Place, finish_distance }
import ./house { House, RoomId, room_count }
import ./race { Race, Route, beats_per_turn }
import ./rhythm { Beat }
import ./rules { destination, is_covered }

const all_moves = [Move.wait, Move.step(:a), Move.step(:b)]
const all_routes = list_all_routes()

// A route that the forecast covers, and where it leads.
pub data QuietRoute { route: Route, end: Place }

// Counts in base three, with a digit for each beat's move.
fn list_all_routes() -> List<Route> {
  List.filled_by(all_moves.size.pow(beats_per_turn), number => {
    var route = [Move.wait; beats_per_turn]
    for at in 0..beats_per_turn {
      route[at] = all_moves[number / all_moves.size.pow(at) % all_moves.size]
    }

    route
  })
}

// Every turn that can start here on this beat without being heard. Standing still is one of them.
pub fn quiet_routes(house: House, from: Place, beat: Beat) -> List<QuietRoute> {
  claim every found in result { is_covered(house, from, found.route, beat) }

  var found = List<QuietRoute>()
  for route in all_routes {
    if quiet_end(house, from, route, beat) is some(end) { found.push(QuietRoute { route, end }) }
  }

  found
}

// The rooms whose sleeper the chooser could nudge, to have the other child heard in midstride.
// There are none if that child is going to be heard anyway.
pub fn exposing_nudges(race: Race) -> List<RoomId> {
  claim every room: RoomId {
    result.has(room) == race.is_exposed_in(race.house.nudged(room))
  }

  // A nudge to somebody who's awake would expose nobody.
  claim every room in result { not race.house.rooms[room].is_awake }

  other = race.child(race.chooser().other())
  if quiet_end(race.house, other.place, other.plan, race.beat) is none { return [] }

  var rooms = List<RoomId>()
  for room in 0..room_count {
    proof nudging_the_awake_is_idle(race.house, room, other.place, other.plan, race.beat)
    if quiet_end(race.house.nudged(room), other.place, other.plan, race.beat) is none {
      rooms.push(room)
    }
  }

  rooms
}

proof fn nudging_the_awake_is_idle(
  house: House,
  room: RoomId,
  from: Place,
  moves: [Move],
  beat: Int,
) {
  decreases moves.size

  claim if house.rooms[room].is_awake and house.nudged(room) returns nudged {
    is_covered(nudged, from, moves, beat) == is_covered(house, from, moves, beat)
  }

  if moves.first() is some(move) {
    nudging_the_awake_is_idle(house, room, destination(from, move), moves[1..], beat + 1)
  }
}

// Where the moves lead, or none if one of them would be heard.
fn quiet_end(house: House, from: Place, moves: [Move], beat: Beat) -> Place? {
  claim (result is not none) == is_covered(house, from, moves, beat)

  move = moves.first() else return from
  outcome = from.attempt(move, house, beat)
  if outcome is :heard(_) { return none }
  quiet_end(house, from.after(outcome), moves[1..], beat + 1)
}

// The greatest distance that quiet moves can reach before the beat `until`. Each beat to spare
// after getting home counts as one more step, so that sooner is better.
pub fn furthest_reach(house: House, from: Place, beat: Beat, until: Beat) -> Int {
  var places: List<Place> = [from], furthest = from.distance
  for now in beat..until {
    if furthest == finish_distance { return finish_distance + until - now }

    // A child can always wait, so a place that's been reached stays in the list.
    for place in copy places {
      for move in all_moves {
        :quiet(onto) = place.attempt(move, house, now) else continue
        places.push_unique(onto)
        furthest = max(furthest, onto.distance)
      }
    }
  }

  furthest
}
