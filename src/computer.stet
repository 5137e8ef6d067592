// How the computer chooses. It knows what the player knows: the house, the moves that the other
// child has committed to, and the snores up to the end of the forecast.
import ./race {
  Action, Race, Route, Who, beats_between_choices, beats_per_turn, forecast_beats, is_covered,
}
import ./rhythm { Beat }
import ./routes { exposing_nudges, furthest_reach, quiet_routes }

// This is more than any lead in steps.
const winning_lead = 1000

pub fn choose(race: Race) -> Action {
  // The computer never chooses a route that it knows will be heard.
  claim if result is :creep(route) {
    is_covered(race.house, race.child(race.chooser()).place, route, race.beat)
  }

  me = race.chooser()
  until = race.beat + forecast_beats
  routes = quiet_routes(race.house, race.child(me).place, race.beat)
  best = routes.max_by(found => {
    (lead(race.after(:creep(found.route)), me, until), found.end.distance, -lateness(found.route))
  }) else panic("standing still is always quiet")

  var choice = Action.creep(best.route)
  for room in exposing_nudges(race) {
    if lead(race.after(:nudge(room)), me, until) > lead(race.after(choice), me, until) {
      choice = :nudge(room)
    }
  }

  choice
}

// Between routes that are as good, fewer and earlier steps leave less for a nudge to expose.
fn lateness(route: Route) -> Int {
  var total = 0
  for at, move in route {
    if move is :step(_) { total += at + 1 }
  }

  total
}

// How many steps ahead this child can be by the beat `until`, if nobody nudges.
fn lead(race: Race, who: Who, until: Beat) -> Int {
  match race.ending() {
    some(:won_by(winner)) => if winner == who { winning_lead } else { -winning_lead }
    some(:tie) => 0
    none => prospect(race, who, until) - prospect(race, who.other(), until)
  }
}

// How far this child can get, after seeing out any turn that they're in the middle of.
fn prospect(race: Race, who: Who, until: Beat) -> Int {
  next_turn = if who == race.chooser() { race.beat } else { race.beat + beats_between_choices }
  var child = copy race.child(who)
  for beat in race.beat..next_turn {
    if child.place.is_home() { return furthest_reach(race.house, child.place, beat, until) }
    _ = child.advance(race.house, beat)
  }

  furthest_reach(race.house, child.place, next_turn, until)
}
