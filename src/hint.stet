// The turn that's suggested to the player.
import ./command { spell }
import ./computer { Level }
import ./finish { best_finish, best_finishes }
import ./house { room_count }
import ./race { Action, Race, Route }
import ./routes { QuietRoute, exposing_nudges, quiet_routes }

pub fn hint(race: Race, level: Level) -> Action {
  best = best_safe_route(race, level)
  var choice = Action.creep(best.route), lead = lead_after(race, choice)
  if best.end.is_home() and lead > 0 { return choice }

  // The rooms are numbered down the chart, so a tie stays with the route or the higher sleeper.
  for room in 0..room_count {
    nudged_lead = lead_after(race, :nudge(room))
    if nudged_lead > lead {
      choice = :nudge(room)
      lead = nudged_lead
    }
  }

  choice
}

fn best_safe_route(race: Race, level: Level) -> QuietRoute {
  routes = quiet_routes(race.house, race.player.place, race.beat)
    .filter(found => not can_be_exposed(race, found.route, level))
  routes.min_by(found => {
    finish = best_finish(race.after(:creep(found.route)), :player)
    steps = found.route.count(move => move is :step(_))
    (finish, -found.end.distance, steps, spell(:creep(found.route), race.house))
  }) else panic("standing still is always safe")
}

// Pip gets no turn if the race is over by halfway.
fn can_be_exposed(race: Race, route: Route, level: Level) -> Bool {
  halfway = race.after(:creep(route))
  level.nudges and halfway.ending() is none and not exposing_nudges(halfway).is_empty()
}

fn lead_after(race: Race, action: Action) -> Int { best_finishes(race.after(action)).lead() }
