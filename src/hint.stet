// The turn that's suggested to the player.
import ./command { spell }
import ./computer { Level }
import ./finish { best_finish, best_finishes }
import ./history { History }
import ./house { RoomId, room_count }
import ./race { Action, Race, Route }
import ./routes { QuietRoute, exposing_nudges, quiet_routes }
import ./rules { is_covered }

// Without a limit, a nudge that keeps the lead could be hinted again and again, and nobody get
// home.
const max_vain_nudges = 5

// No lead makes up for a race that's lost, so stopping Pip's winning steps comes first.
data Worth { avoids_loss: Bool, lead: Int }

Worth is Ordered

pub fn hint(history: History, level: Level) -> Action {
  claim if result is :creep(route) { is_safe(history.race, route, level) }
  claim if result is :nudge(room) { not history.race.house.rooms[room].is_awake }

  // While it may still nudge, it only leaves Pip's committed steps to win if no nudge stops them.
  claim every room: RoomId {
    race = history.race
    if race.chooser() is :player
        and not race.house.rooms[room].is_awake
        and not history.has_nudged_in_vain(max_vain_nudges)
        and race.after(result).ending() == :won_by(:rival) {
      race.after(:nudge(room)).ending() == :won_by(:rival)
    }
  }

  race = history.race
  best = best_safe_route(race, level)
  var choice = Action.creep(best.route)
  if best.end.is_home() and lead_after(race, choice) > 0 { return choice }
  if history.has_nudged_in_vain(max_vain_nudges) { return choice }

  // The rooms are numbered down the chart, so a tie stays with the route or the higher sleeper.
  var greatest = worth(race, choice)
  for room in 0..room_count {
    // Saying what's been settled so far spares the prover a long search.
    invariant greatest.avoids_loss == (race.after(choice).ending() != :won_by(:rival))
    invariant every earlier in 0..room {
      greatest.avoids_loss
        or race.house.rooms[earlier].is_awake
        or race.after(:nudge(earlier)).ending() == :won_by(:rival)
    }

    if race.house.rooms[room].is_awake { continue }
    nudge_worth = worth(race, :nudge(room))
    if nudge_worth > greatest {
      choice = :nudge(room)
      greatest = nudge_worth
    }
  }

  choice
}

fn worth(race: Race, action: Action) -> Worth {
  Worth {
    avoids_loss: race.after(action).ending() != :won_by(:rival),
    lead: lead_after(race, action),
  }
}

fn best_safe_route(race: Race, level: Level) -> QuietRoute {
  claim is_safe(race, result.route, level)

  routes = quiet_routes(race.house, race.player.place, race.beat)
    .filter(found => not can_be_exposed(race, found.route, level))
  routes.min_by(found => {
    finish = best_finish(race.after(:creep(found.route)), :player)
    steps = found.route.count(move => move is :step(_))
    (finish, -found.end.distance, steps, spell(:creep(found.route), race.house))
  }) else panic("standing still is always safe")
}

// Pip gets no turn if the race is over by halfway.
fn can_be_exposed(race: Race, route: Route, level: Level) -> Bool {
  halfway = race.after(:creep(route))
  level.nudges and halfway.ending() is none and not exposing_nudges(halfway).is_empty()
}

fn lead_after(race: Race, action: Action) -> Int { best_finishes(race.after(action)).lead() }

// Whether the route is quiet, and no nudge that Pip could make halfway through would expose it.
spec fn is_safe(race: Race, route: Route, level: Level) -> Bool {
  halfway = race.after(:creep(route))
  is_covered(race.house, race.player.place, route, race.beat)
    and if level.nudges and halfway.ending() is none {
      every room: RoomId { not halfway.is_exposed_in(halfway.house.nudged(room)) }
    }
}
