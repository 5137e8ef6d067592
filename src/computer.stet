// How the computer chooses. It knows what the player knows: the house, the moves that the other
// child has committed to, and the snores up to the end of the forecast.
import ./course { finish_distance }
import ./history { History }
import ./race { Action, Race, Route, Who, beats_per_turn, forecast_beats }
import ./rhythm { Beat }
import ./routes { exposing_nudges, furthest_reach, quiet_routes }
import ./rules { is_covered }

// A win counts as being this many steps ahead, which is more than a child can ever be.
const steps_for_a_win = 1000

// On some nights a wary child would wait for good, since all of its cover could be nudged away.
const turns_of_patience = 6

pub table Level | max_steps: Int     | nudges: Bool | is_wary: Bool {
  drowsy        | beats_per_turn - 1 | false        | false
  bold          | beats_per_turn     | true         | false
  sly           | beats_per_turn     | true         | true
}

// No number of steps makes up for a sure win that's passed up or given away, so those come first.
data Worth { wins: Bool, avoids_loss: Bool, steps_ahead: Int }

Worth is Ordered

// The level that Pip is about to choose at. Sly Pip loses patience for as long as it's stalled.
pub fn Level.bold_if_out_of_patience(self, history: History) -> Level {
  if self is :sly and history.has_pip_stalled(turns_of_patience) { :bold } else { self }
}

pub fn choose(race: Race, level: Level) -> Action {
  // The computer never chooses a route that it knows will be heard.
  claim if result is :creep(route) {
    is_covered(race.house, race.child(race.chooser()).place, route, race.beat)
  }

  // It keeps to its level, and only nudges to have the other child heard.
  claim match result {
    :creep(route) => route.count(move => move is :step(_)) <= level.max_steps
    :nudge(room) => level.nudges and race.is_exposed_in(race.house.nudged(room))
  }

  // It never nudges somebody who's awake.
  claim if result is :nudge(room) { not race.house.rooms[room].is_awake }

  from = race.child(race.chooser()).place
  routes = quiet_routes(race.house, from, race.beat)
    .filter(found => found.route.count(move => move is :step(_)) <= level.max_steps)
  best = routes.max_by(found => {
    (worth(race, :creep(found.route), level), found.end.distance, -lateness(found.route))
  }) else panic("standing still is always quiet")

  var choice = Action.creep(best.route)
  if level.nudges {
    for room in exposing_nudges(race) {
      if worth(race, :nudge(room), level) > worth(race, choice, level) { choice = :nudge(room) }
    }
  }

  choice
}

fn worth(race: Race, action: Action, level: Level) -> Worth {
  wins = is_sure_win(race, action)
  Worth {
    wins,
    avoids_loss: wins or not is_sure_loss(race, action),
    steps_ahead: promised_steps_ahead(race, action, level),
  }
}

// Whether this action lets the other child win, at once or by a sure win on their next turn.
fn is_sure_loss(race: Race, action: Action) -> Bool {
  other = race.chooser().other()
  next = race.after(action)
  if next.ending() is some(ending) { return ending == :won_by(other) }

  quiet_routes(next.house, next.child(other).place, next.beat)
    .any(found => found.end.is_home() and is_sure_win(next, :creep(found.route)))
}

// Whether this action has the chooser home first within the turn, whatever the other child does.
fn is_sure_win(race: Race, action: Action) -> Bool {
  me = race.chooser()
  next = race.after(action)
  if next.ending() is some(ending) { return ending == :won_by(me) }

  until = race.beat + beats_per_turn
  best_reach(next, me, until) >= finish_distance
    and steps_ahead(next, me, until) > 0
    and exposing_nudges(next).is_empty()
}

// How many steps ahead this action can put the chooser by the end of the forecast. A wary child
// assumes that the other will answer with the most damaging nudge.
fn promised_steps_ahead(race: Race, action: Action, level: Level) -> Int {
  me = race.chooser()
  until = race.beat + forecast_beats
  next = race.after(action)
  var worst = steps_ahead(next, me, until)
  if level.is_wary and next.ending() is none {
    for room in exposing_nudges(next) {
      worst = min(worst, steps_ahead(next.after(:nudge(room)), me, until))
    }
  }

  worst
}

// Between routes that are as good, fewer and earlier steps leave less for a nudge to expose.
fn lateness(route: Route) -> Int {
  var total = 0
  for at, move in route {
    if move is :step(_) { total += at + 1 }
  }

  total
}

// How many steps ahead this child can be by the beat `until`, if nobody nudges.
fn steps_ahead(race: Race, who: Who, until: Beat) -> Int {
  match race.ending() {
    some(:won_by(winner)) => if winner == who { steps_for_a_win } else { -steps_for_a_win }
    some(:tie) => 0
    none => best_reach(race, who, until) - best_reach(race, who.other(), until)
  }
}

// How far this child can get by the beat `until`, after seeing out the turn that they're in.
fn best_reach(race: Race, who: Who, until: Beat) -> Int {
  (place, beat) = race.see_out_turn(who)
  furthest_reach(race.house, place, beat, until)
}
