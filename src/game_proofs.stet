// What holds of whole games, whatever has been typed. None of this is built.
part of game

import ./chorus { choruses_lead_home, longest_way_beats }
import ./race { Action, Who, was_heard }
import ./rhythm { Beat }
import ./rules { can_get_home }
import ./steady_rooms { patient_beats, patient_child_gets_home, steady_rooms_lead_home }

// Whether this is all of the game as it stood just before that turn of the later one.
spec fn Game.is_just_before(self, turn: Int, later: Game) -> Bool {
  1 <= turn <= later.history.turns.size
    and @history.race == later.history.turns[turn - 1].before
    and @history.turns == later.history.turns[..turn - 1]
    and @level == later.level
    and @has_quit == later.has_quit
}

// With nobody awake, both children have a quiet way to the pantry and back, whatever has been
// typed.
pub proof fn a_usual_night_has_a_way_home(game: Game, who: Who) {
  spec race = game.history.race

  require not race.house.has_somebody_awake(), Beat.of(race.beat + patient_beats) is not none

  claim patient_child_gets_home(race.house, race.child(who).place, race.beat)

  steady_rooms_lead_home(race.house, race.child(who).place, race.beat)
}

// The same goes for a night with somebody awake, though the waits may be longer.
pub proof fn a_harder_night_has_a_way_home(game: Game, who: Who) {
  spec race = game.history.race
  spec until = race.beat + longest_way_beats

  require race.house.has_somebody_awake(), Beat.of(until) is not none

  claim can_get_home(race.house, race.child(who).place, race.beat, until)

  choruses_lead_home(race.house, race.child(who).place, race.beat, until)
}

// A player who takes the hint isn't heard in either half of the turn, whatever Pip's level lets it
// do.
pub proof fn the_hint_is_never_heard(game: Game, answer: Action) {
  require not game.has_ending(), game.level.nudges or answer is :creep(_)

  claim if hint(game.history, game.level) returns action
      and game.history.race.events_of(action) returns events {
    not was_heard(events, :player)
  }

  claim if hint(game.history, game.level) returns action
      and game.history.race.after(action) returns halfway
      and halfway.ending() is none
      and halfway.events_of(answer) returns events {
    not was_heard(events, :player)
  }
}

// However many turns are played after it, going back to a turn gives the game as it stood then.
pub proof fn later_turns_are_forgotten(early: Game, turn: Int, game: Game, next: Game, back: Game) {
  require early.is_just_before(turn, game), game.is_just_before(next.history.turns.size, next)

  claim early.is_just_before(turn, next)
  claim if back.is_just_before(turn, next) { back == early }
}
