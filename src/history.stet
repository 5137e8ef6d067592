// The race so far: the turns that have been played and not forgotten, and where they have led.
import ./course { Place }
import ./race { Action, Event, Race, Who }

// One of the player's turns. Pip has no answer while it has yet to choose, or if the race was over
// by halfway.
pub data Turn { before: Race, action: Action, answer: Action? = none }

// Only this module can change either field, so the race is always as it stands after the turns.
pub type History { pub readonly race: Race, pub readonly turns: List<Turn> = [] }

pub fn History.new(take start: Race) -> History { History { race: start } }

// The race before any of the turns.
pub fn History.start(self) -> read Race {
  if @turns.is_empty() { @race } else { @turns[0].before }
}

// Plays the chooser's action, as a new turn of the player's or as Pip's answer to the last.
pub fn History.play(edit self, action: Action) -> List<Event> {
  match @race.chooser() {
    :player => @turns.push(Turn { before: @race, action })
    :rival => @turns[@turns.size - 1].answer = action
  }

  @race.play(action)
}

// Goes back to just before this turn, and forgets it and the later ones. Turns are numbered from 1.
pub fn History.go_back(edit self, turn: Int) {
  require 1 <= turn <= @turns.size

  @race = @turns[turn - 1].before
  @turns.truncate(turn - 1)
}

// Whether the player has nudged this many times since they last gained ground.
pub fn History.has_nudged_in_vain(self, times: Int) -> Bool {
  @has_spent_in_vain(:player, times, turn => turn.action is :nudge(_))
}

// Whether Pip has had this many turns since it last gained ground.
pub fn History.has_pip_stalled(self, turns: Int) -> Bool {
  @has_spent_in_vain(:rival, turns, _ => true)
}

// Whether a child who is about to choose has had this many turns that count, since the start or
// their last turn that gained ground. A turn gains ground if they end it further along than they
// began it.
fn History.has_spent_in_vain(self, who: Who, limit: Int, counts: fn(Turn) -> Bool) -> Bool {
  var spent = 0, ended_at = @race.child(who).place
  for turn in reverse @turns {
    began_at = turn.starting_place(who) else continue
    if ended_at.distance > began_at.distance { return false }
    if counts(turn) { spent += 1 }
    if spent == limit { return true }
    ended_at = began_at
  }

  false
}

// Where the child stood when they chose. Pip chooses halfway through, if it has chosen at all.
fn Turn.starting_place(self, who: Who) -> Place? {
  match who {
    :player => @before.player.place
    :rival => if @answer is none { none } else { @before.after(@action).rival.place }
  }
}
