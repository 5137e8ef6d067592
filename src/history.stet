// The turns that have been played and not forgotten, and whether they've been getting anywhere. A
// child's turn gains ground if they end it further along than they began it.
import ./race { Action, Race }

// One of the player's turns. Pip has no answer if the race was over by halfway.
pub data Turn { before: Race, action: Action, answer: Action? }

// Whether the player has nudged this many times since their last turn that gained ground, or since
// the start. The race is as it stands after those turns.
pub fn has_nudged_in_vain(turns: [Turn], race: Race, times: Int) -> Bool {
  var nudges = 0, ended_at = race.player.place.distance
  for turn in reverse turns {
    began_at = turn.before.player.place.distance
    if ended_at > began_at { return false }
    if turn.action is :nudge(_) { nudges += 1 }
    if nudges == times { return true }
    ended_at = began_at
  }

  false
}

// Whether Pip has had this many turns, and none of the last so many gained ground. Pip has answered
// each of those turns, and is about to answer the next in this race.
pub fn has_pip_stalled(turns: [Turn], race: Race, count: Int) -> Bool {
  if turns.size < count { return false }

  var ended_at = race.rival.place.distance
  for turn in reverse turns.last_items(count) {
    began_at = turn.before.after(turn.action).rival.place.distance
    if ended_at > began_at { return false }
    ended_at = began_at
  }

  true
}
