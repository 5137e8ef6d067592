// One round of the race: the player's action, and then Pip's answer halfway through it.
import ./computer { Level }
import ./history { History }
import ./house { room_count }
import ./race { Action, Race, beats_between_choices, beats_per_turn }
import ./story

// Returns the lines that tell of it.
pub fn play_round(edit history: History, action: Action, level: Level) -> List<Text> {
  require history.race.ending() is none
  proved require awaits_player(history.race)

  spec before = old history.race
  claim has_same_awake(history.race, before)

  // Pip never loses ground unless the player nudges.
  claim if action is :creep(_) {
    history.race.rival.place.distance >= before.rival.place.distance
  }

  // Once the player's action has ended the race, nothing more is played.
  spec halfway = before.after(action)
  claim if halfway.ending() is not none { history.race == halfway }

  first_half = play_and_tell(edit history, action)
  if history.race.ending() is not none { return first_half }

  answer = computer.choose(history.race, level.bold_if_out_of_patience(history))
  first_half + play_and_tell(edit history, answer)
}

fn play_and_tell(edit history: History, action: Action) -> List<Text> {
  var lines = List<Text>()
  if action is :nudge(room) {
    lines.push(story.tell_nudge(history.race.chooser(), history.race.house, room))
  }

  events = history.play(action)
  lines + story.tell_events(events, history.race.house)
}

// Between rounds it's the player's choice, and the rest of Pip's turn is covered by the snores.
pub spec fn awaits_player(race: Race) -> Bool {
  race.beat % beats_per_turn == 0
    and race.player.plan.is_empty()
    and race.rival.plan.size <= beats_between_choices
    and race.is_safe(:rival)
}

pub spec fn has_same_awake(one: Race, other: Race) -> Bool {
  every room in 0..room_count {
    one.house.rooms[room].is_awake == other.house.rooms[room].is_awake
  }
}
