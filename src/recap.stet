// Goes over the turns that have been played. It's all worked out when it's asked for, so that a
// turn costs no more than keeping it.
import ./command { spell }
import ./computer { Level }
import ./finish { Finishes, best_finishes }
import ./hint { hint }
import ./history { History, Turn }
import ./race { Action, Who }
import ./story { tell_finishes }

pub fn recap(history: History, level: Level) -> List<Text> {
  var replay = History(history.start())
  var finishes: List<Finishes> = [best_finishes(replay.race)]
  var lines: List<Text> = [
    row("Turn", "Played", "Hint", "Best finish"),
    row("0", "", "", tell_finishes(finishes[0])),
  ]

  for at, turn in history.turns {
    played = spell(turn.action, replay.race.house)
    hinted = spell(hint(replay, level), replay.race.house)
    incidents = replay_turn(edit replay, turn)
    finishes.push(best_finishes(replay.race))
    outcome = "{tell_finishes(finishes[at + 1])}  {incidents.join(" ")}".trim_end()
    lines.push(row("{at + 1}", played, hinted, outcome))
  }

  if tell_greatest_fall(finishes) is some(line) { lines.push(line) }
  lines
}

fn row(number: Str, played: Str, hinted: Str, outcome: Str) -> Text {
  "{number.pad_end(5)} {played.pad_end(14)} {hinted.pad_end(14)} {outcome}"
}

// Plays the turn again, and returns the incidents that were told of it.
fn replay_turn(edit replay: History, turn: Turn) -> List<Text> {
  first_half = replay_action(edit replay, turn.action)
  answer = turn.answer else return first_half
  first_half + replay_action(edit replay, answer)
}

fn replay_action(edit replay: History, action: Action) -> List<Text> {
  var incidents = List<Text>()
  if action is :nudge(room) and replay.race.chooser() is :rival {
    incidents.push("Pip nudged {replay.race.house.rooms[room].sleeper.title}.")
  }

  for event in replay.play(action) {
    if event.outcome is :heard(_) { incidents.push(tell_heard(event.who)) }
  }

  incidents
}

table tell_heard(who: Who) -> Str {
  :player => "You were heard."
  :rival  => "Pip was heard."
}

// The finishes are the rows', from row 0.
fn tell_greatest_fall(finishes: [Finishes]) -> Text? {
  falls = List.filled_by(finishes.size - 1, at => finishes[at].lead() - finishes[at + 1].lead())
  at = try falls.find_max_by(fall => fall)
  if falls[at] <= 0 { return none }
  "Your lead fell most on turn {at + 1}, by {falls[at]}."
}
