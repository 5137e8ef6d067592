// Goes over the turns that have been played. It's all worked out when it's asked for, so that a
// turn costs no more than keeping it.
import ./command { spell }
import ./computer { Level }
import ./finish { Finishes, best_finishes }
import ./hint { hint }
import ./history { Turn }
import ./race { Action, Race, Who }
import ./story { tell_finishes }

// The race is as it stands after those turns.
pub fn recap(turns: [Turn], race: Race, level: Level) -> List<Text> {
  finishes = turns.map(turn => best_finishes(turn.before)) + [best_finishes(race)]
  var lines: List<Text> = [
    row("Turn", "Played", "Hint", "Best finish"),
    row("0", "", "", tell_finishes(finishes[0])),
  ]

  for at, turn in turns {
    played = spell(turn.action, race.house)
    hinted = spell(hint(turns[..at], turn.before, level), race.house)
    outcome = "{tell_finishes(finishes[at + 1])}  {turn_incidents(turn).join(" ")}".trim_end()
    lines.push(row("{at + 1}", played, hinted, outcome))
  }

  if tell_greatest_fall(finishes) is some(line) { lines.push(line) }
  lines
}

fn row(number: Str, played: Str, hinted: Str, outcome: Str) -> Text {
  "{number.pad_end(5)} {played.pad_end(14)} {hinted.pad_end(14)} {outcome}"
}

// Plays the turn again, to find what was told of it.
fn turn_incidents(turn: Turn) -> List<Text> {
  first_half = incidents_of(turn.before, turn.action)
  answer = turn.answer else return first_half
  first_half + incidents_of(turn.before.after(turn.action), answer)
}

fn incidents_of(race: Race, action: Action) -> List<Text> {
  var incidents = List<Text>()
  if action is :nudge(room) and race.chooser() is :rival {
    incidents.push("Pip nudged {race.house.rooms[room].sleeper.title}.")
  }

  for event in race.events_of(action) {
    if event.outcome is :heard(_) { incidents.push(tell_heard(event.who)) }
  }

  incidents
}

table tell_heard(who: Who) -> Str {
  :player => "You were heard."
  :rival  => "Pip was heard."
}

// The finishes are the rows', from row 0.
fn tell_greatest_fall(finishes: [Finishes]) -> Text? {
  falls = List.filled_by(finishes.size - 1, at => finishes[at].lead() - finishes[at + 1].lead())
  at = try falls.find_max_by(fall => fall)
  if falls[at] <= 0 { return none }
  "Your lead fell most on turn {at + 1}, by {falls[at]}."
}
