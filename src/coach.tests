// A model of hints and recaps, from what the referee knows. It calls none of the game's code.
import ./printed_house { PrintedHouse }
import ./referee { Referee, key_pairs }
import ./walker { Walker }

// The rows are without their spacing. There's a lead for each. The player is `reached` steps along,
// and has nudged `nudges` times since they last gained ground.
pub data Coach {
  pip_nudges: Bool,
  rows: List<Text> = [],
  leads: List<Int> = [],
  reached: Int = 0,
  nudges: Int = 0,
}

data Option { typed: Text, you: Int, pip: Int }

pub fn Coach.new(referee: Referee, pip_nudges: Bool) -> Coach {
  var coach = Coach { pip_nudges }
  coach.add_row("0", referee, [])
  coach
}

// The referee has followed the turn, and the gist is what was told of it.
pub fn Coach.note_turn(edit self, played: Str, hinted: Str, referee: Referee, gist: [Text]) {
  @add_row("{@rows.size} {played} {hinted}", referee, gist.filter_map(line => incident(line)))
  if played.starts_with("nudge") { @nudges += 1 }
  if distance(referee.you) > @reached { @nudges = 0 }
  @reached = distance(referee.you)
}

fn incident(line: Str) -> Text? {
  if line.contains("You scurry") { return "You were heard." }
  if line.contains("Pip scurries") { return "Pip was heard." }
  nudged = try line.strip_prefix("Pip nudges ")
  "Pip nudged {nudged.cut(',').0}."
}

fn Coach.add_row(edit self, start: Str, referee: Referee, incidents: [Text]) {
  turn_end = referee.beat.round_up(4)
  pips_turn_end = (referee.beat + 2).round_up(4) - 2
  you = best_finish(referee.house, referee.you, referee.beat, turn_end)
  pip = best_finish(referee.house, referee.pip, referee.beat, pips_turn_end)
  @rows.push("{start} you {you}, Pip {pip} {incidents.join(" ")}".trim_end())
  @leads.push(pip - you)
}

pub fn Coach.recap(self) -> List<Text> {
  var ending = List<Text>(), greatest = 0
  for turn in 1..@leads.size {
    fall = @leads[turn - 1] - @leads[turn]
    if fall > greatest {
      greatest = fall
      ending = ["Your lead fell most on turn {turn}, by {fall}."]
    }
  }

  ["Turn Played Hint Best finish"] + @rows + ending
}

// The action, and the line that gives it.
pub fn Coach.hint(self, referee: Referee) -> (Text, Text) {
  route = @best_route(referee)
  asleep = referee.house.rooms.filter(room => not room.is_awake())
  nudges = asleep.map(room => option(referee, "nudge {room.name.lower_ascii()}"))
  rescues = nudges.filter(nudge => route.is_lost(referee) and not nudge.is_lost(referee))
  strongest = strongest_of(if rescues.is_empty() { nudges } else { rescues })
  is_better = not rescues.is_empty() or strongest.pip - strongest.you > route.pip - route.you
  is_win = route.you < referee.beat + 4 and route.you < route.pip
  best = if @nudges >= 5 or is_win or not is_better { route } else { strongest }
  (best.typed, "Hint: {best.typed} (best finish: you {best.you}, Pip {best.pip})")
}

// The nudges are in the chart's order.
fn strongest_of(nudges: [Option]) -> Option {
  greatest_lead = nudges.map(nudge => nudge.pip - nudge.you).max() else panic("no sleepers")
  nudges.first_where(nudge => nudge.pip - nudge.you == greatest_lead) else panic("no nudge")
}

// Whether the two moves that Pip has left would win the race.
fn Option.is_lost(self, referee: Referee) -> Bool { @pip < referee.beat + 2 and @pip < @you }

fn Coach.best_route(self, referee: Referee) -> Option {
  var ranked = List<(Int, Int, Int, Text)>()
  for first in key_pairs {
    for second in key_pairs {
      keys = "{first}{second}"
      var you = Walker { ..referee.you, keys: keys.bytes }
      if you.will_be_heard(referee.house, referee.beat) { continue }
      if @pip_nudges and referee.warning(keys).any(line => line.contains("expose")) { continue }

      finish = best_finish(referee.house, you, referee.beat, referee.beat + 4)
      for ahead in 0..4 { _ = you.walk(referee.house, referee.beat + ahead) }
      ranked.push((finish, -distance(you), 4 - keys.count("."), keys))
    }
  }

  option(referee, ranked.sorted()[0].3)
}

fn option(referee: Referee, typed: Str) -> Option {
  var trial = copy referee
  _ = trial.commit(:you, typed)
  Option {
    typed,
    you: best_finish(trial.house, trial.you, trial.beat, trial.beat + 4),
    pip: best_finish(trial.house, trial.pip, trial.beat, trial.beat + 2),
  }
}

fn distance(walker: Walker) -> Int { 7 * walker.landings + walker.boards }

// It goes along the course, and keeps the first beat on which the child could leave each room's
// board. A child who is there sooner can always wait.
fn best_finish(house: PrintedHouse, start: Walker, beat: Int, turn_end: Int) -> Int {
  if start.is_home() { return beat - 1 }

  var walker = copy start
  for now in beat..turn_end {
    _ = walker.walk(house, now)
    if walker.is_home() { return now }
  }

  too_late = turn_end + 400
  var ready = if walker.key == 'a' { [turn_end, too_late] } else { [too_late, turn_end] }
  for at in distance(walker)..42 {
    // A landing opens onto both rooms.
    if at % 7 == 0 { ready = [min(ready[0], ready[1]); 2] }

    for side in 0..2 {
      ready[side] = after_step(house, at, side, ready[1 - side], ready[side])
    }

    for side in 0..2 {
      ready[side] = after_step(house, at + 1, side, ready[side], too_late)
    }
  }

  min(ready[0], ready[1]) - 1
}

// The beat after the first quiet step onto this place, or `latest` if that's no sooner.
fn after_step(house: PrintedHouse, at: Int, side: Int, from: Int, latest: Int) -> Int {
  board = Walker { landings: at / 7, boards: at % 7, key: u8('a' + side) }.board()
  for beat in from..latest {
    (room, column) = board else return beat + 1
    if house.rooms[room].creaks[column] <= house.snoring(room, beat) { return beat + 1 }
  }

  latest
}
