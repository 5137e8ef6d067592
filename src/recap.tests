import ./fixtures { child_at, forward, grandpas_house, silent_house }
import ./race { Race }

fn fall_in(leads: [Int]) -> Text? {
  tell_greatest_fall(leads.map(lead => Finishes { player: 50, rival: 50 + lead }))
}

test "the greatest fall is from one row to the next, and the earliest on a tie" {
  expect fall_in([5, 4, 3, 2, 0, 1]) == "Your lead fell most on turn 4, by 2."
  expect fall_in([0, -3, 4, 1]) == "Your lead fell most on turn 1, by 3."
}

test "a lead that never fell isn't mentioned" {
  expect fall_in([-3]) is none
  expect fall_in([-3, -3, 2, 2]) is none
}

fn turn_incidents(turn: Turn) -> List<Text> {
  var replay = History(turn.before)
  replay_turn(edit replay, turn)
}

test "a turn's incidents are in the order that they were told" {
  child = child_at(2)
  before = Race { house: grandpas_house(4), beat: 4, player: child, rival: child }
  ambush = Turn { before, action: :creep([:wait, :wait, forward, forward]), answer: :nudge(0) }
  expect turn_incidents(ambush) == ["Pip nudged Grandpa.", "You were heard."]

  blunder = Turn { before, action: :creep([forward; 4]), answer: :nudge(1) }
  expect turn_incidents(blunder) == ["You were heard.", "Pip nudged Nana."]
}

test "the player's own nudge isn't an incident, but Pip's being heard is" {
  rival = child_at(2, [forward; 2])
  before = Race { house: grandpas_house(4), beat: 16, rival }
  expect turn_incidents(Turn { before, action: :nudge(0), answer: none }) == ["Pip was heard."]
}

test "long finishes are still set apart from the incidents" {
  var history = History(Race { house: silent_house(0), beat: 100 })
  _ = history.play(:nudge(0))
  _ = history.play(:nudge(1))
  expect recap(history, :bold)[2]
    == "1     nudge grandpa  aaaa           you 145, Pip 147  Pip nudged Nana."
}
