import ./fixtures { child_at, forward, grandpas_house, midstride, silent_house }

const dash = Action.creep([forward; beats_per_turn])
const stand_still = Action.creep([Move.wait; beats_per_turn])

test "the children choose by turns, each while the other has two moves left" {
  var race = Race { house: silent_house(0) }
  expect race.chooser() == :player
  _ = race.play(dash)
  expect race.chooser() == :rival
  expect race.player == child_at(2, [forward, forward])
  _ = race.play(dash)
  expect race.chooser() == :player
  expect race.player == child_at(4)
  expect race.rival == child_at(2, [forward, forward])
}

test "a child who is heard loses the rest of the turn" {
  var race = Race { house: grandpas_house(4), player: child_at(3) }
  events = race.play(dash)
  expect events[0] == Event { who: :player, beat: 0, outcome: :heard(Place { distance: 4 }) }
  _ = race.play(stand_still)
  expect race.player == Child {}
}

test "a nudge exposes a child in midstride, whose step was covered" {
  var race = Race { house: grandpas_house(4), beat: 4, player: child_at(3) }
  _ = race.play(:creep([:wait, :wait, forward, forward]))

  var undisturbed = copy race
  _ = undisturbed.play(stand_still)
  expect undisturbed.player.place.distance == 5

  events = race.play(:nudge(0))
  expect events[0] == Event { who: :player, beat: 6, outcome: :heard(Place { distance: 4 }) }
  expect race.player == Child {} and race.rival == Child {}
}

test "the race ends on the beat when somebody is home" {
  (player_at, rival_at, ending) =
    each((41, 40, Ending.won_by(:player)), (40, 41, Ending.won_by(:rival)), (41, 41, Ending.tie))

  var race = midstride(silent_house(0), beat: 0, player_at, rival_at)
  expect race.ending() is none
  _ = race.play(dash)
  expect race.ending() == ending and race.beat == 1
}
