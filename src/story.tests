import ./fixtures { child_at, forward, grandpas_house }

test "each step is told with its creak and the snoring, and so is being sent back" {
  var race = Race { house: grandpas_house(3), beat: 8, player: child_at(36) }
  expect tell_events(race.play(:creep([forward; 4])), race.house).join("\n") == """
    Beat 8   You: creak 3 under snore 4        Pip: still
    Beat 9   You: CREAK 3 over snore 0!        Pip: still
      "Who goes there?" barks Grandpa. You scurry back to the upper landing.
    """
}

test "a child turns around at the pantry" {
  rival = child_at(20, [forward, forward])
  var race = Race { house: grandpas_house(0), rival }
  expect tell_midstride(race) == "Pip is in midstride: the pantry on beat 0, Mum's 0 on beat 1."
  expect tell_events(race.play(:nudge(0)), race.house).join("\n") == """
    Beat 0   You: still                        Pip: safe at the pantry
      Pip grabs a biscuit and turns for home.
    Beat 1   You: still                        Pip: not a sound
    """
  expect tell_standings(race) == "Steps to go: you 21 to the pantry, Pip 20 to the attic."
  expect tell_midstride(race) == "Pip is keeping still."
}
