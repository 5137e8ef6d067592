import ./course { Move }
import ./fixtures { grandpas_house }
import ./race { Child }

const forward = Move.step(:a)

test "each step is told with its creak and the snoring, and so is being sent back" {
  var race = Race {
    house: grandpas_house(3),
    beat: 8,
    player: Child { place: Place { distance: 36 } },
  }

  expect tell_events(race.play(:creep([forward; 4])), race.house).join("\n") == """
    Beat 8   You: creak 3 under snore 4        Pip: still
    Beat 9   You: CREAK 3 over snore 0!        Pip: still
      "Who goes there?" barks Grandpa. You scurry back to the upper landing.
    """
}

test "a child turns around at the pantry" {
  rival = Child { place: Place { distance: 20 }, plan: [forward, forward] }
  var race = Race { house: grandpas_house(0), rival }
  expect tell_midstride(race) == "Pip is in midstride: the pantry on beat 0, Mum's 0 on beat 1."
  expect tell_events(race.play(:nudge(0)), race.house).join("\n") == """
    Beat 0   You: still                        Pip: safe at the pantry
      Pip grabs a biscuit and turns for home.
    Beat 1   You: still                        Pip: not a sound
    """
  expect tell_standings(race) == "Steps to go: you 21 to the pantry, Pip 20 to the attic."
  expect tell_midstride(race) == "Pip is keeping still."
}
