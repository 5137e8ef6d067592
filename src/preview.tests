import ./course { Move, Place }
import ./fixtures { grandpas_house }

const forward = Move.step(:a)

test "a quiet route is shown with the nudges that would expose it" {
  race = Race { house: grandpas_house(3), beat: 4 }
  expect preview(race, :creep([:wait, :wait, forward, forward])).join("\n") == """
    If you went, and nobody nudged:
      Beat 4   You: still
      Beat 5   You: still
      Beat 6   You: creak 3 under snore 4
      Beat 7   You: creak 3 under snore 4
      A nudge to Grandpa would expose you.
    """
}

test "a route is shown as far as the step that's heard" {
  race = Race { house: grandpas_house(3), beat: 8 }
  expect preview(race, :creep([forward; 4])).join("\n") == """
    If you went, and nobody nudged:
      Beat 8   You: creak 3 under snore 4
      Beat 9   You: CREAK 3 over snore 0!
    """
}

test "a nudge is shown with its forecast, and what it does to the rival" {
  rival = Child { place: Place { distance: 2 }, plan: [forward, forward] }
  lines = preview(Race { house: grandpas_house(3), beat: 16, rival }, :nudge(0))
  expect lines[0] == "If you nudged Grandpa:"
  expect lines[3].ends_with("|  .  4  4  4 |  .  .  4  4 |  4  .  .  4")
  expect lines.last() == "  Beat 16  Pip: CREAK 3 over snore 0!"
}

fn nearly_home(player_at: Int, rival_at: Int) -> Race {
  Race {
    house: grandpas_house(0),
    player: Child { place: Place { distance: player_at } },
    rival: Child { place: Place { distance: rival_at }, plan: [forward, forward] },
  }
}

test "a route isn't shown to reach the attic if the rival would be home first" {
  expect preview(nearly_home(player_at: 39, rival_at: 40), :creep([forward; 4])).join("\n") == """
    If you went, and nobody nudged:
      Beat 0   You: not a sound
      Beat 1   You: not a sound
      Pip would be home on beat 1.
    """
}

test "a route that ties is told apart from one that wins" {
  expect preview(nearly_home(player_at: 41, rival_at: 40), :creep([forward; 4]))[1..]
    == ["  Beat 0   You: safe at the attic"]
  expect preview(nearly_home(player_at: 41, rival_at: 41), :creep([forward; 4]))[1..]
    == ["  Beat 0   You: safe at the attic", "  Pip would be home on beat 0."]
}

test "a nudge that comes too late is shown only until the rival is home" {
  expect preview(nearly_home(player_at: 0, rival_at: 41), :nudge(0)).last()
    == "  Beat 0   Pip: safe at the attic"
}
