import ./fixtures { child_at, forward, grandpas_house, midstride }

test "a quiet route is shown with the nudges that would expose it" {
  race = Race { house: grandpas_house(3), beat: 4 }
  expect preview(race, :creep([:wait, :wait, forward, forward])).join("\n") == """
    If you went, and nobody nudged:
      Beat 4   You: still
      Beat 5   You: still
      Beat 6   You: creak 3 under snore 4
      Beat 7   You: creak 3 under snore 4
      A nudge to Grandpa would expose you.
    """
}

test "a route is shown as far as the step that's heard" {
  race = Race { house: grandpas_house(3), beat: 8 }
  expect preview(race, :creep([forward; 4])).join("\n") == """
    If you went, and nobody nudged:
      Beat 8   You: creak 3 under snore 4
      Beat 9   You: CREAK 3 over snore 0!
    """
}

test "a nudge is shown with its forecast, and what it does to the rival" {
  rival = child_at(2, [forward, forward])
  lines = preview(Race { house: grandpas_house(3), beat: 16, rival }, :nudge(0))
  expect lines[0] == "If you nudged Grandpa:"
  expect lines[3].ends_with("|  .  4  4  4 |  .  .  4  4 |  4  .  .  4")
  expect lines.last() == "  Beat 16  Pip: CREAK 3 over snore 0!"
}

test "a route isn't shown to reach the attic if the rival would be home first" {
  race = midstride(grandpas_house(0), beat: 0, player_at: 39, rival_at: 40)
  expect preview(race, :creep([forward; 4])).join("\n") == """
    If you went, and nobody nudged:
      Beat 0   You: not a sound
      Beat 1   You: not a sound
      Pip would be home on beat 1.
    """
}

test "a route that ties is told apart from one that wins" {
  win = midstride(grandpas_house(0), beat: 0, player_at: 41, rival_at: 40)
  expect preview(win, :creep([forward; 4]))[1..] == ["  Beat 0   You: safe at the attic"]

  tie = midstride(grandpas_house(0), beat: 0, player_at: 41, rival_at: 41)
  expect preview(tie, :creep([forward; 4]))[1..]
    == ["  Beat 0   You: safe at the attic", "  Pip would be home on beat 0."]
}

test "a nudge that comes too late is shown only until the rival is home" {
  race = midstride(grandpas_house(0), beat: 0, player_at: 0, rival_at: 41)
  expect preview(race, :nudge(0)).last() == "  Beat 0   Pip: safe at the attic"
}
