import ./course { Move, Place }
import ./fixtures { grandpas_house }

const forward = Move.step(:a)

test "a quiet route is shown with the nudges that would expose it" {
  race = Race { house: grandpas_house(3), beat: 4 }
  expect preview(race, :creep([:wait, :wait, forward, forward])).join("\n") == """
    If you went, and nobody nudged:
      Beat 4   You: still
      Beat 5   You: still
      Beat 6   You: creak 3 under snore 4
      Beat 7   You: creak 3 under snore 4
      A nudge to Grandpa would expose you.
    """
}

test "a route is shown as far as the step that's heard" {
  race = Race { house: grandpas_house(3), beat: 8 }
  expect preview(race, :creep([forward; 4])).join("\n") == """
    If you went, and nobody nudged:
      Beat 8   You: creak 3 under snore 4
      Beat 9   You: CREAK 3 over snore 0!
    """
}

test "a nudge is shown with its forecast, and what it does to the rival" {
  rival = Child { place: Place { distance: 2 }, plan: [forward, forward] }
  lines = preview(Race { house: grandpas_house(3), beat: 16, rival }, :nudge(0))
  expect lines[0] == "If you nudged Grandpa:"
  expect lines[3].ends_with("|  .  4  4  4 |  .  .  4  4 |  4  .  .  4")
  expect lines.last() == "  Beat 16  Pip: CREAK 3 over snore 0!"
}
