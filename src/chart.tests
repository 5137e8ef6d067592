import ./builder { build_house }
import ./fixtures { grandpas_house }
import ./race { Child }

fn race_at(player: Place, rival: Place) -> Race {
  var house = grandpas_house(0)
  house.rooms[0].creaks = [1, 2, 3, 4, 5, 6]
  Race { house, beat: 4, player: Child { place: player }, rival: Child { place: rival } }
}

test "the chart shows the boards, the children and each room's snoring" {
  expect chart(race_at(Place { distance: 2 }, Place { distance: 7 })).join("\n") == """
                   creaks ->         beat |  4  5  6  7 |  8  9 10 11 | 12 13 14 15
    [attic]
      a Grandpa    1  Y2   3   4   5   6  |  .  .  4  4 |  4  .  .  4 |  4  4  .  .
      b Nana       0   0   0   0   0   0  |  .  .  2  2 |  2  .  .  2 |  2  2  .  .
    [upper landing] P
      a Uncle      0   0   0   0   0   0  |  .  .  2  2 |  2  .  .  2 |  2  2  .  .
      b Auntie     0   0   0   0   0   0  |  .  .  .  . |  .  .  .  . |  .  .  .  .
    [lower landing]
      a Mum        0   0   0   0   0   0  |  .  .  .  . |  .  .  .  . |  .  .  .  .
      b Dad        0   0   0   0   0   0  |  .  .  .  . |  .  .  .  . |  .  .  .  .
    [pantry]
    """
}

test "the boards are turned around for the player's way back" {
  lines = chart(race_at(Place { distance: 40 }, Place { distance: 2 }))
  expect lines[2].starts_with("  a Grandpa    6   5   4   3 YP2   1  |")
}

test "the sleepers' chart shows each one's own snores" {
  expect sleeper_chart(race_at(Place {}, Place {}))[1]
    == "Grandpa snores 3 beats in every 5     |  .  .  4  4 |  4  .  .  4 |  4  4  .  ."
}

test "somebody who's awake has a dot on every beat" {
  expect sleeper_chart(Race { house: grandpas_house(0).with_awake([0]) })[1]
    == "Grandpa lies awake                    |  .  .  .  . |  .  .  .  . |  .  .  .  ."
}

test "the charts fit in 80 columns" (seed: Int, beat: u32, player: Child, rival: Child) {
  race = Race { house: build_house(seed), beat, player, rival }
  expect (chart(race) + sleeper_chart(race)).all(line => line.size <= 80)
}
