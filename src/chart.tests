import ./builder { build_house }
import ./fixtures { grandpas_house }
import ./race { Child }

fn race_at(player: Place, rival: Place) -> Race {
  var house = grandpas_house(0)
  house.rooms[0].creaks = [1, 2, 3, 4, 5, 6]
  Race { house, beat: 4, player: Child { place: player }, rival: Child { place: rival } }
}

test "the chart shows the boards, the children and each room's snoring" {
  expect chart(race_at(Place { distance: 2 }, Place { distance: 7 })).join("\n") == """
                   creaks ->         beat |  4  5  6  7 |  8  9 10 11 | 12 13 14 15
    [attic]
      a Grandpa    1  Y2   3   4   5   6  |  .  .  4  4 |  4  .  .  4 |  4  4  .  .
      b Nana       0   0   0   0   0   0  |  .  .  2  2 |  2  .  .  2 |  2  2  .  .
    [upper landing] P
      a Uncle      0   0   0   0   0   0  |  .  .  2  2 |  2  .  .  2 |  2  2  .  .
      b Auntie     0   0   0   0   0   0  |  .  .  .  . |  .  .  .  . |  .  .  .  .
    [lower landing]
      a Mum        0   0   0   0   0   0  |  .  .  .  . |  .  .  .  . |  .  .  .  .
      b Dad        0   0   0   0   0   0  |  .  .  .  . |  .  .  .  . |  .  .  .  .
    [pantry]
    """
}

test "the boards are turned around for the player's way back" {
  lines = chart(race_at(Place { distance: 40 }, Place { distance: 2 }))
  expect lines[2].starts_with("  a Grandpa    6   5   4   3 YP2   1  |")
}

test "the sleepers' chart shows each one's own snores" {
  expect sleeper_chart(race_at(Place {}, Place {}))[1]
    == "Grandpa snores 3 beats in every 5     |  .  .  4  4 |  4  .  .  4 |  4  4  .  ."
}

test "somebody who's awake has a dot on every beat" {
  expect sleeper_chart(Race { house: grandpas_house(0).with_awake([0]) })[1]
    == "Grandpa lies awake                    |  .  .  .  . |  .  .  .  . |  .  .  .  ."
}

test "house 7 has its usual boards and rhythms with Uncle and Mum awake" {
  race = Race { house: build_house(7).with_awake([1, 5]) }
  expect (sleeper_chart(race) + chart(race)).join("\n") == """
                                     beat |  0  1  2  3 |  4  5  6  7 |  8  9 10 11
    Dad snores 2 beats in every 4         |  .  3  3  . |  .  3  3  . |  .  3  3  .
    Uncle lies awake                      |  .  .  .  . |  .  .  .  . |  .  .  .  .
    Rover snores 4 beats in every 7       |  .  .  4  4 |  4  4  .  . |  .  4  4  4
    Nana snores 2 beats in every 6        |  4  4  .  . |  .  .  4  4 |  .  .  .  .
    Auntie snores 5 beats in every 9      |  4  4  4  . |  .  .  .  4 |  4  4  4  4
    Mum lies awake                        |  .  .  .  . |  .  .  .  . |  .  .  .  .
                   creaks ->         beat |  0  1  2  3 |  4  5  6  7 |  8  9 10 11
    [attic] YP
      a Dad        2   2   2   3   3   2  |  .  3  5  2 |  2  5  3  . |  .  5  5  2
      b Uncle      2   0   1   0   0   4  |  2  3  1  . |  .  1  3  2 |  .  1  1  .
    [upper landing]
      a Rover      4   4   4   4   2   3  |  4  5  7  4 |  4  5  3  4 |  2  7  7  6
      b Nana       2   5   3   2   2   3  |  4  4  2  2 |  2  2  4  4 |  .  2  2  2
    [lower landing]
      a Auntie     0   2   3   3   0   5  |  4  4  6  2 |  2  2  .  4 |  4  6  6  6
      b Mum        4   2   3   4   2   4  |  4  4  2  . |  .  .  2  4 |  2  2  2  2
    [pantry]
    """
}

test "the charts fit in 80 columns" (seed: Int, beat: u32, player: Child, rival: Child) {
  race = Race { house: build_house(seed), beat, player, rival }
  expect (chart(race) + sleeper_chart(race)).all(line => line.size <= 80)
}
