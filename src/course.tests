import ./fixtures { grandpas_house, silent_house }

test "the way back crosses the same boards in reverse" {
  expect Place { distance: each(1, 41) }.board() == Board { room: 0, column: 0 }
  expect Place { distance: each(10, 32) }.board() == Board { room: 2, column: 2 }
  expect Place { distance: each(20, 22), side: :b }.board() == Board { room: 5, column: 5 }
  expect Place { distance: each(0, 7, 14, 21, 28, 35, 42) }.board() is none
}

test "a landing opens onto both rooms, and crossing between them gains no ground" {
  expect Place { distance: 7, side: each(Side.all) }.toward(:b) == Place { distance: 8, side: :b }
  expect Place { distance: 8, side: :b }.toward(:b) == Place { distance: 9, side: :b }
  expect Place { distance: 8, side: :b }.toward(:a) == Place { distance: 8, side: :a }
}

test "a step is judged by the board and the room that it lands in" {
  house = grandpas_house(3)
  from = Place { distance: 2 }
  expect from.attempt(:step(:a), house, 1) == :quiet(Place { distance: 3 })
  expect from.attempt(:step(:a), house, 4) == :heard(Place { distance: 3 })
  expect from.attempt(:step(:b), house, 1) == :heard(Place { distance: 2, side: :b })
}

test "waiting and stepping onto a landing are silent" {
  from = Place { distance: 6 }
  expect from.attempt(:wait, silent_house(9), 0) == :stayed
  expect from.attempt(:step(:a), silent_house(9), 0) == :quiet(Place { distance: 7 })
}

test "a child who is heard goes back to the landing behind them, on either leg" {
  (distance, landing) = each((0, 0), (5, 0), (7, 7), (19, 14), (21, 21), (25, 21), (40, 35))
  from = Place { distance }
  expect from.after(from.attempt(:step(:a), silent_house(1), 0)).distance == landing
}

test "a child who is home stays there" (move: Move) {
  expect Place { distance: 42 }.attempt(move, silent_house(9), 0) == :stayed
}
