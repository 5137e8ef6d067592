import ./fixtures { grandpas_house, silent_house }

const first_board = Board { room: 0, column: 0 }

fn snoring_by_room(house: House, beat: Beat) -> List<Int> {
  List.filled_by(room_count, room => house.snoring(room, beat))
}

test "half of a snore, rounded down, reaches the rooms beside, above and below" {
  var house = silent_house(0)
  house.rooms[3].rhythm = Rhythm { cycle: 4, length: 1, volume: 5, start: 1 }
  expect snoring_by_room(house, 1) == [0, 2, 2, 5, 0, 2]
  expect snoring_by_room(house, 2) == [0, 0, 0, 0, 0, 0]
}

test "overlapping snores cover a creak that neither covers alone" {
  var house = grandpas_house(6)
  house.rooms[1].rhythm = Rhythm { cycle: 7, length: 2, volume: 4, start: 3 }
  expect house.hears(first_board, each(2, 4))
  expect not house.hears(first_board, 3)
}

test "a creak has to be louder than the snoring to be heard" {
  expect not grandpas_house(each(3, 4)).hears(first_board, 1)
  expect grandpas_house(5).hears(first_board, 1)
  expect not silent_house(0).hears(first_board, 1)
}

test "a nudge uncovers the first beat of a snore, and covers the beat after its last" {
  house = grandpas_house(4)
  start = each(1, 5_000_000_000_001)
  expect not house.hears(first_board, start) and house.hears(first_board, start + 3)
  nudged = house.nudged(0)
  expect nudged.hears(first_board, start) and not nudged.hears(first_board, start + 3)
}

test "somebody who's awake adds no snoring, but the others' still reaches their room" {
  var house = grandpas_house(2)
  house.rooms[1].rhythm = Rhythm { cycle: 7, length: 2, volume: 5, start: 3 }
  expect snoring_by_room(house, 3) == [6, 7, 2, 2, 0, 0]

  night = house.with_awake([0])
  expect snoring_by_room(night, 3) == [2, 5, 0, 2, 0, 0]
  expect night.hears(first_board, 2) and not night.hears(first_board, 3)
}
