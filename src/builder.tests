import ./house { Side, room_at }

test "a seed always builds the same house, and the next seed another" (seed: u32) {
  expect build_house(seed) == build_house(seed)
  expect build_house(seed) != build_house(Int(seed) + 1)
}

test "no two sleepers share a name or a cycle" (seed: Int) {
  rooms = build_house(seed).rooms
  expect Set.of(rooms.map(room => room.sleeper)).size == 6
  expect Set.of(rooms.map(room => room.rhythm.cycle)).size == 6
}

test "each floor has a room that its own sleeper covers, and one that needs an overlap" (
  seed: Int,
) {
  house = build_house(seed)
  for floor in 0..floor_count {
    loud_boards = Side.all.map(side => {
      room = house.rooms[room_at(floor, side)]
      room.creaks.count(creak => creak > room.rhythm.volume)
    })

    expect loud_boards.sorted() == [0, 1]
  }
}

// Players share seeds, so a change that rebuilds their houses should be made on purpose.
test "house 7 is as it was" {
  rooms = build_house(7).rooms
  expect rooms.map(room => "{room.sleeper.title} {room.rhythm.cycle} {room.creaks}") == [
    "Dad 4 [2, 2, 2, 3, 3, 2]",
    "Uncle 5 [2, 0, 1, 0, 0, 4]",
    "Rover 7 [4, 4, 4, 4, 2, 3]",
    "Nana 6 [2, 5, 3, 2, 2, 3]",
    "Auntie 9 [0, 2, 3, 3, 0, 5]",
    "Mum 8 [4, 2, 3, 4, 2, 4]",
  ]
}

test "a thousand houses, and those at both ends of the seeds, are as they were" {
  var checksum = 0
  for seed in List.filled_by(1000, at => at - 500) + [Int.min_value(), Int.max_value()] {
    for room in build_house(seed).rooms {
      rhythm = room.rhythm
      var numbers: List<Int> = [
        Int(room.sleeper),
        rhythm.cycle,
        rhythm.length,
        rhythm.volume,
        rhythm.start,
      ]
      for creak in room.creaks { numbers.push(creak) }
      for number in numbers { checksum = (31 * checksum + number) % 1_000_000_007 }
    }
  }

  expect checksum == 828995389
}
