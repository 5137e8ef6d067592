import ./house { Side, room_at }

test "a seed always builds the same house, and the next seed another" (seed: u32) {
  expect build_house(seed) == build_house(seed)
  expect build_house(seed) != build_house(Int(seed) + 1)
}

test "no two sleepers share a name or a cycle" (seed: Int) {
  rooms = build_house(seed).rooms
  expect Set.of(rooms.map(room => room.sleeper)).size == 6
  expect Set.of(rooms.map(room => room.rhythm.cycle)).size == 6
}

test "each floor has a room that its own sleeper covers, and one that needs an overlap" (
  seed: Int,
) {
  house = build_house(seed)
  for floor in 0..floor_count {
    loud_boards = Side.all.map(side => {
      room = house.rooms[room_at(floor, side)]
      room.creaks.count(creak => creak > room.rhythm.volume)
    })

    expect loud_boards.sorted() == [0, 1]
  }
}
