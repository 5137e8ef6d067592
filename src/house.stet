// The house: its rooms, their boards and sleepers, and what can be heard where.
import ./rhythm { Beat, Loudness, Rhythm }

pub const floor_count = 3
pub const room_count = 2 * floor_count
pub const boards_per_room = 6

// Floors are counted down from the attic. Each has two rooms, side by side.
pub type Floor = Int where 0 <= it < floor_count
pub type Side = a | b
pub type RoomId = Int where 0 <= it < room_count

// A room's boards are counted from the end that's nearer to the attic.
pub type Column = Int where 0 <= it < boards_per_room
pub data Board { room: RoomId, column: Column }

pub table Sleeper | title: Str {
  grandpa         | "Grandpa"
  nana            | "Nana"
  uncle           | "Uncle"
  auntie          | "Auntie"
  mum             | "Mum"
  dad             | "Dad"
  cook            | "Cook"
  rover           | "Rover"
}

pub data Room {
  creaks: [Loudness; boards_per_room],
  sleeper: Sleeper,
  rhythm: Rhythm,
  is_awake: Bool = false,
}

pub data House { rooms: [Room; room_count] }

pub fn room_at(floor: Floor, side: Side) -> RoomId { 2 * floor + Int(side) }

// The name is in lower case.
pub fn House.room_of(self, name: Str) -> RoomId? {
  @rooms.find_where(room => room.sleeper.name == name)
}

// Whether two rooms share a wall, or one is directly above the other.
fn adjoins(one: RoomId, other: RoomId) -> Bool {
  (one / 2 - other / 2).abs() + (one % 2 - other % 2).abs() == 1
}

pub fn Room.snore(self, beat: Beat) -> Loudness {
  claim result == if @is_awake { 0 } else { @rhythm.snore(beat) }

  if @is_awake { return 0 }
  @rhythm.snore(beat)
}

// What the sleeper adds on a beat when they snore. That's the rhythm's volume, except that somebody
// who's awake keeps their rhythm and adds nothing.
fn Room.loudest_snore(self) -> Loudness {
  if @is_awake { 0 } else { @rhythm.volume }
}

// The combined snoring in a room on this beat.
pub fn House.snoring(self, room: RoomId, beat: Beat) -> Int {
  claim result == combined_snoring(self, room, beat)

  @combine(room, source => source.snore(beat))
}

// The combined snoring in a room on a beat when everyone who's asleep snores.
pub fn House.loudest_snoring(self, room: RoomId) -> Int {
  claim result == combined_loudest(self, room)

  @combine(room, source => source.loudest_snore())
}

// A room has all of its own sleeper's snore, and half of each one's in an adjoining room.
fn House.combine(self, room: RoomId, snore: fn(Room) -> Loudness) -> Int {
  var total: Int = snore(@rooms[room])
  for other in 0..room_count {
    if adjoins(room, other) { total += snore(@rooms[other]) / 2 }
  }

  total
}

// The same two sums for claims, with each neighbor named.
pub spec fn combined_snoring(house: House, room: RoomId, beat: Beat) -> Int {
  own = house.rooms[room].snore(beat)
  beside = house.rooms[if room % 2 == 0 { room + 1 } else { room - 1 }].snore(beat)
  above = if room >= 2 { house.rooms[room - 2].snore(beat) } else { 0 }
  below = if room + 2 < room_count { house.rooms[room + 2].snore(beat) } else { 0 }
  own + beside / 2 + above / 2 + below / 2
}

pub spec fn combined_loudest(house: House, room: RoomId) -> Int {
  beside = house.rooms[if room % 2 == 0 { room + 1 } else { room - 1 }].loudest_snore()
  above = if room >= 2 { house.rooms[room - 2].loudest_snore() } else { 0 }
  below = if room + 2 < room_count { house.rooms[room + 2].loudest_snore() } else { 0 }
  house.rooms[room].loudest_snore() + beside / 2 + above / 2 + below / 2
}

// A steady room's own sleeper can cover any of its boards.
pub spec fn Room.is_steady(self) -> Bool {
  not @is_awake and every creak in @creaks { creak <= @rhythm.volume }
}

pub spec fn House.has_steady_rooms(self) -> Bool {
  every floor in 0..floor_count {
    @rooms[2 * floor].is_steady() or @rooms[2 * floor + 1].is_steady()
  }
}

pub spec fn House.has_somebody_awake(self) -> Bool {
  any room in 0..room_count { @rooms[room].is_awake }
}

// The cycles are 4 to 9, one of each, and every snore fills at least a third of its cycle.
pub spec fn House.has_usual_rhythms(self) -> Bool {
  every one in 0..room_count {
    4 <= @rooms[one].rhythm.cycle <= 3 * @rooms[one].rhythm.length
      and every other in 0..one { @rooms[one].rhythm.cycle != @rooms[other].rhythm.cycle }
  }
}

// Whether the room's loudest snoring covers both this board and the next.
pub spec fn House.covers_pair(self, room: RoomId, column: Int) -> Bool {
  0 <= column < boards_per_room - 1
    and @rooms[room].creaks[column] <= combined_loudest(self, room)
    and @rooms[room].creaks[column + 1] <= combined_loudest(self, room)
}

pub spec fn House.is_passable(self) -> Bool {
  every floor in 0..floor_count {
    every column in 0..boards_per_room - 1 {
      @covers_pair(2 * floor, column) or @covers_pair(2 * floor + 1, column)
    }
  }
}

// What a way home depends on.
pub spec fn House.is_playable(self) -> Bool {
  if @has_somebody_awake() { @has_usual_rhythms() and @is_passable() } else { @has_steady_rooms() }
}

pub fn House.creak(self, board: Board) -> Loudness { @rooms[board.room].creaks[board.column] }

// Whether a step onto this board on this beat is heard.
pub fn House.hears(self, board: Board, beat: Beat) -> Bool {
  claim result
    == (@rooms[board.room].creaks[board.column] > combined_snoring(self, board.room, beat))

  @creak(board) > @snoring(board.room, beat)
}

// The house after a nudge to the sleeper in this room.
pub fn House.nudged(self, room: RoomId) -> House {
  claim result.rooms[room] == Room { ..@rooms[room], rhythm: @rooms[room].rhythm.delayed() }
  claim every other in 0..room_count { other == room or result.rooms[other] == @rooms[other] }
  claim result.has_steady_rooms() == @has_steady_rooms()
  claim result.is_playable() == @is_playable()

  var rooms = @rooms
  rooms[room].rhythm = rooms[room].rhythm.delayed()
  House { rooms }
}

// The same house, on a night when the sleepers in these rooms lie awake.
pub fn House.with_awake(self, awake: [RoomId]) -> House {
  // No board changes, and nor does anybody's rhythm.
  claim every room in 0..room_count {
    result.rooms[room] == Room { ..@rooms[room], is_awake: awake.has(room) }
  }

  var rooms = @rooms
  for room in 0..room_count { rooms[room].is_awake = awake.has(room) }
  House { rooms }
}

// Whatever rhythm somebody who's awake would have had, every room sounds as if it made no noise.
pub proof fn the_awake_add_nothing(house: House, hushed: House, room: RoomId, beat: Beat) {
  require every at in 0..room_count {
    if house.rooms[at].is_awake {
      hushed.rooms[at].rhythm.volume == 0
    } else {
      hushed.rooms[at] == house.rooms[at]
    }
  }

  claim house.snoring(room, beat) == hushed.snoring(room, beat)
}
