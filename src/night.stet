// A harder night in a seed's house, with one or two of its sleepers lying awake.
import ./house {
  House, Room, RoomId, Side, Sleeper, boards_per_room, floor_count, room_at, room_count,
}

const max_awake = 2

pub type Refusal = empty_name | stranger(Text) | repeated(Sleeper) | too_many_names | no_way

pub fn Refusal.message(self) -> Text {
  match self {
    :empty_name => "--awake has an empty name"
    :stranger(name) => "--awake names \"{name}\", who isn't in this house"
    :repeated(sleeper) => "--awake names {sleeper.title} twice"
    :too_many_names => "--awake takes two names at most"
    :no_way => "--awake would leave no quiet way to the pantry and back"
  }
}

// The names have commas between them.
pub fn keep_awake(house: House, names: Str) -> House {
  claim if succeeds { result.has_somebody_awake() and result.is_passable() }

  // No board changes, and nor does anybody's rhythm.
  claim if succeeds {
    every room in 0..room_count {
      Room { ..result.rooms[room], is_awake: house.rooms[room].is_awake } == house.rooms[room]
    }
  }

  // Good names are only refused if the night isn't passable.
  claim if find_rooms(house, names) returns rooms {
    succeeds == house.with_awake(rooms).is_passable()
  }

  night = house.with_awake(find_rooms(house, names))
  if not has_way_through(night) { fail Refusal.no_way }
  night
}

fn find_rooms(house: House, names: Str) -> List<RoomId> {
  claim if succeeds { 1 <= result.size <= max_awake }

  var rooms = List<RoomId>()
  for name in names.split(',') {
    if rooms.size == max_awake { fail Refusal.too_many_names }
    if name.is_empty() { fail Refusal.empty_name }
    room = house.room_of(name.lower_ascii()) else fail Refusal.stranger(name)
    if rooms.has(room) { fail Refusal.repeated(house.rooms[room].sleeper) }
    rooms.push(room)
  }

  rooms
}

// A child only gains ground along a room, so each board and the next have to be coverable in the
// same one. Nudges make no difference, since there's still a beat on which all the snores meet.
fn has_way_through(house: House) -> Bool {
  claim result == house.is_passable()

  for floor in 0..floor_count {
    for column in 0..boards_per_room - 1 {
      is_open = Side.all.any(side => {
        room = room_at(floor, side)
        creaks = house.rooms[room].creaks
        max(creaks[column], creaks[column + 1]) <= house.loudest_snoring(room)
      })

      if not is_open { return false }
    }
  }

  true
}
