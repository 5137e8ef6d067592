// Houses and races that are simple enough to work out by hand.
import ./course { Distance, Move, Place }
import ./house { House, Room, Sleeper, boards_per_room, room_count }
import ./race { Child, Race }
import ./rhythm { Beat, Loudness, Rhythm }

pub const forward = Move.step(:a)

// Every board has the same creak, and nobody snores.
pub fn silent_house(creak: Loudness) -> House {
  rhythm = Rhythm { cycle: 2, length: 1, volume: 0, start: 0 }
  var rooms = [Room { creaks: [creak; boards_per_room], sleeper: :grandpa, rhythm }; room_count]
  for room in 0..room_count { rooms[room].sleeper = Sleeper.all[room] }
  House { rooms }
}

// Only Grandpa snores, in room a of the top floor: 4 loud, on beats 1 to 3, 6 to 8, and so on.
pub fn grandpas_house(creak: Loudness) -> House {
  var house = silent_house(creak)
  house.rooms[0].rhythm = Rhythm { cycle: 5, length: 3, volume: 4, start: 1 }
  house
}

// The child is on side a, where Grandpa's room is.
pub fn child_at(distance: Distance, plan: [Move] = []) -> Child {
  Child { place: Place { distance }, plan }
}

// One child is about to choose, and the other is committed to two more steps forward. The player
// chooses on beats 0, 4 and so on, and Pip on beats 2, 6 and so on.
pub fn midstride(house: House, beat: Beat, player_at: Distance, rival_at: Distance) -> Race {
  if beat % 4 == 0 {
    Race { house, beat, player: child_at(player_at), rival: child_at(rival_at, [forward; 2]) }
  } else {
    Race { house, beat, player: child_at(player_at, [forward; 2]), rival: child_at(rival_at) }
  }
}
