// Houses that are simple enough to work out by hand.
import ./house { House, Room, Sleeper, boards_per_room, room_count }
import ./rhythm { Loudness, Rhythm }

// Every board has the same creak, and nobody snores.
pub fn silent_house(creak: Loudness) -> House {
  rhythm = Rhythm { cycle: 2, length: 1, volume: 0, start: 0 }
  var rooms = [Room { creaks: [creak; boards_per_room], sleeper: :grandpa, rhythm }; room_count]
  for room in 0..room_count { rooms[room].sleeper = Sleeper.all[room] }
  House { rooms }
}

// Only Grandpa snores, in room a of the top floor: 4 loud, on beats 1 to 3, 6 to 8, and so on.
pub fn grandpas_house(creak: Loudness) -> House {
  var house = silent_house(creak)
  house.rooms[0].rhythm = Rhythm { cycle: 5, length: 3, volume: 4, start: 1 }
  house
}
