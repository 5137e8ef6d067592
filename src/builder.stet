// Builds a house from a seed.
//
// Each floor offers a choice. In its steady room every board creaks, but that room's own sleeper
// can cover any of them, so there's always a way through. Its tricky room has softer boards, apart
// from one that needs two snores at once.
import random { Rng }
import ./house { House, Room, Sleeper, boards_per_room, floor_count, room_count }
import ./rhythm { Cycle, Loudness, Rhythm }

pub fn build_house(seed: Int) -> House uses nothing {
  claim result.has_steady_rooms() and result.has_usual_rhythms() and not result.has_somebody_awake()

  // No two sleepers snore on the same cycle, or answer to the same name.
  claim every one in 0..room_count {
    every other in 0..one {
      result.rooms[one].rhythm.cycle != result.rooms[other].rhythm.cycle
        and result.rooms[one].sleeper != result.rooms[other].sleeper
    }
  }

  var rng = random.new(seed)
  sleepers = rng.sample(Sleeper.all, room_count)
  cycles = rng.sample([4, 5, 6, 7, 8, 9], room_count)
  tricky_rooms = List.filled_by(floor_count, floor => 2 * floor + rng.below(2))

  // Each floor has just one tricky room, so its other room is steady.
  prove every floor in 0..floor_count { 2 * floor <= tricky_rooms[floor] <= 2 * floor + 1 }

  rooms = List.filled_by(room_count, room => {
    random_room(edit rng, sleepers[room], cycles[room], is_tricky: tricky_rooms.has(room))
  })

  prove every room in 0..room_count {
    rooms[room].sleeper == sleepers[room] and rooms[room].rhythm.cycle == cycles[room]
  }

  House { rooms: [rooms[0], rooms[1], rooms[2], rooms[3], rooms[4], rooms[5]] }
}

fn random_room(edit rng: Rng, sleeper: Sleeper, cycle: Cycle, is_tricky: Bool) -> Room {
  claim result.sleeper == sleeper and result.rhythm.cycle == cycle
  claim 3 * result.rhythm.length >= cycle and not result.is_awake
  claim is_tricky or result.is_steady()

  rhythm = random_rhythm(edit rng, cycle)
  creaks = if is_tricky {
    tricky_creaks(edit rng, rhythm.volume)
  } else {
    random_creaks(edit rng, 2, rhythm.volume)
  }

  Room { creaks, sleeper, rhythm }
}

fn random_rhythm(edit rng: Rng, cycle: Cycle) -> Rhythm {
  Rhythm {
    cycle,
    length: roll(edit rng, cycle.ceil_div(3), cycle.ceil_div(2)),
    volume: roll(edit rng, 3, 5),
    start: rng.below(cycle),
  }
}

fn random_creaks(
  edit rng: Rng,
  softest: Loudness,
  loudest: Loudness,
) -> [Loudness; boards_per_room] {
  var creaks: [Loudness; boards_per_room] = [0; boards_per_room]
  for edit creak in creaks { creak = roll(edit rng, softest, loudest) }
  creaks
}

fn tricky_creaks(edit rng: Rng, volume: Loudness) -> [Loudness; boards_per_room] {
  var creaks = random_creaks(edit rng, 0, 3)
  creaks[rng.below(boards_per_room)] = volume + 1
  creaks
}

// `Rng.between` may give other numbers in a later release of Stet, which would rebuild every seed's
// house. `below` and `sample` are promised not to.
fn roll(edit rng: Rng, low: Int, high: Int) -> Int {
  require low <= high

  claim low <= result <= high

  low + rng.below(high - low + 1)
}
