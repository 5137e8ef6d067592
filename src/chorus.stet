// The proof that a night has a way home just if it's passable. A chorus is a beat on which all the
// snores meet. However the sleepers have been nudged, there's one in every common cycle, so a child
// can wait for one before each step.
import ./course { Distance, Place, finish_distance, steps_per_floor }
import ./house {
  House, RoomId, Side, boards_per_room, combined_snoring, combined_loudest, floor_count, room_count,
}
import ./rhythm { Beat, common_cycle }
import ./rules { can_get_home, destination, is_heard }

// Each step forward may have to wait for a chorus, and so may a crossing before it. No night that's
// played needs longer.
pub const longest_way_beats = 2 * common_cycle * finish_distance

pub proof fn choruses_lead_home(house: House, from: Place, beat: Beat, until: Beat) {
  require house.has_usual_rhythms(), house.is_passable()
  require until >= beat + common_cycle * steps_left(house, from)
  decreases steps_left(house, from)

  claim can_get_home(house, from, beat, until)

  if not from.is_home() {
    chorus = next_chorus(house, beat)
    onto = destination(from, :step(open_side(house, from)))
    a_chorus_is_loudest(house, beat)
    the_open_side_is_quiet(house, from, chorus)
    the_open_side_gets_nearer(house, from)
    choruses_lead_home(house, onto, chorus + 1, until)
    waiting_is_quiet(house, from, beat, chorus, until)
  }
}

// No night is refused that could have been played, however long the child waited.
pub proof fn an_impassable_night_has_no_way(house: House, beat: Beat, until: Int) {
  claim house.is_passable() or not can_get_home(house, Place {}, beat, until)

  prove every floor in 0..floor_count {
    every column in 0..boards_per_room - 1 {
      house.covers_pair(2 * floor, column)
        or house.covers_pair(2 * floor + 1, column)
        or not can_get_home(house, Place {}, beat, until)
    }
  } by {
    nobody_passes(house, steps_per_floor * floor + column + 1, Place {}, beat, until)
  }
}

// Where neither side is open, a child who got there quietly gets no further.
proof fn nobody_passes(house: House, gap: Int, from: Place, beat: Int, until: Int) {
  decreases until - beat

  claim if gap < finish_distance
      and not is_open(house, gap, :a)
      and not is_open(house, gap, :b)
      and (from.distance < gap or (from.distance == gap and is_coverable(house, gap, from.side))) {
    not can_get_home(house, from, beat, until)
  }

  if beat < until {
    nobody_passes(house, gap, from, beat + 1, until)
    nobody_passes(house, gap, destination(from, :step(:a)), beat + 1, until)
    nobody_passes(house, gap, destination(from, :step(:b)), beat + 1, until)
  }
}

// Whether a chorus covers a step onto the place at this distance, on this side.
spec fn is_coverable(house: House, distance: Int, side: Side) -> Bool {
  at = Distance.of(distance) else return true
  board = Place { distance: at, side }.board() else return true
  house.rooms[board.room].creaks[board.column] <= combined_loudest(house, board.room)
}

spec fn is_open(house: House, distance: Int, side: Side) -> Bool {
  is_coverable(house, distance, side) and is_coverable(house, distance + 1, side)
}

spec fn open_side(house: House, from: Place) -> Side {
  if is_open(house, from.distance, :a) { :a } else { :b }
}

// Each step forward may need a crossing first.
spec fn steps_left(house: House, from: Place) -> Int {
  claim 0 <= result <= 2 * finish_distance

  if from.is_home() { return 0 }
  2 * (finish_distance - from.distance) - if from.side == open_side(house, from) { 1 } else { 0 }
}

proof fn some_side_is_open(house: House, distance: Distance) {
  require house.is_passable()

  claim is_open(house, distance, :a) or is_open(house, distance, :b)
}

proof fn the_open_side_is_quiet(house: House, from: Place, beat: Beat) {
  require house.is_passable(), is_chorus(house, beat)

  claim not is_heard(house, from, :step(open_side(house, from)), beat)

  some_side_is_open(house, from.distance)
}

proof fn the_open_side_gets_nearer(house: House, from: Place) {
  spec onto = destination(from, :step(open_side(house, from)))
  claim from.is_home() or steps_left(house, onto) < steps_left(house, from)
}

proof fn waiting_is_quiet(house: House, from: Place, beat: Beat, later: Beat, until: Int) {
  require beat <= later < until, can_get_home(house, from, later, until)
  decreases later - beat

  claim can_get_home(house, from, beat, until)

  if beat < later { waiting_is_quiet(house, from, beat + 1, later, until) }
}

spec fn is_chorus(house: House, beat: Beat) -> Bool {
  every room: RoomId {
    combined_snoring(house, room, beat) == combined_loudest(house, room)
  }
}

spec fn start_on_cycle(house: House, cycle: Int) -> Int {
  room = house.rooms.first_where(room => room.rhythm.cycle == cycle) else return 0
  room.rhythm.start
}

// A beat on which each cycle's snore begins.
spec data Starts { four: Int, five: Int, six: Int, seven: Int, eight: Int, nine: Int }

spec fn starts_of(house: House) -> Starts {
  Starts {
    four: start_on_cycle(house, 4),
    five: start_on_cycle(house, 5),
    six: start_on_cycle(house, 6),
    seven: start_on_cycle(house, 7),
    eight: start_on_cycle(house, 8),
    nine: start_on_cycle(house, 9),
  }
}

spec fn next_chorus(house: House, beat: Int) -> Int {
  claim beat <= result < beat + common_cycle

  meeting(starts_of(house), beat)
}

// The snores on cycles 8 and 9 last at least three beats, and those on 4 and 6 at least two. That's
// enough to pick a beat of each that agree wherever the cycles share a factor. The Chinese
// remainder theorem then joins up cycles 5, 7, 8 and 9.
spec fn meeting(starts: Starts, from: Int) -> Int {
  on_eight = starts.eight + (starts.four - starts.eight).floor_mod(4) % 3
  on_six = starts.six + (on_eight - starts.six).floor_mod(2)
  on_nine = starts.nine + (on_six - starts.nine).floor_mod(3)
  joined = 2016 * starts.five + 1800 * starts.seven + 945 * on_eight + 280 * on_nine
  from + (joined - from).floor_mod(common_cycle)
}

proof fn the_snores_meet(starts: Starts, from: Int) {
  spec beat = meeting(starts, from)
  claim (beat - starts.four).floor_mod(4) < 2
  claim (beat - starts.five).floor_mod(5) == 0
  claim (beat - starts.six).floor_mod(6) < 2
  claim (beat - starts.seven).floor_mod(7) == 0
  claim (beat - starts.eight).floor_mod(8) < 3
  claim (beat - starts.nine).floor_mod(9) < 3
}

proof fn a_chorus_is_loudest(house: House, beat: Beat) {
  require house.has_usual_rhythms(), Beat.of(next_chorus(house, beat)) is not none

  claim is_chorus(house, next_chorus(house, beat))

  the_snores_meet(starts_of(house), beat)

  prove every room in 0..room_count {
    rhythm = house.rooms[room].rhythm
    rhythm.snore(next_chorus(house, beat)) == rhythm.volume
  }
}
