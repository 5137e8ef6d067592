// The proof that there's a quiet way to the pantry and back on a night with nobody awake. A patient
// child keeps to each floor's steady room, and only steps as that room's own sleeper begins a
// snore. chorus.stet has the proof for the other nights.
import ./course { Move, Place, finish_distance, steps_per_floor }
import ./house { Floor, House, Side, floor_count, room_at }
import ./rhythm { Beat }
import ./rules { destination, end_of, is_covered, is_heard }

const longest_cycle = 9

// Each step may wait out a cycle, and one extra step may be needed to cross to the steady room.
pub const patient_beats = longest_cycle * (finish_distance + 1)

// Whether the patient child gets home from here unheard. The clock has to have that long to run.
pub spec fn patient_child_gets_home(house: House, from: Place, beat: Beat) -> Bool {
  moves = patient_moves(house, from, beat, patient_beats)
  is_covered(house, from, moves, beat) and end_of(house, from, moves, beat).is_home()
}

pub proof fn steady_rooms_lead_home(house: House, from: Place, beat: Beat) {
  require house.has_steady_rooms(), Beat.of(beat + patient_beats) is not none

  claim patient_child_gets_home(house, from, beat)

  patience_pays(house, from, beat, patient_beats)
}

spec fn patient_moves(house: House, from: Place, beat: Int, count: Int) -> [Move] {
  decreases count

  if count <= 0 { return [] }
  move = patient_move(house, from, beat)
  [move] + patient_moves(house, destination(from, move), beat + 1, count - 1)
}

spec fn patient_move(house: House, from: Place, beat: Int) -> Move {
  if pause(house, from, beat) > 0 { :wait } else { :step(steady_side(house, from)) }
}

// The beats until the sleeper in the steady room next begins a snore.
spec fn pause(house: House, from: Place, beat: Int) -> Int {
  claim 0 <= result < longest_cycle

  rhythm = house.rooms[room_at(floor_ahead(from), steady_side(house, from))].rhythm
  (rhythm.start - beat).floor_mod(rhythm.cycle)
}

spec fn steady_side(house: House, from: Place) -> Side {
  if house.rooms[room_at(floor_ahead(from), :a)].is_steady() { :a } else { :b }
}

// The floor that the child is crossing, or is about to.
spec fn floor_ahead(from: Place) -> Floor {
  crossed = from.distance / steps_per_floor
  if crossed < floor_count { crossed } else { max(2 * floor_count - 1 - crossed, 0) }
}

// The most beats that the patient child can still need.
spec fn beats_left(house: House, from: Place, beat: Int) -> Int {
  if from.is_home() { return 0 }
  crossings = if from.is_landing() or from.side == steady_side(house, from) { 0 } else { 1 }
  later_steps = finish_distance - from.distance + crossings - 1
  pause(house, from, beat) + 1 + longest_cycle * later_steps
}

proof fn patient_move_is_quiet(house: House, from: Place, beat: Beat) {
  require house.has_steady_rooms()

  claim not is_heard(house, from, patient_move(house, from, beat), beat)
}

proof fn patient_move_gets_nearer(house: House, from: Place, beat: Beat) {
  spec onto = destination(from, patient_move(house, from, beat))
  claim from.is_home() or beats_left(house, onto, beat + 1) < beats_left(house, from, beat)
}

proof fn patience_pays(house: House, from: Place, beat: Beat, count: Int) {
  require house.has_steady_rooms(), beats_left(house, from, beat) <= count
  require Beat.of(beat + count) is not none
  decreases count

  spec moves = patient_moves(house, from, beat, count)
  claim is_covered(house, from, moves, beat) and end_of(house, from, moves, beat).is_home()

  if count > 0 {
    patient_move_is_quiet(house, from, beat)
    patient_move_gets_nearer(house, from, beat)
    patience_pays(house, destination(from, patient_move(house, from, beat)), beat + 1, count - 1)
  }
}
