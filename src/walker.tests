// A child as the referee knows them. It calls none of the game's code.
import ./printed_house { PrintedHouse }

pub const landings_met = [
  "attic", "upper landing", "lower landing", "pantry", "lower landing", "upper landing", "attic",
]

// The child has reached this many landings, and is this many boards beyond the last, in the room
// that `key` leads along. They have committed to `keys`, which are written as the player types
// them.
pub data Walker { landings: Int = 0, boards: Int = 0, key: u8 = 'a', keys: List<u8> = [] }

// What's told of one beat, where the step was onto, and the name of any sleeper who heard it.
pub data Footfall { told: Text, onto: Text? = none, heard_by: Text? = none }

pub fn Walker.is_home(self) -> Bool { @landings == 6 }

pub fn Walker.landing(self) -> Text { landings_met[@landings] }

// The room, and the board as it's counted from the attic's end. It's none on a landing.
pub fn Walker.board(self) -> (Int, Int)? {
  if @boards == 0 { return none }
  room = [0, 2, 4, 4, 2, 0][@landings] + Int(@key - 'a')
  (room, if @landings < 3 { @boards - 1 } else { 6 - @boards })
}

pub fn Walker.walk(edit self, house: PrintedHouse, beat: Int) -> Footfall {
  key = if @keys.is_empty() { '.' } else { @keys.remove(0) }
  if key == '.' or @is_home() { return Footfall { told: "still" } }

  if @boards == 0 or key == @key { @boards += 1 }
  @key = key
  if @boards == 7 {
    @landings += 1
    @boards = 0
  }

  (room, column) = @board()
    else return Footfall { told: "safe at the {@landing()}", onto: "the {@landing()}" }

  name = house.rooms[room].name
  creak = house.rooms[room].creaks[column]
  snoring = house.snoring(room, beat)
  onto = "{name}'s {creak}"
  if creak == 0 { return Footfall { told: "not a sound", onto } }
  if creak <= snoring {
    return Footfall { told: "creak {creak} under snore {snoring}", onto }
  }

  self = Walker { landings: @landings }
  Footfall { told: "CREAK {creak} over snore {snoring}!", onto, heard_by: name }
}

// What will come of the keys that are left, if the first is on this beat.
pub fn Walker.foresee(self, house: PrintedHouse, beat: Int) -> List<Footfall> {
  var walker = copy self, footfalls = List<Footfall>()
  while not walker.keys.is_empty() { footfalls.push(walker.walk(house, beat + footfalls.size)) }
  footfalls
}

pub fn Walker.will_be_heard(self, house: PrintedHouse, beat: Int) -> Bool {
  @foresee(house, beat).any(footfall => footfall.heard_by is not none)
}

// The sleepers whose nudge would make the difference.
pub fn Walker.exposers(self, house: PrintedHouse, beat: Int) -> List<Text> {
  var names = List<Text>()
  for room in 0..6 {
    if house.rooms[room].is_awake() { continue }
    var nudged = copy house
    nudged.nudge(room)
    if @will_be_heard(nudged, beat) and not @will_be_heard(house, beat) {
      names.push(house.rooms[room].name)
    }
  }

  names
}

pub fn Walker.standing(self) -> Text {
  goal = if @landings < 3 { "pantry" } else { "attic" }
  "{21 - 7 * (@landings % 3) - @boards} to the {goal}"
}
