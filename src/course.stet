// The way from the attic to the pantry and back, and what one move along it does.
import ./house { Board, House, Side, boards_per_room, floor_count, room_at }
import ./rhythm { Beat }

// Distances count forward steps. A floor takes one for each board, and one onto the next landing.
pub const steps_per_floor = boards_per_room + 1
pub const pantry_distance = floor_count * steps_per_floor
pub const finish_distance = 2 * pantry_distance

pub type Distance = Int where 0 <= it <= finish_distance

// A landing opens onto both rooms, so the side makes no difference there. The attic and the pantry
// are landings too.
pub data Place { distance: Distance = 0, side: Side = :a }

pub type Move = wait | step(Side)

// What came of a move. A step holds the place that it was onto.
pub type Outcome = stayed | quiet(Place) | heard(Place)

pub fn Place.is_landing(self) -> Bool { @distance % steps_per_floor == 0 }

pub fn Place.is_returning(self) -> Bool { @distance >= pantry_distance }

pub fn Place.is_home(self) -> Bool { @distance == finish_distance }

// How many steps this is from the attic, whichever way the child is going.
pub fn Place.depth(self) -> Int { min(@distance, finish_distance - @distance) }

pub fn Place.board(self) -> Board? {
  // The way out passes each floor's boards in order, and the way back passes them in reverse.
  claim (result is none) == [0, 7, 14, 21, 28, 35, 42].has(@distance)
  claim if result is some(board) {
    outward = steps_per_floor * (board.room / 2) + board.column + 1
    board.room % 2 == Int(@side)
      and (@distance == outward or @distance == finish_distance - outward)
  }

  if @is_landing() { return none }
  depth = @depth()
  Board { room: room_at(depth / steps_per_floor, @side), column: depth % steps_per_floor - 1 }
}

pub fn Place.last_landing(self) -> Place {
  claim result.is_landing() and result.distance <= @distance

  // Being heard never costs a child a landing that they've reached, such as the pantry.
  claim every landing: Place {
    if landing.is_landing() and landing.distance <= @distance {
      landing.distance <= result.distance
    }
  }

  Place { distance: @distance - @distance % steps_per_floor }
}

// A step goes forward, unless it crosses to the board alongside in the floor's other room.
pub fn Place.toward(self, side: Side) -> Place {
  require not @is_home()

  // From a board, a step stays in that room and gains ground, or else goes straight across.
  claim result.side == side
  claim if @board() is some(from) and side != @side {
    result.distance == @distance
      and result.board() is some(onto)
      and onto.column == from.column
      and onto.room == room_at(from.room / 2, side)
  } else {
    result.distance == @distance + 1
  }

  is_forward = @is_landing() or side == @side
  Place { distance: if is_forward { @distance + 1 } else { @distance }, side }
}

// What comes of making this move on this beat. A child who is home has nowhere left to go.
pub fn Place.attempt(self, move: Move, house: House, beat: Beat) -> Outcome {
  claim (result is :heard(_))
    == (move is :step(side)
      and not @is_home()
      and @toward(side).board() is some(board)
      and house.hears(board, beat))

  :step(side) = move else return :stayed
  if @is_home() { return :stayed }

  onto = @toward(side)
  if onto.board() is some(board) and house.hears(board, beat) { :heard(onto) } else { :quiet(onto) }
}

pub fn Place.after(self, outcome: Outcome) -> Place {
  match outcome {
    :stayed => self
    :quiet(onto) => onto
    :heard(_) => @last_landing()
  }
}

pub proof fn only_being_heard_sets_a_child_back(from: Place, move: Move, house: House, beat: Beat) {
  spec outcome = from.attempt(move, house, beat)
  spec to = from.after(outcome)
  claim if outcome is :heard(_) {
    to == from.last_landing()
  } else {
    from.distance <= to.distance <= from.distance + 1
  }
}
