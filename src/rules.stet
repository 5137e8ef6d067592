// The rules of movement, as the claims state them. None of this is built, and it calls none of the
// code that judges a move, so a slip there can't change it too.
import ./course { Move, Outcome, Place }
import ./house { House, combined_snoring }
import ./rhythm { Beat }

// Where a move leads if it isn't heard.
pub spec fn destination(from: Place, move: Move) -> Place {
  if move is :step(side) and not from.is_home() { from.toward(side) } else { from }
}

// A step is heard exactly when its creak is louder than the combined snoring in that room on that
// beat.
pub spec fn is_heard(house: House, from: Place, move: Move, beat: Beat) -> Bool {
  move is :step(_)
    and destination(from, move).board() is some(board)
    and house.rooms[board.room].creaks[board.column] > combined_snoring(house, board.room, beat)
}

// Whether none of these moves would be heard, if the first were made on this beat.
pub spec fn is_covered(house: House, from: Place, moves: [Move], beat: Int) -> Bool {
  move = moves.first() else return true
  now = Beat.of(beat) else return false
  not is_heard(house, from, move, now)
    and is_covered(house, destination(from, move), moves[1..], beat + 1)
}

// Where these moves leave a child. One that's heard ends them, back at the last landing.
pub spec fn end_of(house: House, from: Place, moves: [Move], beat: Int) -> Place {
  move = moves.first() else return from
  now = Beat.of(beat) else return from
  if is_heard(house, from, move, now) { return from.last_landing() }
  end_of(house, destination(from, move), moves[1..], beat + 1)
}

// What comes of these moves `ahead` beats after the first. The child keeps still once they've run
// out, or one has been heard.
pub spec fn outcome_of(house: House, from: Place, moves: [Move], beat: Int, ahead: Int) -> Outcome {
  move = moves.first() else return :stayed
  now = Beat.of(beat) else return :stayed
  onto = destination(from, move)
  if is_heard(house, from, move, now) {
    return if ahead == 0 { :heard(onto) } else { :stayed }
  }

  if ahead > 0 {
    return outcome_of(house, onto, moves[1..], beat + 1, ahead - 1)
  }

  if onto == from { :stayed } else { :quiet(onto) }
}

// Whether any quiet moves have the child home before the beat `until`.
pub spec fn can_get_home(house: House, from: Place, beat: Int, until: Int) -> Bool {
  decreases until - beat

  if from.is_home() { return true }
  now = Beat.of(beat) else return false
  beat < until and any move in [Move.wait, Move.step(:a), Move.step(:b)] {
    not is_heard(house, from, move, now)
      and can_get_home(house, destination(from, move), beat + 1, until)
  }
}
