// Reads a line that the player typed, and writes an action the same way.
import ./course { Move }
import ./house { House, RoomId, Sleeper }
import ./race { Action, Route, beats_per_turn }

// A retry holds none if it isn't followed by just a number.
pub type Command =
  | act(Action)
  | preview(Action)
  | hint
  | recap
  | undo
  | retry(Int?)
  | look
  | help
  | quit

pub type Mistake =
  | unknown
  | too_many_moves
  | unknown_sleeper
  | already_awake(Sleeper)
  | nothing_to_try

pub fn Mistake.message(self) -> Text {
  match self {
    :unknown => "I didn't follow that. Type moves such as aa.b, or help."
    :too_many_moves => "A turn has only four beats, so give four moves at most."
    :unknown_sleeper => "Nudge whom? Name one of the sleepers on the chart."
    :already_awake(sleeper) => "{sleeper.title} is already awake."
    :nothing_to_try => "Try what? Type try aa.b, or try nudge NAME."
  }
}

pub fn parse_command(line: Str, house: House) -> Command {
  // The player can't nudge somebody who's awake, or try to.
  claim if succeeds and result is :act(:nudge(room)) | :preview(:nudge(room)) {
    not house.rooms[room].is_awake
  }

  lowered = line.lower_ascii()
  words = lowered.words().list()
  match words {
    [] | ["look"] => :look
    ["hint"] => :hint
    ["recap"] => :recap
    ["undo"] => :undo
    ["retry", number] => :retry(number.to_int())
    ["retry", ..] => :retry(none)
    ["help"] | ["?"] => :help
    ["quit"] | ["q"] => :quit
    ["try"] => fail Mistake.nothing_to_try
    ["try", ..] => :preview(parse_action(words[1..], house))
    else => :act(parse_action(words, house))
  }
}

fn parse_action(words: [Str], house: House) -> Action {
  match words {
    ["nudge", name] => :nudge(find_sleeper(name, house))
    ["nudge", ..] => fail Mistake.unknown_sleeper
    else => :creep(parse_route(words.join("")))
  }
}

fn find_sleeper(name: Str, house: House) -> RoomId {
  room = house.room_of(name) else fail Mistake.unknown_sleeper
  if house.rooms[room].is_awake { fail Mistake.already_awake(house.rooms[room].sleeper) }
  room
}

// The child waits for any beats that are left over.
fn parse_route(keys: Str) -> Route {
  moves = keys.bytes.map(key => parse_move(key) else fail Mistake.unknown)
  if moves.size > beats_per_turn { fail Mistake.too_many_moves }

  var route = [Move.wait; beats_per_turn]
  for at, move in moves { route[at] = move }
  route
}

table parse_move(key: u8) -> Move? {
  'a'  => :step(:a)
  'b'  => :step(:b)
  '.'  => :wait
  else => none
}

// An action as it's typed, with all four moves of a route.
pub fn spell(action: Action, house: House) -> Text {
  match action {
    :creep(route) => route.map(move => if move is :step(side) { side.name } else { "." }).join("")
    :nudge(room) => "nudge {house.rooms[room].sleeper.name}"
  }
}
