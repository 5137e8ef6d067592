// The chart that's printed before each of the player's turns: the house on the left, and the snore
// forecast on the right.
import ./course { Place, steps_per_floor }
import ./house { Board, Floor, Room, Side, boards_per_room, floor_count, room_at }
import ./names { child_name, landing_names }
import ./race { Race, Who, beats_per_turn, forecast_beats }
import ./rhythm { Beat }

const name_width = 12
const board_width = 4
const left_width = name_width + boards_per_room * board_width + 1

pub fn chart(race: Race) -> List<Text> {
  var lines: List<Text> = [heading(race, "creaks ->")]
  for floor in 0..floor_count {
    lines.push(landing_line(race, floor))
    for side in Side.all { lines.push(room_line(race, floor, side)) }
  }

  lines.push(landing_line(race, floor_count))
  lines
}

// Each sleeper's own snores, which add up to the rooms' forecast.
pub fn sleeper_chart(race: Race) -> List<Text> {
  [heading(race, "")] + race.house.rooms.map(room => sleeper_line(race, room))
}

// There's only room for a beat's last two digits.
fn heading(race: Race, title: Str) -> Text {
  left = " ".repeat(name_width + board_width - 1) + title
  forecast_line(race, left + "beat".pad_start(left_width - left.size), beat => "{beat % 100}")
}

fn sleeper_line(race: Race, room: Room) -> Text {
  left = if room.is_awake {
    "{room.sleeper.title} lies awake"
  } else {
    "{room.sleeper.title} snores {room.rhythm.length} beats in every {room.rhythm.cycle}"
  }

  forecast_line(race, left, beat => snore_cell(room.snore(beat)))
}

fn landing_line(race: Race, landing: Int) -> Text {
  here = markers(race, place => place.depth() == landing * steps_per_floor)
  "[{landing_names[landing]}] {here}".trim_end()
}

// The boards are listed in the order that the player will meet them, so that they read the same way
// as the beats do.
fn room_line(race: Race, floor: Floor, side: Side) -> Text {
  room = room_at(floor, side)
  sleeper = race.house.rooms[room].sleeper
  var left = "  {side.name} {sleeper.title}".pad_end(name_width)
  for at in 0..boards_per_room {
    column = if race.player.place.is_returning() { boards_per_room - 1 - at } else { at }
    board = Board { room, column }
    here = markers(race, place => place.board() == board)
    left += "{here}{race.house.creak(board)}".pad_start(board_width)
  }

  forecast_line(race, left, beat => snore_cell(race.house.snoring(room, beat)))
}

fn markers(race: Race, is_here: fn(Place) -> Bool) -> Text {
  Who.all.filter(who => is_here(race.child(who).place)).map(who => child_name(who)[..1]).join("")
}

fn snore_cell(loudness: Int) -> Text {
  if loudness == 0 { "." } else { "{loudness}" }
}

// A bar marks the start of each of the player's turns.
fn forecast_line(race: Race, left: Str, cell: fn(Beat) -> Text) -> Text {
  var line = left.pad_end(left_width)
  for ahead in 0..forecast_beats {
    if ahead % beats_per_turn == 0 { line += " |" }
    line += cell(race.beat + ahead).pad_start(3)
  }

  line
}
