// Ways for a test to play a game, by the lines that go in and come out.
import ./builder { build_house }
import ./computer { Level }
import ./game { Game }
import ./house { RoomId }
import ./night { keep_awake }

pub const help_text: Str = embed "help.txt"

// The longest races that are known take about a hundred turns.
const turns_to_spare = 300

pub type Style = keeping_still | taking_hints

// The reply to each of these lines, which are given with commas between them.
pub fn type_lines(edit game: Game, lines: Str) -> List<List<Text>> {
  lines.split(',').map(line => game.respond(line))
}

// The same, in a new game.
pub fn replies(seed: Int, level: Level, lines: Str, awake: Str? = none) -> List<List<Text>> {
  var game = Game.new(seed, level, awake)
  type_lines(edit game, lines)
}

pub fn last_reply(seed: Int, level: Level, lines: Str) -> List<Text> {
  replies(seed, level, lines).last() else panic("even an empty text is a line")
}

// Returns all that's told of the turns. It gives up if the race seems never to end.
pub fn play_to_end(edit game: Game, style: Style) -> List<Text> {
  var told = List<Text>()
  for _ in 0..turns_to_spare {
    if game.has_ending() { break }
    line = if style is :taking_hints { ask_for_hint(edit game) } else { "." }
    told += game.respond(line)
  }

  told
}

fn ask_for_hint(edit game: Game) -> Text {
  game.respond("hint")[0].trim_prefix("Hint: ").cut_text(" (").0
}

// Pip wins house 7 against a player who never moves.
pub fn lost_game() -> Game {
  var game = Game.new(7, :bold)
  _ = play_to_end(edit game, :keeping_still)
  expect game.has_ending()
  game
}

// Both rooms' sleepers, or just the first if they're the same or would leave no way through.
pub fn awake_names(seed: Int, rooms: (RoomId, RoomId)) -> Text {
  house = build_house(seed)
  first = house.rooms[rooms.0].sleeper.name
  both = "{first},{house.rooms[rooms.1].sleeper.name}"
  _ = keep_awake(house, both) catch :repeated(_) | :no_way { return first }
  both
}
