// The house as the referee knows it, from the opening charts and the nudges that it has been told
// of. It calls none of the game's code.

// The snores are one whole cycle, which starts on beat 0.
pub data PrintedRoom { name: Text, creaks: List<Int>, snores: List<Int> }
pub data PrintedHouse { rooms: List<PrintedRoom> }

const neighbors: List<List<Int>> = [[1, 2], [0, 3], [0, 3, 4], [1, 2, 5], [2, 5], [3, 4]]

fn numbers(cells: Str) -> List<Int> {
  plain = cells.replace("|", " ").replace(".", "0")
  plain.words().map(word => word.to_int() else panic("not a number"))
}

pub fn PrintedHouse.new(opening: [Text]) -> PrintedHouse {
  sleepers = opening.filter(line => line.contains("beats in every"))
  boards = opening.filter(line => line.starts_with("  a ") or line.starts_with("  b "))
  rooms = List.filled_by(6, room => {
    cycle_and_snores = numbers(sleepers[room].cut_text("every").1 else panic("no cycle"))
    PrintedRoom {
      name: sleepers[room].cut(' ').0,
      creaks: numbers(boards[room][12..38]),
      snores: cycle_and_snores[1..1 + cycle_and_snores[0]],
    }
  })

  PrintedHouse { rooms }
}

pub fn PrintedHouse.nudge(edit self, room: Int) {
  edit snores = @rooms[room].snores
  snores.insert(0, snores.pop() else panic("no cycle"))
}

fn PrintedRoom.snore(self, beat: Int) -> Int { @snores[beat % @snores.size] }

pub fn PrintedHouse.snoring(self, room: Int, beat: Int) -> Int {
  @rooms[room].snore(beat) + neighbors[room].sum(other => @rooms[other].snore(beat) / 2)
}

fn twelve_beats(first: Int, cell: fn(Int) -> Text) -> Text {
  List.filled_by(12, at => "{if at % 4 == 0 { "| " } else { "" }}{cell(first + at)}").join(" ")
}

fn loudness(level: Int) -> Text {
  if level == 0 { "." } else { "{level}" }
}

pub fn beat_heading(first: Int) -> Text { "beat " + twelve_beats(first, beat => "{beat % 100}") }

pub fn PrintedHouse.forecast(self, room: Int, first: Int) -> Text {
  twelve_beats(first, beat => loudness(@snoring(room, beat)))
}

pub fn PrintedHouse.sleeper_chart(self, first: Int) -> List<Text> {
  [beat_heading(first)] + @rooms.map(room => {
    rhythm = "{room.snores.count(snore => snore > 0)} beats in every {room.snores.size}"
    "{room.name} snores {rhythm} {twelve_beats(first, beat => loudness(room.snore(beat)))}"
  })
}
