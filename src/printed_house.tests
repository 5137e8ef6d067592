// The house as the referee knows it, from the opening charts and the nudges that it has been told
// of. It calls none of the game's code.

// The snores are one whole cycle, which starts on beat 0. Somebody who's awake has none.
pub data PrintedRoom { name: Text, creaks: List<Int>, snores: List<Int> }
pub data PrintedHouse { rooms: List<PrintedRoom> }

const neighbors: List<List<Int>> = [[1, 2], [0, 3], [0, 3, 4], [1, 2, 5], [2, 5], [3, 4]]

fn numbers(cells: Str) -> List<Int> {
  plain = cells.replace("|", " ").replace(".", "0")
  plain.words().map(word => word.to_int() else panic("not a number"))
}

fn one_cycle(line: Str) -> List<Int> {
  if line.contains("lies awake") { return [] }
  cycle_and_snores = numbers(line.cut_text("every").1 else panic("no cycle"))
  cycle_and_snores[1..1 + cycle_and_snores[0]]
}

pub fn PrintedRoom.is_awake(self) -> Bool { @snores.is_empty() }

pub fn PrintedHouse.new(opening: [Text]) -> PrintedHouse {
  sleepers = opening.filter(line => line.contains("beats in every") or line.contains("lies awake"))
  boards = opening.filter(line => line.starts_with("  a ") or line.starts_with("  b "))
  rooms = List.filled_by(6, room => {
    PrintedRoom {
      name: sleepers[room].cut(' ').0,
      creaks: numbers(boards[room][12..38]),
      snores: one_cycle(sleepers[room]),
    }
  })

  PrintedHouse { rooms }
}

pub fn PrintedHouse.nudge(edit self, room: Int) {
  edit snores = @rooms[room].snores
  snores.insert(0, snores.pop() else panic("already awake"))
}

fn PrintedRoom.snore(self, beat: Int) -> Int {
  if @is_awake() { 0 } else { @snores[beat % @snores.size] }
}

pub fn PrintedHouse.snoring(self, room: Int, beat: Int) -> Int {
  @rooms[room].snore(beat) + neighbors[room].sum(other => @rooms[other].snore(beat) / 2)
}

fn twelve_beats(first: Int, cell: fn(Int) -> Text) -> Text {
  List.filled_by(12, at => "{if at % 4 == 0 { "| " } else { "" }}{cell(first + at)}").join(" ")
}

fn loudness(level: Int) -> Text {
  if level == 0 { "." } else { "{level}" }
}

pub fn beat_heading(first: Int) -> Text { "beat " + twelve_beats(first, beat => "{beat % 100}") }

pub fn PrintedHouse.forecast(self, room: Int, first: Int) -> Text {
  twelve_beats(first, beat => loudness(@snoring(room, beat)))
}

pub fn PrintedHouse.sleeper_chart(self, first: Int) -> List<Text> {
  [beat_heading(first)] + @rooms.map(room => {
    rhythm = "{room.snores.count(snore => snore > 0)} beats in every {room.snores.size}"
    doing = if room.is_awake() { "lies awake" } else { "snores {rhythm}" }
    "{room.name} {doing} {twelve_beats(first, beat => loudness(room.snore(beat)))}"
  })
}
