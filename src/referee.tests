// A model of the game that knows only what's printed. It calls none of the game's code.

// The numbers in a reply's charts. Each list has a row for each room, from the top of the house.
pub data Printout { names: List<Text>, snores: Rows, creaks: Rows, snoring: Rows }
pub type Rows = List<List<Int>>

fn numbers(cells: Str) -> List<Int> {
  plain = cells.replace("|", " ").replace("Y", " ").replace("P", " ").replace(".", "0")
  plain.words().map(word => word.to_int() else panic("not a number"))
}

pub fn Printout.new(reply: [Text]) -> Printout {
  sleepers = reply.filter(line => line.contains("beats in every"))
  rooms = reply.filter(line => line.starts_with("  a ") or line.starts_with("  b "))
  Printout {
    names: sleepers.map(line => "{line.cut(' ').0}"),
    snores: sleepers.map(line => numbers(line[38..])),
    creaks: rooms.map(line => numbers(line[12..38])),
    snoring: rooms.map(line => numbers(line[38..])),
  }
}

const neighbors: Rows = [[1, 2], [0, 3], [0, 3, 4], [1, 2, 5], [2, 5], [3, 4]]

pub fn Printout.adds_up(self) -> Bool {
  @snoring == List.filled_by(6, room => List.filled_by(12, beat => {
    @snores[room][beat] + neighbors[room].sum(other => @snores[other][beat] / 2)
  }))
}

fn nudge_count(reply: [Text], name: Str) -> Int {
  reply.count(line => line.contains(" {name}, whose snores"))
}

// Whether the next turn's forecast carries on from this one, a beat later for each nudge.
pub fn Printout.holds_in(self, reply: [Text]) -> Bool {
  next = Printout(reply)
  for room, name in @names {
    from = 4 - nudge_count(reply, name)
    if next.snores[room][..8] != @snores[room][from..from + 8] { return false }
  }

  true
}

// The snoring on a beat of a turn in which the player crept. Pip can nudge before its third beat.
fn Printout.snoring_during(self, reply: [Text], room: Int, beat: Int) -> Int {
  snores = List.filled_by(6, at => {
    @snores[at][if beat >= 2 { beat - nudge_count(reply, @names[at]) } else { beat }]
  })

  snores[room] + neighbors[room].sum(other => snores[other] / 2)
}

// The player, who has reached this many landings, and is this many boards beyond the last.
pub data Walker { landings: Int = 0, boards: Int = 0, key: u8 = 'a' }

// Makes the moves that were typed, and returns whether one was heard.
pub fn Walker.walk(edit self, keys: Str, before: Printout, reply: [Text]) -> Bool {
  beats_played = reply.count(line => line.starts_with("Beat"))
  was_outbound = @landings < 3
  for beat, key in keys.bytes.first_items(beats_played) {
    if key == '.' { continue }
    if @boards == 0 or key == @key { @boards += 1 }
    @key = key
    if @boards == 7 {
      self = Walker { landings: @landings + 1 }
      continue
    }

    room = [0, 2, 4, 4, 2, 0][@landings] + Int(key - 'a')

    // A chart that was printed before the pantry still faces the other way.
    column = if was_outbound and @landings == 3 { 6 - @boards } else { @boards - 1 }
    if before.creaks[room][column] > before.snoring_during(reply, room, beat) {
      @boards = 0
      return true
    }
  }

  false
}

pub fn Walker.standing(self) -> Text {
  goal = if @landings < 3 { "pantry" } else { "attic" }
  "you {21 - 7 * (@landings % 3) - @boards} to the {goal}"
}
