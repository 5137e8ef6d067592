// A model of the game that knows only what's printed. It calls none of the game's code.
//
// It works out every line of a reply, apart from the spacing. Pip's moves aren't typed, so it tries
// each turn that the rules allow Pip, and takes the one that explains most of the reply.
import ./printed_house { PrintedHouse, beat_heading }
import ./walker { Footfall, Walker, landings_met }

pub const move_prompt = "Your move? (such as aa.b, nudge NAME, try aa.b, or help)"
pub const ending_prompt = "What now? (recap, undo, retry N, or quit)"
pub const key_pairs = ["..", ".a", ".b", "a.", "aa", "ab", "b.", "ba", "bb"]

pub data Referee {
  house: PrintedHouse,
  beat: Int = 0,
  you: Walker = Walker {},
  pip: Walker = Walker {},
}

pub type Child = you | pip

pub fn Referee.new(opening: [Text]) -> Referee { Referee { house: PrintedHouse(opening) } }

// A reply without its spacing, and with just the name of a sleeper who stirs.
pub fn Referee.gist(self, reply: [Text]) -> List<Text> {
  reply.filter(line => not line.is_empty()).map(line => {
    at = line.find_bytes("You scurry")
      else line.find_bytes("Pip scurries")
      else return line.words().list().join(" ")

    stirring = @house.rooms.filter(room => line.contains(room.name)).map(room => room.name)
    "{stirring.join(" ")}: {line[at..]}"
  })
}

// Plays the line that was typed and Pip's answer, and returns what the reply's gist should be.
pub fn Referee.follow(edit self, typed: Str, gist: [Text]) -> List<Text> {
  if @refusal(typed) is some(line) { return [line, move_prompt] }

  var lines = @play(:you, typed)
  if @is_over() { return lines + @situation() }

  turn = @pips_turns().max_by(turn => {
    var guess = copy self
    agreement(lines + guess.play(:pip, turn) + guess.situation(), gist)
  }) else panic("Pip can always keep still")

  lines += @play(:pip, turn)
  if not turn.starts_with("nudge") {
    rest = @pips_quiet_keys().first_where(keys => gist.has(@with_pips_keys(keys).midstride()))
    self = @with_pips_keys(rest else "..")
  }

  lines + @situation()
}

fn Referee.refusal(self, typed: Str) -> Text? {
  room = @house.rooms[@sleeper_room(try typed.strip_prefix("nudge "))]
  if room.is_awake() { "{room.name} is already awake." } else { none }
}

fn agreement(lines: [Text], gist: [Text]) -> Int {
  var same = 0
  for at, line in lines {
    if gist.get(at) == line { same += 1 }
  }

  same
}

// How Pip's turn may begin: with two quiet moves, or with a nudge that has the player heard.
fn Referee.pips_turns(self) -> List<Text> {
  @pips_quiet_keys() + @you.exposers(@house, @beat).map(name => "nudge {name.lower_ascii()}")
}

fn Referee.pips_quiet_keys(self) -> List<Text> {
  quiet = key_pairs.filter(keys => not @with_pips_keys(keys).pip.will_be_heard(@house, @beat))
  quiet.map(keys => "{keys}")
}

fn Referee.with_pips_keys(self, keys: Str) -> Referee {
  Referee { ..self, pip: Walker { ..@pip, keys: keys.bytes } }
}

fn Referee.is_over(self) -> Bool { @you.is_home() or @pip.is_home() }

fn Referee.play(edit self, child: Child, typed: Str) -> List<Text> {
  var lines = @commit(child, typed) + @play_beat()
  if not @is_over() { lines += @play_beat() }
  lines
}

pub fn Referee.commit(edit self, child: Child, typed: Str) -> List<Text> {
  name = typed.strip_prefix("nudge ") else {
    edit walker = if child is :you { @you } else { @pip }
    walker.keys = copy typed.bytes
    return []
  }

  room = @sleeper_room(name)
  @house.nudge(room)
  nudger = if child is :you { "You nudge" } else { "Pip nudges" }
  ["{nudger} {@house.rooms[room].name}, whose snores now come a beat later."]
}

fn Referee.sleeper_room(self, name: Str) -> Int {
  @house.rooms.find_where(room => room.name.lower_ascii() == name) else panic("no such sleeper")
}

fn Referee.play_beat(edit self) -> List<Text> {
  yours = @you.walk(@house, @beat)
  pips = @pip.walk(@house, @beat)
  line: List<Text> = ["Beat {@beat} You: {yours.told} Pip: {pips.told}"]
  @beat += 1
  line + remarks(:you, @you, yours) + remarks(:pip, @pip, pips)
}

fn remarks(child: Child, walker: Walker, footfall: Footfall) -> List<Text> {
  if footfall.heard_by is some(name) {
    retreat = if child is :you { "You scurry" } else { "Pip scurries" }
    return ["{name}: {retreat} back to the {walker.landing()}."]
  }

  if footfall.onto != "the pantry" { return [] }
  if child is :pip { return ["Pip grabs a biscuit and turns for home."] }
  ["You grab a biscuit! Now climb the chart, whose boards turn to face you."]
}

// What `try` should say of this line. The referee finds out by playing it, with no answer from Pip.
pub fn Referee.foretell(self, typed: Str) -> List<Text> {
  if @refusal(typed) is some(line) { return [line, move_prompt] }

  var trial = copy self, lines = List<Text>()
  _ = trial.commit(:you, typed)
  if typed.strip_prefix("nudge ") is some(name) {
    lines = ["If you nudged {@house.rooms[@sleeper_room(name)].name}:"] + trial.chart()
    lines += trial.play_out(:pip)
  } else {
    lines = ["If you went, and nobody nudged:"] + trial.play_out(:you) + @warning(typed)
  }

  lines + [move_prompt]
}

// Plays on until this child has no moves left, and tells only of theirs.
fn Referee.play_out(edit self, child: Child) -> List<Text> {
  var lines = List<Text>()
  while not @is_over() and not (if child is :you { @you } else { @pip }).keys.is_empty() {
    yours = @you.walk(@house, @beat)
    pips = @pip.walk(@house, @beat)
    told = if child is :you { "You: {yours.told}" } else { "Pip: {pips.told}" }
    lines.push("Beat {@beat} {told}")
    @beat += 1
  }

  lines
}

pub fn Referee.warning(self, typed: Str) -> List<Text> {
  var midway = copy self
  _ = midway.play(:you, typed)
  if midway.pip.is_home() { return ["Pip would be home on beat {midway.beat - 1}."] }

  names = midway.you.exposers(@house, midway.beat)
  if midway.is_over() or names.is_empty() { return [] }
  ["A nudge to {names.join(" or ")} would expose you."]
}

// All that's printed between the last beat and the player's next line.
pub fn Referee.situation(self) -> List<Text> {
  match (@you.is_home(), @pip.is_home()) {
    (true, true) => ["You tumble into the attic together. It's a tie!", ending_prompt]
    (true, false) => ["You dive under the blankets with your biscuit. You win!", ending_prompt]
    (false, true) => ["From the attic comes a small, smug crunch. Pip wins!", ending_prompt]
    (false, false) => {
      standings = "Steps to go: you {@you.standing()}, Pip {@pip.standing()}."
      @house.sleeper_chart(@beat) + @chart() + [standings, @midstride(), move_prompt]
    }
  }
}

fn Referee.midstride(self) -> Text {
  var steps = List<Text>()
  for ahead, footfall in @pip.foresee(@house, @beat) {
    if footfall.onto is some(onto) { steps.push("{onto} on beat {@beat + ahead}") }
  }

  if steps.is_empty() {
    "Pip is keeping still."
  } else {
    "Pip is in midstride: {steps.join(", ")}."
  }
}

fn Referee.chart(self) -> List<Text> {
  var lines: List<Text> = ["creaks -> {beat_heading(@beat)}"]
  for floor, landing in landings_met[..4] {
    here = @markers(walker => walker.board() is none and walker.landing() == landing)
    lines.push("[{landing}] {here}".trim_end())
    if floor < 3 { lines += [@room_row(2 * floor), @room_row(2 * floor + 1)] }
  }

  lines
}

fn Referee.room_row(self, room: Int) -> Text {
  var boards = List.filled_by(6, column => {
    "{@markers(walker => walker.board() == (room, column))}{@house.rooms[room].creaks[column]}"
  })

  if @you.landings >= 3 { boards.reverse() }
  "{["a", "b"][room % 2]} {@house.rooms[room].name} {boards.join(" ")} {@house.forecast(room, @beat)}"
}

fn Referee.markers(self, is_here: fn(Walker) -> Bool) -> Text {
  "{if is_here(@you) { "Y" } else { "" }}{if is_here(@pip) { "P" } else { "" }}"
}
