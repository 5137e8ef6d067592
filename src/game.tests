import ./coach { Coach }
import ./course { Move }
import ./house { RoomId }
import ./playing { last_reply, lost_game, play_to_end, type_lines }
import ./referee { Referee }

test "looking, trying and mistyping cost no time" {
  var game = Game.new(7, :bold)
  reply = game.respond(
    each(
      "",
      "look",
      "help",
      "hint",
      "recap",
      "try aaaa",
      "try nudge dad",
      "aaaaa",
      "nudge pip",
      "run",
    )
  )
  expect reply.last() == move_prompt and game == Game.new(7, :bold)
}

test "a player who never moves loses" {
  var game = Game.new(7, :bold)
  expect play_to_end(edit game, :keeping_still).last_items(2)
    == ["From the attic comes a small, smug crunch. Pip wins!", ending_prompt]
}

// What the computer would type in the player's place. Good moves take a game to the far rooms.
fn good_line(race: Race) -> Text { spell(computer.choose(race, :bold), race.house) }

// Plays up to 30 turns, and returns the replies. Every third is one of the whims, while they last.
fn play_with_referee(seed: Int, level: Level, whims: [Action], awake: Str? = none) -> Text {
  var game = Game.new(seed, level, awake), replies = List<Text>()
  var referee = Referee(game.opening())
  expect referee.gist(game.opening()[help_lines().size..]) == referee.situation()

  for turn in 0..30 {
    line = if turn % 3 == 2 and whims.get(turn / 3) is some(whim) {
      spell(whim, game.history.race.house)
    } else {
      good_line(game.history.race)
    }

    for tried in [line, "aaaa", "bbbb", spell(:nudge(turn % 6), game.history.race.house)] {
      expect referee.gist(game.respond("try {tried}")) == referee.foretell(tried)
    }

    reply = referee.gist(game.respond(line))
    expect reply == referee.follow(line, reply)
    replies += reply
    if game.has_ending() { break }

    expect referee.gist(game.respond("look")) == referee.situation()
  }

  replies.join("\n")
}

test "the game does what its printed charts foretell" (
  seed: Int,
  level: Level,
  whims: List<Action>,
) {
  _ = play_with_referee(seed, level, whims)
}

// Generated games needn't reach these, and the referee can only judge what it sees.
test "the referee sees each child exposed, each ending, and the hundredth beat" {
  (seed, sight) = each((7, "You win"), (4, "Pip wins"), (5, "It's a tie"), (1, "Beat 100"))
  replies = play_with_referee(seed, :bold, [])
  expect replies.contains(sight)
  expect replies.contains("You scurry") and replies.contains("Pip scurries")
}

// Plays the hints, apart from a whim every `spacing` turns while they last, and returns the last
// recap.
fn play_with_coach(
  seed: Int,
  level: Level,
  whims: [Action],
  awake: Str? = none,
  spacing: Int = 3,
) -> Text {
  var game = Game.new(seed, level, awake), referee = Referee(game.opening())
  var coach = Coach(referee, pip_nudges: level != :drowsy)
  for turn in 0..30 {
    (hinted, hint_line) = coach.hint(referee)
    expect game.respond("hint") == [hint_line, move_prompt]

    line = if (turn + 1) % spacing == 0 and whims.get(turn / spacing) is some(whim) {
      spell(whim, game.history.race.house)
    } else {
      hinted
    }

    reply = referee.gist(game.respond(line))
    expect reply == referee.follow(line, reply)
    expect line != hinted or not reply.any(told => told.contains("You scurry"))

    // An ending doesn't print the moves that Pip had left, so the referee has to be given them.
    if game.has_ending() {
      plan = game.history.race.rival.plan
      referee.pip.keys = plan.map(move => if move is :step(side) { side.name[0] } else { '.' })
    }

    if not reply[0].ends_with("already awake.") { coach.note_turn(line, hinted, referee, reply) }
    if game.has_ending() { break }
  }

  recapped = referee.gist(game.respond("recap"))
  expect recapped[..recapped.size - 1] == coach.recap()
  recapped.join("\n")
}

test "the hints and the recap are what the printed charts lead to" (
  seed: Int,
  level: Level,
  whims: List<Action>,
) {
  _ = play_with_coach(seed, level, whims)
}

// Both rooms' sleepers, or just the first if they're the same or would leave no way through.
fn awake_names(seed: Int, rooms: (RoomId, RoomId)) -> Text {
  house = build_house(seed)
  first = house.rooms[rooms.0].sleeper.name
  both = "{first},{house.rooms[rooms.1].sleeper.name}"
  _ = keep_awake(house, both) catch :repeated(_) | :no_way { return first }
  both
}

test "with somebody awake, the game still does what its printed charts foretell" (
  seed: Int,
  level: Level,
  whims: List<Action>,
  rooms: (RoomId, RoomId),
) {
  _ = play_with_referee(seed, level, whims, awake_names(seed, rooms))
}

test "with somebody awake, the hints and the recap are still what the charts lead to" (
  seed: Int,
  level: Level,
  whims: List<Action>,
  rooms: (RoomId, RoomId),
) {
  _ = play_with_coach(seed, level, whims, awake_names(seed, rooms))
}

// The routes between the nudges may wait, cross, gain ground or be heard.
test "the hints and the recap count the nudges since the player last gained ground" (
  seed: Int,
  level: Level,
  bouts: [(RoomId, RoomId, Action); 5],
  rooms: (RoomId, RoomId),
) {
  whims = bouts.flat_map(((one, other, action)) => [Action.nudge(one), Action.nudge(other), action])
  _ = play_with_coach(seed, level, whims, awake_names(seed, rooms), spacing: 1)
}

test "the coach sees every kind of incident" {
  whims = [Action.creep([:step(:b), :step(:b), :step(:b), :step(:b)]); 10]
  recapped = List.filled_by(6, seed => play_with_coach(seed, :bold, whims)).join("\n")
  expect ["Pip was heard.", "Pip nudged", "You were heard.", "fell most"].all(
    sight => recapped.contains(sight)
  )
}

test "Pip goes home when nothing can stop that, though a nudge would gain more steps" {
  lines = "a..a,a.aa,aa.a,aa..,nudge cook,.,aaaa,abbb,nudge rover,bbb,..bb,aaa,...a,aaaa,.a.a,aa.a,"
    + "abbb,.,bbbb,...a,aaaa,aa"
  expect last_reply(146, :bold, lines).last_items(2)
    == [story.tell_ending(:won_by(:rival)), ending_prompt]
}

test "of two ways home, Pip takes the one that no nudge can expose" {
  lines = "aa,.aaa,aab,bbbb,bbaa,bb,a.aa,aaa,a..a,aa.a,ab,.bbb,b,bbaa,a,nudge nana"
  expect last_reply(517, :bold, lines).last_items(2)
    == [story.tell_ending(:won_by(:rival)), ending_prompt]
}

test "Pip nudges a player who would otherwise be sure to win on the next turn" {
  lines = "aaaa,aaab,bbbb,bbba,nudge rover,aaaa,bbba,nudge mum,a.aa,aaaa,aa,bbba,aaaa,aaaa"
  expect last_reply(8, :bold, lines).any(line => line.contains("You scurry"))
}

test "sly Pip risks a nudge when the careful route is sure to lose" {
  lines = "bbbb,aaaa,bbbb,.bbb,aaaa,a,aaaa,aa,nudge rover,aaaa,a.aa,aaa,.bbb,bb,bb"
  expect last_reply(9, :sly, lines).last_items(2) == [story.tell_ending(:tie), ending_prompt]
}

test "sly Pip steps on boldly after six turns that gain no ground" {
  var game = Game.new(1721, :sly, "dad,uncle"), lines = List<Text>()
  for _ in 0..26 { lines += game.respond(".") }
  steps = lines.filter(line => line.starts_with("Beat ") and not line.ends_with("Pip: still"))
  beats = steps.filter_map(line => line.words().get(1)?.to_int())
  expect beats.first_where(beat => beat > 54) == 82 and beats.last() == 102
  expect game.history.race.ending() == :won_by(:rival)
}

// Pip is held up on each of these nights. The player nudges or moves once in five turns, which may
// set Pip back or draw a nudge.
test "Pip only plays at another level when it's sly, and its last six turns gained no ground" (
  whims: [Action; 6],
) {
  (seed, awake) = each((1721, "dad,uncle"), (2480, "cook"), (125, "mum,cook"))
  level = each(Level.all)
  var game = Game.new(seed, level, awake), starts = List<Int>()
  for turn in 0..30 {
    action = if turn % 5 == 4 { whims[turn / 5] } else { Action.creep([Move.wait; 4]) }
    if action is :nudge(room) and game.history.race.house.rooms[room].is_awake { continue }
    halfway = game.history.race.after(action)
    if game.has_ending() or halfway.ending() is not none { break }

    // Each of Pip's turns ends where the next starts.
    starts.push(halfway.rival.place.distance)
    is_stalled = starts.size >= 7 and starts.last_items(7).reversed().is_sorted()
    _ = game.respond(spell(action, game.history.race.house))
    expect game.history.turns.last()?.answer
      == computer.choose(halfway, if level is :sly and is_stalled { :bold } else { level })
  }
}

test "a hint gives an action and both best finishes, and allows for Pip's level" {
  expect last_reply(7, :bold, "hint") == ["Hint: bbbb (best finish: you 47, Pip 54)", move_prompt]
  expect last_reply(4, :drowsy, "hint") == ["Hint: aa.a (best finish: you 50, Pip 50)", move_prompt]
  expect last_reply(4, :sly, " Hint ") == ["Hint: aa.. (best finish: you 50, Pip 50)", move_prompt]
}

// The first test in sessions.tests pins this recap's six lines.
test "a recap is the same if no hint was asked for, and only the prompt follows it" {
  reply = last_reply(7, :bold, ".aaa,aaaa,nudge uncle,recap")
  expect reply == last_reply(7, :bold, "hint,recap,undo,.aaa,hint,aaaa,nudge uncle,recap")
  expect reply[6..] == [move_prompt]
}

test "going back says so, and then shows what look did before that turn" {
  reply = last_reply(7, :bold, each(".aaa,nudge dad,undo", ".aaa,nudge dad,bb,retry 2"))
  expect reply[0] == "Back to just before turn 2."
  expect reply[1..] == last_reply(7, :bold, ".aaa,look")
}

test "only a turn that has been played, and not forgotten, can be gone back to" {
  (lines, line) = each(
    ("look", "undo"),
    ("look", "retry 1"),
    ("a,undo", "undo"),
    ("a,a,retry 2", "retry 2"),
    ("a,a", each("retry", "retry 0", "retry -1", "retry 3", "retry -9223372036854775808")),
  )

  var game = Game.new(7, :bold)
  _ = type_lines(edit game, lines)
  before = copy game
  expect game.respond(line) == ["There's no such turn to go back to.", move_prompt]
    and game == before
}

type Step = act(Action) | undo | retry(TurnNumber) | hint | recap
type TurnNumber = Int where 0 <= it <= 5
type Steps = List<Step> where it.size <= 24

test "a game is the same as one in which only the remaining turns were typed" (
  seed: Int,
  level: Level,
  steps: Steps,
) {
  var game = Game.new(seed, level), remaining = List<Text>()
  for step in steps {
    line = match step {
      :act(action) => spell(action, game.history.race.house)
      :undo => "undo"
      :retry(number) => "retry {number}"
      :hint => "hint"
      :recap => "recap"
    }

    was_racing = not game.has_ending()
    _ = game.respond(line)
    match step {
      :act(_) => if was_racing { remaining.push(line) }
      :undo => _ = remaining.pop()
      :retry(number) => if number >= 1 { remaining.truncate(number - 1) }
      :hint | :recap => {}
    }
  }

  var direct = Game.new(seed, level)
  for line in remaining { _ = direct.respond(line) }
  expect game == direct
}

test "after the ending, any line but the five is told that the race is over" {
  var game = lost_game()
  line = each("", "look", "hint", "aa", "nudge dad", "try a", "try", "aaaaa", "nudge pip", "undo 1")
  expect game.respond(line) == ["The race is over.", "What now? (recap, undo, retry N, or quit)"]
  expect game == lost_game()
}

test "after the ending, recap, help and a retry of no turn leave it as it is" {
  var game = lost_game()
  expect game.respond("recap").last() == ending_prompt
  expect game.respond(each("help", "?")) == help_lines() + ["", ending_prompt]
  expect game.respond(each("retry", "retry 99"))
    == ["There's no such turn to go back to.", ending_prompt]
  expect game == lost_game()
  expect game.respond(each("quit", "q")) == ["You tiptoe back to bed. Good night."]
    and game.has_quit
}

test "a nudge to somebody who's awake costs no turn, and after the ending the race is just over" {
  var game = Game.new(7, :bold, "dad")
  line = each("nudge dad", "try nudge Dad")
  expect game.respond(line) == ["Dad is already awake.", move_prompt]
  expect game == Game.new(7, :bold, "dad")

  _ = play_to_end(edit game, :keeping_still)
  expect game.respond(line) == ["The race is over.", ending_prompt]
}

test "going back from the ending resumes the race" {
  var game = lost_game()
  expect game.respond("undo").last() == move_prompt
  expect game.respond(".").last() == ending_prompt and game == lost_game()
  expect game.respond("retry 1").last() == move_prompt and game == Game.new(7, :bold)
}
