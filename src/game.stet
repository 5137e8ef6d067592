// A game as the player meets it: a line comes in, and lines go out.
import ./builder { build_house }
import ./chart { chart, sleeper_chart }
import ./chorus { choruses_lead_home }
import ./command { parse_command, spell }
import ./computer { Level }
import ./finish { best_finishes }
import ./hint { hint }
import ./history { History }
import ./house { room_count }
import ./night { keep_awake }
import ./preview { preview }
import ./race { Action, Race, Who, beats_between_choices, beats_per_turn, was_heard }
import ./recap { recap }
import ./rhythm { Beat }
import ./rules { can_get_home }
import ./story
import ./way_home { has_way_home, longest_way_beats, patient_beats, steady_rooms_lead_home }

const help: Str = embed "help.txt"
const move_prompt = "Your move? (such as aa.b, nudge NAME, try aa.b, or help)"
const ending_prompt = "What now? (recap, undo, retry N, or quit)"
const race_is_over = "The race is over."

pub type Game { history: History, level: Level, pub readonly has_quit: Bool = false }
  claim @history.race.house.is_playable()
  claim if @history.race.ending() is none { awaits_player(@history.race) }
  claim every turn in @history.turns { has_same_awake(turn.before, @history.race) }

  // Play can resume from before any turn.
  claim every turn in @history.turns {
    turn.before.house.is_playable() and turn.before.ending() is none and awaits_player(turn.before)
  }

spec fn has_same_awake(one: Race, other: Race) -> Bool {
  every room in 0..room_count {
    one.house.rooms[room].is_awake == other.house.rooms[room].is_awake
  }
}

// Between lines it's the player's choice, and the rest of Pip's turn is covered by the snores.
spec fn awaits_player(race: Race) -> Bool {
  race.beat % beats_per_turn == 0
    and race.player.plan.is_empty()
    and race.rival.plan.size <= beats_between_choices
    and race.is_safe(:rival)
}

// Whether this is all of the game as it stood just before that turn of the later one.
spec fn Game.is_just_before(self, turn: Int, later: Game) -> Bool {
  1 <= turn <= later.history.turns.size
    and @history.race == later.history.turns[turn - 1].before
    and @history.turns == later.history.turns[..turn - 1]
    and @level == later.level
    and @has_quit == later.has_quit
}

// Whatever has been typed so far, both children have a quiet way to the pantry and back.
pub proof fn there_is_always_a_way_home(game: Game, who: Who) {
  spec race = game.history.race

  require not race.house.has_somebody_awake(), Beat.of(race.beat + patient_beats) is not none

  claim has_way_home(race.house, race.child(who).place, race.beat)

  steady_rooms_lead_home(race.house, race.child(who).place, race.beat)
}

// The same goes for a night with somebody awake, though the waits may be longer.
pub proof fn lying_awake_leaves_a_way_home(game: Game, who: Who) {
  spec race = game.history.race
  spec until = race.beat + longest_way_beats

  require race.house.has_somebody_awake(), Beat.of(until) is not none

  claim can_get_home(race.house, race.child(who).place, race.beat, until)

  choruses_lead_home(race.house, race.child(who).place, race.beat, until)
}

// A player who takes the hint isn't heard in either half of the turn, whatever Pip's level lets it
// do.
pub proof fn the_hint_is_never_heard(game: Game, answer: Action) {
  require not game.has_ending(), game.level.nudges or answer is :creep(_)

  claim if hint(game.history, game.level) returns action
      and game.history.race.events_of(action) returns events {
    not was_heard(events, :player)
  }

  claim if hint(game.history, game.level) returns action
      and game.history.race.after(action) returns halfway
      and halfway.ending() is none
      and halfway.events_of(answer) returns events {
    not was_heard(events, :player)
  }
}

// However many turns are played after it, going back to a turn gives the game as it stood then.
pub proof fn later_turns_are_forgotten(early: Game, turn: Int, game: Game, next: Game, back: Game) {
  require early.is_just_before(turn, game), game.is_just_before(next.history.turns.size, next)

  claim early.is_just_before(turn, next)
  claim if back.is_just_before(turn, next) { back == early }
}

pub fn Game.new(seed: Int, level: Level, awake: Str? = none) -> Game uses nothing {
  // Without any names, it's the seed's usual house, where nobody is awake.
  claim if awake is none {
    succeeds and result.history.race == Race { house: build_house(seed) }
  }

  // With names, it's the night that they ask for, unless that's refused.
  claim if awake is some(names) and keep_awake(build_house(seed), names) returns night {
    succeeds and result.history.race == Race { house: night }
  }

  usual = build_house(seed)
  house = if awake is some(names) { keep_awake(usual, names) } else { usual }
  Game { history: History(Race { house }), level }
}

pub fn Game.title(self, seed: Int) -> Text {
  title = "CREEPING UNDER THE SNORES, against {@level.name} Pip in house {seed}"
  awake = @history.race.house.rooms.filter(room => room.is_awake).map(room => room.sleeper.title)
  if awake.is_empty() { title } else { "{title}, with {awake.join(" and ")} awake" }
}

pub fn Game.has_ending(self) -> Bool { @history.race.ending() is not none }

pub fn Game.opening(self) -> List<Text> { help_lines() + @situation() }

pub fn Game.respond(edit self, line: Str) -> List<Text> uses nothing {
  require not @has_quit

  spec before = old self
  spec house = before.history.race.house
  spec played = before.history.turns.size

  // Only an action or going back changes the race. Hints, recaps, looking, trying and mistyping are
  // free.
  claim if not (parse_command(line, house) returns :act(_) | :undo | :retry(_)) {
    @history == before.history and @level == before.level
  }

  // Nobody wakes up or falls asleep during a game.
  claim has_same_awake(@history.race, before.history.race)

  // A turn keeps the game as it stood, and going back brings just that game back.
  claim if parse_command(line, house) returns :act(_) {
    if before.has_ending() {
      self == before
    } else {
      before.is_just_before(@history.turns.size, self)
    }
  }

  claim if parse_command(line, house) returns :undo {
    if played == 0 { self == before } else { @is_just_before(played, before) }
  }

  claim if parse_command(line, house) returns :retry(turn) {
    if turn is some(number) and 1 <= number <= played {
      @is_just_before(number, before)
    } else {
      self == before
    }
  }

  command = parse_command(line, @history.race.house) catch mistake {
    return [if @has_ending() { race_is_over } else { mistake.message() }, @prompt()]
  }

  match command {
    :act(_) | :preview(_) | :hint | :look if @has_ending() => [race_is_over, @prompt()]
    :act(action) => @play_round(action)
    :preview(action) => preview(@history.race, action) + [@prompt()]
    :hint => [@hint_line(), @prompt()]
    :recap => recap(@history, @level) + [@prompt()]
    :undo => @go_back(@history.turns.size)
    :retry(number) => @go_back(number)
    :look => @situation()
    :help => help_lines() + ["", @prompt()]
    :quit => {
      @has_quit = true
      ["You tiptoe back to bed. Good night."]
    }
  }
}

fn Game.prompt(self) -> Text {
  if @has_ending() { ending_prompt } else { move_prompt }
}

fn help_lines() -> List<Text> { help.lines().map(line => "{line}") }

fn Game.hint_line(self) -> Text {
  action = hint(@history, @level)
  finishes = story.tell_finishes(best_finishes(@history.race.after(action)))
  "Hint: {spell(action, @history.race.house)} (best finish: {finishes})"
}

// Turns are numbered from 1.
fn Game.go_back(edit self, turn: Int?) -> List<Text> {
  if turn is some(number) and 1 <= number <= @history.turns.size {
    @history.go_back(number)
    return ["Back to just before turn {number}."] + @situation()
  }

  ["There's no such turn to go back to.", @prompt()]
}

fn Game.play_round(edit self, action: Action) -> List<Text> {
  require not @has_ending()

  claim has_same_awake(@history.race, old @history.race)

  // Pip never loses ground unless the player nudges.
  claim if action is :creep(_) {
    @history.race.rival.place.distance >= old @history.race.rival.place.distance
  }

  // Once the player's action has ended the race, nothing more is played.
  spec halfway = (old @history.race).after(action)
  claim if halfway.ending() is not none { @history.race == halfway }

  var lines = play(edit @history, action)
  if @history.race.ending() is none {
    answer = computer.choose(@history.race, @level.after(@history))
    lines += play(edit @history, answer)
  }

  lines + @situation()
}

fn play(edit history: History, action: Action) -> List<Text> {
  var lines = List<Text>()
  if action is :nudge(room) {
    lines.push(story.tell_nudge(history.race.chooser(), history.race.house, room))
  }

  events = history.play(action)
  lines + story.tell_events(events, history.race.house)
}

fn Game.situation(self) -> List<Text> {
  race = @history.race
  if race.ending() is some(ending) { return ["", story.tell_ending(ending), @prompt()] }

  gap: List<Text> = [""]
  status: List<Text> = [story.tell_standings(race), story.tell_midstride(race), @prompt()]
  gap + sleeper_chart(race) + gap + chart(race) + gap + status
}
