// A game as the player meets it: a line comes in, and lines go out.
import ./builder { build_house }
import ./chart { chart, sleeper_chart }
import ./command { parse_command, spell }
import ./computer { Level }
import ./finish { best_finishes }
import ./hint { hint }
import ./history { History }
import ./night { keep_awake }
import ./preview { preview }
import ./race { Race }
import ./recap { recap }
import ./round { awaits_player, has_same_awake, play_round }
import ./story

part game_proofs

const help: Str = embed "help.txt"
const move_prompt = "Your move? (such as aa.b, nudge NAME, try aa.b, or help)"
const ending_prompt = "What now? (recap, undo, retry N, or quit)"
const race_is_over = "The race is over."

pub type Game { pub readonly history: History, level: Level, pub readonly has_quit: Bool = false }
  claim @history.race.house.is_playable()
  claim if @history.race.ending() is none { awaits_player(@history.race) }
  claim every turn in @history.turns { has_same_awake(turn.before, @history.race) }

  // Play can resume from before any turn.
  claim every turn in @history.turns {
    turn.before.house.is_playable() and turn.before.ending() is none and awaits_player(turn.before)
  }

pub fn Game.new(seed: Int, level: Level, awake: Str? = none) -> Game uses nothing {
  // Without any names, it's the seed's usual house, where nobody is awake.
  claim if awake is none {
    succeeds and result.history.race == Race { house: build_house(seed) }
  }

  // With names, it's the night that they ask for, unless that's refused.
  claim if awake is some(names) and keep_awake(build_house(seed), names) returns night {
    succeeds and result.history.race == Race { house: night }
  }

  usual = build_house(seed)
  house = if awake is some(names) { keep_awake(usual, names) } else { usual }
  Game { history: History(Race { house }), level }
}

pub fn Game.title(self, seed: Int) -> Text {
  title = "CREEPING UNDER THE SNORES, against {@level.name} Pip in house {seed}"
  awake = @history.race.house.rooms.filter(room => room.is_awake).map(room => room.sleeper.title)
  if awake.is_empty() { title } else { "{title}, with {awake.join(" and ")} awake" }
}

pub fn Game.has_ending(self) -> Bool { @history.race.ending() is not none }

pub fn Game.opening(self) -> List<Text> { help_lines() + @situation() }

pub fn Game.respond(edit self, line: Str) -> List<Text> uses nothing {
  require not @has_quit

  spec before = old self
  spec house = before.history.race.house
  spec played = before.history.turns.size

  // Only an action or going back changes the race. Hints, recaps, looking, trying and mistyping are
  // free.
  claim if not (parse_command(line, house) returns :act(_) | :undo | :retry(_)) {
    @history == before.history and @level == before.level
  }

  // Nobody wakes up or falls asleep during a game.
  claim has_same_awake(@history.race, before.history.race)

  // A turn keeps the game as it stood, and going back brings just that game back.
  claim if parse_command(line, house) returns :act(_) {
    if before.has_ending() {
      self == before
    } else {
      before.is_just_before(@history.turns.size, self)
    }
  }

  claim if parse_command(line, house) returns :undo {
    if played == 0 { self == before } else { @is_just_before(played, before) }
  }

  claim if parse_command(line, house) returns :retry(turn) {
    if turn is some(number) and 1 <= number <= played {
      @is_just_before(number, before)
    } else {
      self == before
    }
  }

  command = parse_command(line, @history.race.house) catch mistake {
    return [if @has_ending() { race_is_over } else { mistake.message() }, @prompt()]
  }

  match command {
    :act(_) | :preview(_) | :hint | :look if @has_ending() => [race_is_over, @prompt()]
    :act(action) => play_round(edit @history, action, @level) + @situation()
    :preview(action) => preview(@history.race, action) + [@prompt()]
    :hint => [@hint_line(), @prompt()]
    :recap => recap(@history, @level) + [@prompt()]
    :undo => @go_back(@history.turns.size)
    :retry(number) => @go_back(number)
    :look => @situation()
    :help => help_lines() + ["", @prompt()]
    :quit => {
      @has_quit = true
      ["You tiptoe back to bed. Good night."]
    }
  }
}

fn Game.prompt(self) -> Text {
  if @has_ending() { ending_prompt } else { move_prompt }
}

fn help_lines() -> List<Text> { help.lines().map(line => "{line}") }

fn Game.hint_line(self) -> Text {
  action = hint(@history, @level)
  finishes = story.tell_finishes(best_finishes(@history.race.after(action)))
  "Hint: {spell(action, @history.race.house)} (best finish: {finishes})"
}

fn Game.go_back(edit self, turn: Int?) -> List<Text> {
  if turn is some(number) and 1 <= number <= @history.turns.size {
    @history.go_back(number)
    return ["Back to just before turn {number}."] + @situation()
  }

  ["There's no such turn to go back to.", @prompt()]
}

fn Game.situation(self) -> List<Text> {
  race = @history.race
  if race.ending() is some(ending) { return ["", story.tell_ending(ending), @prompt()] }

  gap: List<Text> = [""]
  status: List<Text> = [story.tell_standings(race), story.tell_midstride(race), @prompt()]
  gap + sleeper_chart(race) + gap + chart(race) + gap + status
}
