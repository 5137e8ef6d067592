import ./builder { build_house }
import ./course { Move, Place }
import ./fixtures { child_at, forward, grandpas_house, midstride, silent_house }
import ./house { House, RoomId, Side }
import ./night { keep_awake }
import ./race { Child, Ending }

test "it waits for a snore, and then hurries" {
  expect choose(Race { house: grandpas_house(4) }, each(Level.all))
    == :creep([:wait, forward, forward, forward])
}

test "it picks its room by what lies beyond this turn" {
  side = each(Side.all)
  var house = silent_house(0)
  house.rooms[1 - Int(side)].creaks[4] = 9
  expect choose(Race { house }, :bold) == :creep([Move.step(side); 4])
}

// Grandpa's snore begins on beat 6, so a nudge to him would uncover the player's next step.
test "it nudges a child who is about to win" {
  race = midstride(grandpas_house(4), beat: 6, player_at: 40, rival_at: 35)
  expect choose(race, each(:bold, :sly)) == :nudge(0)
}

test "in the room of somebody who's awake, it nudges the neighbor whose snore is the cover" {
  var race = midstride(grandpas_house(4), beat: 6, player_at: 40, rival_at: 35)
  race.house.rooms[0].creaks = [2; 6]
  race.house.rooms[1].rhythm = race.house.rooms[0].rhythm
  race.house = race.house.with_awake([0])
  expect choose(race, each(:bold, :sly)) == :nudge(1)
}

test "it doesn't nudge when it can get home first" {
  race = midstride(grandpas_house(4), beat: 6, player_at: 40, rival_at: 41)
  expect choose(race, each(Level.all)) == :creep([forward, :wait, :wait, :wait])
}

test "when drowsy, it neither nudges nor takes four steps in a turn" {
  race = midstride(grandpas_house(4), beat: 6, player_at: 40, rival_at: 35)
  expect choose(race, :drowsy) is :creep(_)
  expect choose(Race { house: silent_house(0) }, :drowsy)
    == :creep([forward, forward, forward, :wait])
}

test "when sly, it won't stake five boards on the first beat of a snore" {
  var house = grandpas_house(0)
  house.rooms[0].creaks = [4; 6]
  house.rooms[1].creaks = [9; 6]
  race = Race { house, beat: 14, rival: child_at(5) }
  expect choose(race, :bold) == :creep([:wait, :wait, forward, forward])
  expect choose(race, :sly) == :creep([:wait, :wait, :wait, forward])
}

test "it's only ever heard just after a nudge" (seed: Int, level: Level, actions: List<Action>) {
  var race = Race { house: build_house(seed) }
  for action in actions {
    if race.ending() is not none { break }
    var events = race.play(action)
    if action is :nudge(_) { events.clear() }
    if race.ending() is none { events += race.play(choose(race, level)) }
    expect not events.any(event => event.who == :rival and event.outcome is :heard(_))
  }
}

test "it gets home if it's left alone" (seed: Int, level: Level) {
  expect left_alone(build_house(seed), level, until: 200).ending() == :won_by(:rival)
}

test "when drowsy or bold, it also gets home with somebody awake" (
  seed: Int,
  one: RoomId,
  other: RoomId,
) {
  usual = build_house(seed)
  names = Set.of([one, other]).map(room => usual.rooms[room].sleeper.name).join(",")
  house = keep_awake(usual, names) catch :no_way { return }
  expect left_alone(house, each(:drowsy, :bold), until: 1000).ending() == :won_by(:rival)
}

// Mum's first board is only covered on the last two beats of Pip's turns, where a nudge to Auntie
// or Rover would expose the step.
test "for as long as it plays as sly, it waits if its only cover could always be nudged away" {
  house = keep_awake(build_house(125), "mum,cook")
  expect left_alone(house, :sly, until: 1000).rival.place.distance == 33
  expect left_alone(house.nudged(4).nudged(4), :sly, until: 1000).ending() == :won_by(:rival)
}

fn left_alone(house: House, level: Level, until: Int) -> Race {
  var race = Race { house }
  while race.ending() is none and race.beat < until {
    _ = race.play(
      if race.chooser() is :rival { choose(race, level) } else { :creep([Move.wait; 4]) }
    )
  }

  race
}

// Every route that the level allows, whether or not it's quiet, and every nudge that exposes.
fn allowed_actions(race: Race, level: Level) -> List<Action> {
  var actions = List<Action>()
  moves = [Move.wait, forward, Move.step(:b)]
  for number in 0..81 {
    route = [moves[number % 3], moves[number / 3 % 3], moves[number / 9 % 3], moves[number / 27]]
    if route.count(move => move != :wait) <= level.max_steps { actions.push(:creep(route)) }
  }

  if level.nudges {
    actions += exposing_nudges(race).map(room => Action.nudge(room))
  }

  actions
}

// Whether this action wins before the chooser's next turn. It finds out by playing every answer.
fn wins_against_every_answer(race: Race, action: Action) -> Bool {
  victory = Ending.won_by(race.chooser())
  next = race.after(action)
  if next.ending() is some(ending) { return ending == victory }
  allowed_actions(next, :bold).all(answer => next.after(answer).ending() == victory)
}

fn loses_to_some_answer(race: Race, action: Action) -> Bool {
  next = race.after(action)
  if next.ending() is some(ending) { return ending == :won_by(race.chooser().other()) }
  allowed_actions(next, :bold).any(answer => wins_against_every_answer(next, answer))
}

// It's the rival's choice, and the player is walking on along one room.
fn finishes(seed: Int, turn: u8, player_side: Side, rival_side: Side) -> List<Race> {
  house = build_house(seed)
  var races = List<Race>()
  for player_at in 36..40 {
    for rival_at in 37..41 {
      races.push(Race {
        house,
        beat: 4 * Int(turn) + 2,
        player: Child {
          place: Place { distance: player_at, side: player_side },
          plan: [Move.step(player_side); 2],
        },
        rival: Child { place: Place { distance: rival_at, side: rival_side } },
      })
    }
  }

  races
}

test "it never passes up a sure win" (seed: Int, turn: u8, sides: (Side, Side), level: Level) {
  for race in finishes(seed, turn, sides.0, sides.1) {
    if allowed_actions(race, level).any(action => wins_against_every_answer(race, action)) {
      expect wins_against_every_answer(race, choose(race, level))
    }
  }
}

test "it only leaves the player a sure win if it has to" (
  seed: Int,
  turn: u8,
  sides: (Side, Side),
  level: Level,
) {
  for race in finishes(seed, turn, sides.0, sides.1) {
    if loses_to_some_answer(race, choose(race, level)) {
      expect allowed_actions(race, level).all(action => loses_to_some_answer(race, action))
    }
  }
}
