// Tells the player what has happened, and what's about to.
import ./course { Outcome, Place, finish_distance, pantry_distance, steps_per_floor }
import ./finish { Finishes }
import ./house { Board, House, RoomId, Sleeper }
import ./names { child_name, landing_names }
import ./race { Ending, Event, Race, Who }
import ./rhythm { Beat }

// A line for each beat, with the children side by side, and a remark below it on anything notable.
pub fn tell_events(events: [Event], house: House) -> List<Text> {
  var lines = List<Text>()
  for together in events.chunks_by(event => event.beat) {
    columns = together.map(event => {
      "{child_name(event.who)}: {tell_outcome(event.outcome, house, event.beat)}".pad_end(34)
    })

    lines.push(beat_line(together[0].beat, columns.join("").trim_end()))
    lines += together.filter_map(event => remark(event, house))
  }

  lines
}

pub fn beat_line(beat: Beat, text: Str) -> Text { "Beat {beat} ".pad_end(9) + text }

pub fn tell_outcome(outcome: Outcome, house: House, beat: Beat) -> Text {
  match outcome {
    :stayed => "still"
    :quiet(onto) => {
      board = onto.board() else return "safe at the {landing_name(onto)}"
      if house.creak(board) == 0 { return "not a sound" }
      "creak {house.creak(board)} under snore {house.snoring(board.room, beat)}"
    }
    :heard(onto) => {
      board = creaky_board(onto)
      "CREAK {house.creak(board)} over snore {house.snoring(board.room, beat)}!"
    }
  }
}

fn remark(event: Event, house: House) -> Text? {
  is_player = event.who is :player
  match event.outcome {
    :heard(onto) => {
      retreat = if is_player { "You scurry" } else { "Pip scurries" }
      sleeper = house.rooms[creaky_board(onto).room].sleeper
      "  {stirring(sleeper)} {retreat} back to the {landing_name(onto.last_landing())}."
    }
    :quiet(onto) if onto.distance == pantry_distance => if is_player {
      "  You grab a biscuit! Now climb the chart, whose boards turn to face you."
    } else {
      "  Pip grabs a biscuit and turns for home."
    }
    :quiet(_) | :stayed => none
  }
}

table stirring(sleeper: Sleeper) -> Str {
  :grandpa => "\"Who goes there?\" barks Grandpa."
  :nana    => "\"Is that you, dear?\" calls Nana."
  :uncle   => "\"Burglars!\" mumbles Uncle."
  :auntie  => "Auntie lifts her eye mask."
  :mum     => "\"Bed. Now,\" says Mum."
  :dad     => "Dad gropes for the lamp."
  :cook    => "\"Mice again!\" growls Cook."
  :rover   => "Rover pricks up one ear."
}

pub fn tell_nudge(who: Who, house: House, room: RoomId) -> Text {
  nudger = if who is :player { "You nudge" } else { "Pip nudges" }
  "  {nudger} {house.rooms[room].sleeper.title}, whose snores now come a beat later."
}

pub fn tell_standings(race: Race) -> Text {
  "Steps to go: you {steps_to_go(race.player.place)}, Pip {steps_to_go(race.rival.place)}."
}

pub fn tell_finishes(finishes: Finishes) -> Text { "you {finishes.player}, Pip {finishes.rival}" }

fn steps_to_go(place: Place) -> Text {
  goal = Place { distance: if place.is_returning() { finish_distance } else { pantry_distance } }
  "{goal.distance - place.distance} to the {landing_name(goal)}"
}

// The steps that the rival has committed to, which a nudge might expose.
pub fn tell_midstride(race: Race) -> Text {
  var steps = List<Text>()
  for ahead, outcome in race.rival.rehearse(race.house, race.beat) {
    if outcome is :quiet(onto) | :heard(onto) {
      steps.push("{place_name(onto, race.house)} on beat {race.beat + ahead}")
    }
  }

  if steps.is_empty() { return "Pip is keeping still." }
  "Pip is in midstride: {steps.join(", ")}."
}

fn place_name(place: Place, house: House) -> Text {
  board = place.board() else return "the {landing_name(place)}"
  "{house.rooms[board.room].sleeper.title}'s {house.creak(board)}"
}

pub table tell_ending(ending: Ending) -> Str {
  :won_by(:player) => "You dive under the blankets with your biscuit. You win!"
  :won_by(:rival)  => "From the attic comes a small, smug crunch. Pip wins!"
  :tie             => "You tumble into the attic together. It's a tie!"
}

fn landing_name(landing: Place) -> Text { landing_names[landing.depth() / steps_per_floor] }

fn creaky_board(heard_at: Place) -> Board { heard_at.board() else panic("a landing never creaks") }
