// How Pip plays in whole games: at the finish, and when it's held up.
import ./command { spell }
import ./computer { Level }
import ./course { Move }
import ./game { Game }
import ./playing { last_reply }
import ./race { Action }
import ./referee { ending_prompt }
import ./story

test "Pip goes home when nothing can stop that, though a nudge would gain more steps" {
  lines = "a..a,a.aa,aa.a,aa..,nudge cook,.,aaaa,abbb,nudge rover,bbb,..bb,aaa,...a,aaaa,.a.a,aa.a,"
    + "abbb,.,bbbb,...a,aaaa,aa"
  expect last_reply(146, :bold, lines).last_items(2)
    == [story.tell_ending(:won_by(:rival)), ending_prompt]
}

test "of two ways home, Pip takes the one that no nudge can expose" {
  lines = "aa,.aaa,aab,bbbb,bbaa,bb,a.aa,aaa,a..a,aa.a,ab,.bbb,b,bbaa,a,nudge nana"
  expect last_reply(517, :bold, lines).last_items(2)
    == [story.tell_ending(:won_by(:rival)), ending_prompt]
}

test "Pip nudges a player who would otherwise be sure to win on the next turn" {
  lines = "aaaa,aaab,bbbb,bbba,nudge rover,aaaa,bbba,nudge mum,a.aa,aaaa,aa,bbba,aaaa,aaaa"
  expect last_reply(8, :bold, lines).any(line => line.contains("You scurry"))
}

test "sly Pip risks a nudge when the careful route is sure to lose" {
  lines = "bbbb,aaaa,bbbb,.bbb,aaaa,a,aaaa,aa,nudge rover,aaaa,a.aa,aaa,.bbb,bb,bb"
  expect last_reply(9, :sly, lines).last_items(2) == [story.tell_ending(:tie), ending_prompt]
}

test "sly Pip steps on boldly after six turns that gain no ground" {
  var game = Game.new(1721, :sly, "dad,uncle"), lines = List<Text>()
  for _ in 0..26 { lines += game.respond(".") }
  steps = lines.filter(line => line.starts_with("Beat ") and not line.ends_with("Pip: still"))
  beats = steps.filter_map(line => line.words().get(1)?.to_int())
  expect beats.first_where(beat => beat > 54) == 82 and beats.last() == 102
  expect game.history.race.ending() == :won_by(:rival)
}

// Pip is held up on each of these nights. The player nudges or moves once in five turns, which may
// set Pip back or draw a nudge.
test "Pip only plays at another level when it's sly, and its last six turns gained no ground" (
  whims: [Action; 6],
) {
  (seed, awake) = each((1721, "dad,uncle"), (2480, "cook"), (125, "mum,cook"))
  level = each(Level.all)
  var game = Game.new(seed, level, awake), starts = List<Int>()
  for turn in 0..30 {
    action = if turn % 5 == 4 { whims[turn / 5] } else { Action.creep([Move.wait; 4]) }
    if action is :nudge(room) and game.history.race.house.rooms[room].is_awake { continue }
    halfway = game.history.race.after(action)
    if game.has_ending() or halfway.ending() is not none { break }

    // Each of Pip's turns ends where the next starts.
    starts.push(halfway.rival.place.distance)
    is_stalled = starts.size >= 7 and starts.last_items(7).reversed().is_sorted()
    _ = game.respond(spell(action, game.history.race.house))
    expect game.history.turns.last()?.answer
      == computer.choose(halfway, if level is :sly and is_stalled { :bold } else { level })
  }
}
