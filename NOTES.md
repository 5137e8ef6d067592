# Notes

## Open questions
- **Should Pip give up nudging a player who keeps walking into its nudges?** It doesn't, since the
  ticket leaves bold Pip's play as it is. So on a few nights a player who never nudges can still keep
  a race going, by being heard again and again. In `6 --awake nana,auntie`, play `bbbb`, `aa.a`,
  `abbb`, `aa`, `bb`, `aaaa`, `bb`, `aa` and `...a`, and then `aaa` and `...b` by turns. Pip spends
  on a nudge every turn in which it could gain ground. Rule 15 is read as being about a player who
  keeps still, which ends that race, as taking the hints does. To cover every player, Pip would need
  a limit on its nudges, like the hint's.

## Rules that must always hold
1. My step is heard exactly when its creak is louder than the combined snoring in that room on that
   beat.
2. If I'm heard, I go back to the last landing that I reached. Nothing else ever sets me back, in
   the race that remains after any `undo` or `retry`.
3. In that race, the printed snore forecast holds until somebody nudges a sleeper.
4. A nudge delays that sleeper's rhythm by one beat, and changes nothing else in the house.
5. The computer never chooses a route that it already knows will be heard.
6. A seed always builds the same house, whose sleepers all snore on different cycles.
7. There's always a quiet way to the pantry and back, however the sleepers have been nudged so far.
8. If I play the hint, I'm not heard on that turn, whatever Pip does.
9. After going back, the game goes on exactly as if the forgotten turns had never been typed.
10. Asking for a hint or a recap never changes the race.
11. Somebody who's awake adds nothing to any room's snoring, on any beat.
12. Keeping somebody awake changes no board, and nobody else's rhythm.
13. Without `--awake`, nobody is awake, and that option makes no difference to the game.
14. If I play every hint, the race ends.
15. Once I stop nudging, the race ends even if I never move, at every level and on every night that's
    played. See the open question for a player who keeps being heard.

## Other rules
- The second child is always the computer.
- A turn is four beats on one shared clock, and the two children's turns start two beats apart.
- The player starts on beat 0, and Pip on beat 2. Getting home on the same beat is a tie.
- A house has three floors, each with two rooms of six boards, and a sleeper in each room.
- A snore is at full volume in its own room, and at half, rounded down, in the rooms beside, above
  and below.
- One room on each floor has a board that its own sleeper can't cover alone.
- The attic and the pantry count as landings. Waiting, and stepping onto a landing, are silent.
- Nobody steps backward, and the children can share a board.
- Crossing to the other room is a step onto the board alongside, and is judged in that room.
- A turn of fewer than four moves is filled out with waits. Being heard forfeits the rest of a turn.
- A sleeper who hears a step keeps the same rhythm.
- A nudge takes the whole turn. Anyone who's asleep can be nudged from anywhere, any number of times.
- A nudge slides the whole rhythm, so one that comes just after a snore makes it last a beat longer.
- There's no draw, and no limit on beats. The same nudges can send Pip back forever.
- Each child sees the other's committed moves, and twelve beats of snores.
- The computer only nudges to have the player heard. It has no randomness.
- The computer always takes a win that it can finish this turn and that nothing can stop. If its
  level allows, it keeps the player from having such a win on the next turn, but not by a nudge that
  has nobody heard.
- Once the player has reached the pantry, the chart lists each room's boards in reverse, so that they
  still read from left to right. Its heading shows the last two digits of each beat.
- `try` shows no beat after the race would end, and says so if Pip's committed steps would end it.
  It says nothing of the moves that Pip has yet to choose, which may still win or tie.
- During the race, a blank line shows the chart again. A line that isn't understood costs nothing.
- A child's best finish is the earliest beat on which they could be home, if nobody nudged again.
  They see out the turn that they're in, with its waits and any setback, and then move quietly, up
  to a step a beat, whatever Pip's level. Pip waits out beats 0 and 1. For a child who is home, it's
  the beat of arrival. The player's lead is Pip's best finish minus their own.
- A route is safe if it's quiet and no nudge halfway through could expose it. Against drowsy Pip,
  or if the race will be over before Pip could nudge, every quiet route is safe.
- The hint's route is the safe one with the earliest best finish. Ties go to the one that ends
  furthest along, then to the fewest steps, then to dictionary order, with dot before a before b.
- That route is the hint if it gets the player home within the turn, and before Pip's best finish.
  Otherwise a nudge that leaves a greater lead is, whether or not it exposes Pip. Of those it's the
  one with the greatest lead, and on a tie the sleeper highest on the chart.
- But if Pip's committed steps would win against that route, and some nudges would stop them, the
  hint is one of those nudges, picked in the same way, even if the route would leave a greater lead.
- A child's turn gains ground if they end it further along the way to the pantry and back than they
  began it, even if that ground had been lost before. Crossing to the other room gains none.
- Once the player has nudged five times since their last turn that gained ground, or since the start,
  the hint is always its route, even if Pip then wins. Every nudge that's played counts, hinted or not.
- Whenever Pip has had at least six turns, and none of the last six gained ground, sly Pip chooses
  just as bold Pip would. Beats 0 and 1 aren't a turn.
- A hint shows both best finishes as they'd be once the player was committed to it.
- A recap has row 0 for the start, and a row for each turn: what was played, the hint before it,
  both best finishes where play then stopped, and who was heard or nudged by Pip, in the order told.
  If the lead ever fell from one row to the next, it names the greatest fall, the earliest on a tie.
- `retry N` goes back to just before turn N, and `undo` to just before the last turn. The later
  turns are forgotten, and count toward nothing. Anything after `retry` but the number of a turn
  played changes nothing.
- After an ending, only `recap`, `undo`, `retry`, `help` (or `?`) and `quit` (or `q`) work, and
  going back resumes the race. Any other line, even a blank one, is told that the race is over.
- `--awake` takes one or two of the house's sleepers, with just a comma between them, in any order
  and capitals. It needs a seed, before or after it.
- `--awake` is refused if it's given twice, or along with a word that's neither an option, an option's
  value nor the seed, and the line shows the form `mum,uncle`. A mistyped or unfinished option is
  reported before such a word. If `--rival` is given twice, the last one counts.
- The first line names whoever is awake, in the chart's order. Above the chart they "lie awake", with
  a dot on every beat. The others' snores still reach their room, and they hear a step as usual.
- During the race, nudging somebody who's awake, or trying to, says that they're already awake and
  costs nothing. Neither Pip nor a hint nudges them.
- A night is refused if it has no quiet way to the pantry and back. A way counts however long its
  waits are. Nudges can neither open a way nor close the last one.
- A night that's refused prints just one line, on standard error, which mentions `--awake` and says
  why. It counts as a wrong argument.
- A seed is any whole number from -2^63 to 2^63 - 1.
- The program exits with 0 on `quit` or when the input ends, 1 if the input can't be read, 2 for a
  wrong argument, 101 if the output can't be written, and 141 if its reader has gone.
