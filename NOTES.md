# Notes

## Rules that must always hold

### Steps and snores
1. My step is heard exactly when its creak is louder than the combined snoring in that room on that
   beat.
2. If I'm heard, I go back to the last landing that I reached. Nothing else ever sets me back, unless
   I take turns back with `undo` or `retry`.
3. The printed snore forecast holds until somebody nudges a sleeper, or `undo` or `retry` takes a
   nudge back.
4. A nudge delays that sleeper's rhythm by one beat, and changes nothing else in the house.

### The house
5. A seed always builds the same house, whose sleepers all snore on different cycles.
6. Only those whom `--awake` names are awake. They add nothing to any room's snoring, on any beat, and
   keeping them awake changes no board and nobody else's rhythm.
7. There's always a quiet way to the pantry and back, however the sleepers have been nudged so far.

### Pip
8. Pip never chooses a route that it already knows will be heard.
9. Whatever I've played so far, the race ends if I keep still from then on, at every level and on
   every night that's played.

### Hints and going back
10. If I play the hint, I'm not heard on that turn, whatever Pip does, and if I play every hint, the
    race ends.
11. Asking for a hint or a recap never changes the race.
12. After going back, the game goes on exactly as if the forgotten turns had never been typed.

## Other rules

### The house
- A house has three floors, each with two rooms of six boards, and a sleeper in each room. One room
  on each floor has a board that its own sleeper can't cover alone.
- A snore is at full volume in its own room, and at half, rounded down, in the rooms beside, above
  and below.

### Moving and nudging
- The player's first turn starts on beat 0, and Pip's on beat 2. Each child sees the other's
  committed moves, and twelve beats of snores.
- A turn of fewer than four moves is filled out with waits.
- The attic and the pantry count as landings. Waiting, and stepping onto a landing, are silent.
- Nobody steps backward, and the children can share a board. A step across to the other room is
  judged in that room.
- Anyone who's asleep can be nudged from anywhere, any number of times. A nudge slides the whole
  rhythm, so one that comes just after a snore makes it last a beat longer.
- There's no draw, and no limit on beats. The same nudges can send Pip back forever.

### Pip
- Pip always takes a win that it can finish this turn and that nothing can stop. If its level
  allows, it keeps the player from having such a win on the next turn, where a route or a nudge that
  has the player heard would do that.
- Sly Pip doesn't lose patience before it has had six turns, and beats 0 and 1 aren't a turn.

### Best finishes and hints
- For a best finish, a child sees out the turn that they're in, with its waits and any setback, and
  then moves quietly, up to a step a beat, whatever Pip's level. Pip waits out beats 0 and 1. For a
  child who is home, it's the beat of arrival. A hint shows both as they'd be once the player was
  committed to it.
- A route is safe if it's quiet and no nudge halfway through could expose it. Against drowsy Pip,
  or if the race will be over before Pip could nudge, every quiet route is safe.
- The hint's route is the safe one with the earliest best finish. Ties go to the one that ends
  furthest along, then to the fewest steps, then to dictionary order, with dot before a before b.
- That route is the hint if it gets the player home within the turn, and before Pip's best finish.
  Otherwise the first choice is a nudge that stops Pip's committed steps from winning against it,
  whatever the lead. The second is a nudge that leaves a greater lead, whether or not it exposes Pip.
  Among such nudges, the greatest lead counts, and on a tie the sleeper highest on the chart.
- Every nudge that the player plays counts toward the hint's limit of five, hinted or not, from the
  start or from their last turn that gained ground. At the limit, the hint is its route even if Pip
  then wins.

### What's shown
- Once the player has reached the pantry, the chart lists each room's boards in reverse, so that they
  still read from left to right. Its heading shows the last two digits of each beat.
- `try` shows no beat after the race would end, and says so if Pip's committed steps would end it.
  It says nothing of the moves that Pip has yet to choose, which may still win or tie.
- A recap has row 0 for the start, and a row for each turn: what was played, the hint before it,
  both best finishes where play then stopped, and who was heard or nudged by Pip, in the order told.
  If the lead ever fell from one row to the next, it names the greatest fall, the earliest on a tie.

### Typed lines
- During the race, a blank line shows the chart again, and a line that isn't understood costs
  nothing. `?` is short for `help`, and `q` for `quit`.
- Anything after `retry` but the number of a turn played changes nothing.
- After an ending, going back resumes the race. A line that no longer works, even a blank one, is
  told that the race is over.

### Lying awake
- The first line names whoever is awake, in the chart's order. Above the chart they "lie awake", with
  a dot on every beat. During the race, nudging one of them, or trying to, says that they're already
  awake and costs nothing.
- A way to the pantry and back counts however long its waits are, and nudges can neither open one nor
  close the last.

### The command line
- A seed is any whole number from -2^63 to 2^63 - 1. If `--rival` is given twice, the last one counts.
- `--awake` needs a seed, before or after it, and takes different names in any order and capitals.
  Given twice, or along with a word that's neither an option, an option's value nor the seed, it's
  refused with a line that shows the form `mum,uncle`. A mistyped or unfinished option is reported
  before such a word. Every refusal of `--awake` is just one line, which mentions it and says why.
- The program exits with 0 on `quit` or when the input ends, 1 if the input can't be read, 2 for a
  wrong argument, 101 if the output can't be written, and 141 if its reader has gone.
