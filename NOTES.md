# Notes

## Open questions
SPEC.md is a short brief. These are the readings that were chosen where it's silent.

- **How many steps are "several", and how can a rival be in midstride?** A turn is four beats on one
  shared clock, and the two children's turns start two beats apart. So whoever is choosing finds the
  other with two committed moves still to make.
- **What does a nudge cost, and who's in reach?** It takes the whole turn. Any sleeper can be nudged
  from anywhere, any number of times.
- **Is the second child always the computer?** Yes.
- **Should a race that's going nowhere be a draw?** It isn't, and only `quit` ends it. Pip doesn't
  learn, so the same nudges can send it back forever. In house 352, type `aaab`, `b.b`, `.bba`,
  `a..a`, `aaaa`, `.aaa` and `a..a`, and then `nudge uncle` and `.` by turns. The alternative is a
  limit on beats, or a tie when a position repeats.
- **What does a nudge do just after a snore?** The whole rhythm slides, so the beat that has just
  gone is heard again, and that snore lasts a beat longer. A nudge can therefore add cover at once.
  The alternative is to put off only the next snore.
- **Should `try` warn that Pip could still get home first?** It can't know the moves that Pip has
  yet to choose, and says nothing of them. So it can show you reaching the attic on a turn's third
  or fourth beat, in a race that Pip then wins or ties.

## Rules that must always hold
1. My step is heard exactly when its creak is louder than the combined snoring in that room on that
   beat.
2. If I'm heard, I go back to the last landing that I reached. Nothing else ever sets me back.
3. The printed snore forecast holds until somebody nudges a sleeper.
4. A nudge delays that sleeper's rhythm by one beat, and changes nothing else in the house.
5. The computer never chooses a route that it already knows will be heard.
6. A seed always builds the same house, whose sleepers all snore on different cycles.
7. There's always a quiet way to the pantry and back, however the sleepers have been nudged so far.

## Other rules
- The player starts on beat 0, and Pip on beat 2. Getting home on the same beat is a tie.
- A house has three floors, each with two rooms of six boards, and a sleeper in each room.
- A snore is at full volume in its own room, and at half, rounded down, in the rooms beside, above
  and below.
- One room on each floor has a board that its own sleeper can't cover alone.
- The attic and the pantry count as landings. Waiting, and stepping onto a landing, are silent.
- Nobody steps backward, and the children can share a board.
- Crossing to the other room is a step onto the board alongside, and is judged in that room.
- A turn of fewer than four moves is filled out with waits. Being heard forfeits the rest of a turn.
- A sleeper who hears a step keeps the same rhythm.
- Each child sees the other's committed moves, and twelve beats of snores.
- The computer only nudges to have the player heard. It has no randomness.
- The computer always takes a win that it can finish this turn and that nothing can stop. If its
  level allows, it keeps the player from having such a win on the next turn.
- Once the player has reached the pantry, the chart lists each room's boards in reverse, so that they
  still read from left to right. Its heading shows the last two digits of each beat.
- `try` shows no beat after the race would end, and says so if Pip's committed steps would end it.
- A blank line shows the chart again. A line that isn't understood costs nothing.
- A seed is any whole number from -2^63 to 2^63 - 1.
- The program exits with 0 when the race or the input ends, 1 if the input can't be read, 2 for a
  wrong argument, 101 if the output can't be written, and 141 if its reader has gone.
