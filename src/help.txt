Race Pip from the attic to the pantry and back. A step is heard if its board's
creak is louder than the snoring in that room on that beat, and then you go back
to your last landing. Landings never creak.

Each row of the chart is a room, with its boards on the left and its snoring on
the coming beats on the right. Y is you and P is Pip. You walk left to right.
A snore fills its own room, and half of it reaches the rooms beside, above and
below.

A turn is four beats. Pip chooses halfway through your turn, and you halfway
through Pip's, so a nudge can expose the last two steps of either.

  aa.b          up to four moves, one to a beat. A letter steps into or along
                that room, or straight across from the other one. A dot waits.
  nudge NAME    spend your turn to delay that sleeper's snores by a beat
  try ...       see what some moves or a nudge would do, without committing
  hint          get a safe turn, and each child's best finish: the first beat
                on which they could be home, if nobody nudged again
  recap         go over the turns so far, and see where you lost your lead
  undo          take back your last turn
  retry N       go back to just before turn N
  look, help, quit
