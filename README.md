# Creeping Under the Snores

Race Pip, who is played by the computer, from the attic to the pantry and back. The boards creak,
and only the sleepers' overlapping snores can cover your steps. Anyone who's heard goes back to the
last landing.

    stet build
    tmp/main                   # a fresh house
    tmp/main 7                 # house 7, which is the same every time
    tmp/main 7 --rival sly     # Pip can be drowsy, bold (the default) or sly

## How to play
Before each turn you get a chart. This is the top floor of house 7:

                   creaks ->         beat |  0  1  2  3 |  4  5  6  7 |  8  9 10 11
    [attic] YP
      a Dad        2   2   2   3   3   2  |  1  4  6  2 |  2  6  4  1 |  .  5  6  3
      b Uncle      2   0   1   0   0   4  |  5  6  4  . |  .  4  6  5 |  .  1  4  3
    [upper landing]

Each row is a room, with its boards' creaks on the left and its snore forecast on the right. Y is
you and P is Pip. Typing `a` here would get you heard, since Dad's first board creaks 2 and the
snoring there on beat 0 is only 1. `.aaa` waits a beat, and is quiet.

| Type | To |
|-|-|
| `aa.b` | Commit to as many as four moves, one to a beat. A letter steps into or along that room, or straight across from the other one. A dot waits. |
| `nudge dad` | Spend your turn to delay that sleeper's snores by a beat. |
| `try bbbb`, `try nudge dad` | See what would happen, at no cost. |
| `look`, `help`, `quit` | See the chart again, read the rules, or stop. |

Pip chooses halfway through your turn, and you halfway through Pip's. So your first two steps are
certain, and a nudge can expose your last two. Drowsy Pip never nudges, and takes three steps a turn
at most. Bold Pip takes the fastest route, and nudges when that pays. Sly Pip also allows for your
nudges.

## What's proved
- A step is heard exactly when its board's creak is louder than the combined snoring in that room
  on that beat.
- A step that's heard leads back to the last landing, and no other move loses ground.
- A turn without a nudge changes nobody's snores. A nudge delays one sleeper's by exactly a beat,
  and changes nothing else in the house.
- The computer only chooses routes that the snores cover, and such a route isn't heard unless
  somebody nudges.

## What's only tested
- The proofs take as given which beats a rhythm snores on, and which board a move leads to.
- The printed forecast is the real snoring, and the race judges each typed move on its own beat.
  A referee that reads only the printed lines checks this over generated games.
- A seed always builds the same house, with six different cycles and a quiet way through.
- The computer gets home if it's left alone, and picks good routes and nudges.
- Reading commands, `try`, and who wins.

Indexes and arithmetic are checked at run time where the compiler can't prove them safe.
