# Creeping Under the Snores

Race Pip, who is played by the computer, from the attic to the pantry and back. The boards creak,
and only the sleepers' overlapping snores can cover your steps. Anyone who's heard goes back to the
last landing.

    stet build
    tmp/main                   # a fresh house
    tmp/main 7                 # house 7, which is the same every time
    tmp/main 7 --rival sly     # Pip can be drowsy, bold (the default) or sly
    tmp/main 7 --awake dad     # a harder night in house 7

## How to play
Before each turn you get a chart. This is the top floor of house 7:

                   creaks ->         beat |  0  1  2  3 |  4  5  6  7 |  8  9 10 11
    [attic] YP
      a Dad        2   2   2   3   3   2  |  1  4  6  2 |  2  6  4  1 |  .  5  6  3
      b Uncle      2   0   1   0   0   4  |  5  6  4  . |  .  4  6  5 |  .  1  4  3
    [upper landing]

Each row is a room, with its boards' creaks on the left and its snore forecast on the right. Y is
you and P is Pip. Typing `a` here would get you heard, since Dad's first board creaks 2 and the
snoring there on beat 0 is only 1. `.aaa` waits a beat, and is quiet.

| Type | To |
|-|-|
| `aa.b` | Commit to as many as four moves, one to a beat. A letter steps into or along that room, or straight across from the other one. A dot waits. |
| `nudge dad` | Spend your turn to delay that sleeper's snores by a beat. |
| `try bbbb`, `try nudge dad` | See what would happen, at no cost. |
| `hint` | Get a safe turn, and both children's best finishes if you play it. |
| `recap` | Go over the turns so far, beside their hints, and see where your lead fell most. |
| `undo`, `retry 3` | Go back to just before your last turn, or turn 3, and forget the later ones. |
| `look`, `help`, `quit` | See the chart again, read the rules, or stop. |

Pip chooses halfway through your turn, and you halfway through Pip's. So a turn's first two beats
are certain, and a nudge can expose a step on its last two. Drowsy Pip never nudges, and takes three
steps a turn at most. Bold Pip goes as far as it can within the forecast, and nudges when that pays.
Sly Pip also allows for your nudges, but plays boldly while none of its last six turns has gained
ground. Pip only nudges to have you heard, so it won't spoil a winning turn that you haven't begun.

A turn gains ground if the child ends it further along the way to the pantry and back than they
began it, even if that ground had been lost before. Crossing to the other room gains none.

A child's best finish is the first beat on which they could be home, if nobody nudged again, and
your lead is Pip's minus yours. Hints, recaps and going back cost no turn. When the race ends, the
program stays for `recap`, `undo`, `retry N`, `help` or `quit`.

A hint is a nudge if that leaves you a greater lead, or stops the steps that Pip is about to win with.
But once you've nudged five times without gaining ground, it's always a route, until you gain some.

## A harder night
`--awake dad`, or `--awake mum,uncle`, keeps one or two of a seed's sleepers awake. They never snore
and can't be nudged, but they still hear you, so in their rooms you need the neighbors' snores. The
boards and the other rhythms are the house's usual ones. Give `--awake` once, with no space between
the names.

Some pairs, such as `7 --awake dad,uncle`, would leave no quiet way to the pantry and back. Such a
night is refused, as a wrong name is, with a line on standard error and exit code 2.

## What's proved
The claims are about the race as the program holds it, which after going back is the race that
remains. They stop before anything is printed. They don't say that a race ever ends, or that Pip or
a hint makes any progress, which is only tested.

- **Being heard.** In a turn of the race, each child's moves are judged one to a beat, by the snores
  as they are after any nudge. A step is heard exactly when its board's creak is louder than the
  combined snoring in that room on that beat.
- **Where you end up.** A child who is heard goes back to the last landing and loses the rest of the
  turn. Any other child ends up where the moves lead, and loses no ground. A step goes to the next
  board or landing, or straight across, and the way back passes the same boards in reverse.
- **Snores.** A sleeper snores for the same beats of every cycle. A turn without a nudge changes
  nobody's snores. A nudge delays one sleeper's by exactly a beat, and changes nothing else in the
  house.
- **Lying awake.** Somebody who's awake adds nothing to any room's snoring, on any beat. Keeping them
  awake changes no board and no rhythm. Nobody wakes or falls asleep during a game, and one that's
  given no names starts in the seed's usual house, with everyone asleep. Pip and the hint never
  choose a nudge to somebody who's awake, and no line is read as one.
- **The computer.** It only chooses routes that the snores cover, and such a route isn't heard
  unless somebody nudges. So Pip never loses ground in a round in which you don't nudge. It only
  nudges if that has you heard when you wouldn't have been.
- **Houses.** Every seed's house has six different sleepers on six different cycles. A game reads no
  clock or chance, so its seed, its rival, who is awake and your lines decide it.
- **A way home.** From anywhere in any game, whatever nudges there have been, there are moves that
  get to the pantry and back unheard, if nobody nudges again. They take at most 387 beats, or 211,680
  with somebody awake. The other child may still get there first. This leaves out the very end of
  the clock, which counts to 2^56.
- **Refused nights.** If the names after `--awake` are good, the night is only refused when no moves
  would ever get to the pantry and back unheard.
- **Winning.** Play stops on the beat when somebody is home. That child wins, or it's a tie if both
  are.
- **Looking ahead.** Moves are rehearsed by the same rules as the race, and the list of nudges that
  would expose them is exact. That `try` and the midstride line rehearse the right moves is only
  tested. A line that isn't read as a move, a nudge, `undo` or `retry` leaves the race and its list
  of turns as they were. That includes `hint` and `recap`.
- **Hints.** If you play the action that the hint chooses, you aren't heard on that turn, whatever
  route Pip takes and whomever it nudges. Against drowsy Pip, who never nudges, a hint doesn't allow
  for nudges. Until the limit of five nudges is reached, a hint only leaves Pip's committed steps to
  win if no nudge would stop them. Counting the five, and that it otherwise picks among the safe
  actions as NOTES.md says, are only tested.
- **Best finishes.** From a given place and beat, the search finds a beat on which quiet moves get
  home, and none get home sooner. Seeing out the child's turn before that is only tested.
- **Going back.** `undo` and `retry N` bring back the whole game as it stood just before that turn,
  however many have been played since, so it goes on as if they hadn't been typed. If there's no
  such turn, nothing changes. Once the race has ended, no move or nudge changes anything.

## What's only tested
- That the race ends if you play every hint, or once you keep still, at every level and on every night
  of the houses that are tried. You can keep one going by nudging, and on a few nights by walking
  into Pip's nudges again and again, since Pip has no limit on them.
- That sly Pip plays boldly just when none of its last six turns gained ground.
- What's printed. In generated games, a referee that knows only the printed lines works out the
  reply to each turn: the forecast, both children's steps and places on the chart, the midstride
  line and the ending. It also checks that `try` foretells what then happens, and stops where the
  race would end. Spacing is only checked on examples.
- Which action is hinted, the best finishes that are shown, and all of the recap. In generated games,
  a model works them out from the referee's view. It's only told the moves that Pip had left when
  the race ended, which aren't printed.
- The replies after an ending, and that the program stays until `quit` or the end of the input.
- Reading commands, and that a round plays just the action that you typed and the one that Pip chose.
- That the seed, `--rival` and `--awake` reach the game, the first line, and the exit codes.
- Reading `--awake` and its names: which are refused, and that it's those sleepers who lie awake.
- That a seed's house stays the same from one version to the next. A thousand houses are pinned.
- That the computer takes a win that nothing can stop, and keeps you from one if a route or a nudge
  that has you heard can. Neither is tested with somebody awake. The rest of how well each level plays
  is only checked on examples.
- The proofs take a few short definitions as given: whose choice a beat is, which distance is home,
  and each level's limits.

Indexes and arithmetic are checked at run time where the compiler can't prove them safe, and so is
that the computer and the hint always find a route, and the search a way home. No proof says that a
call never panics.
