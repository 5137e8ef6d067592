# Creeping Under the Snores

This is a terminal game for people who enjoy timing puzzles. You race Pip, who is played by the
computer, from the attic to the pantry and back. The boards creak, and only the sleepers' overlapping
snores can cover your steps. Anyone who's heard goes back to the last landing.

## Building and starting it
The game is written in Stet, and `stet build` writes the program to tmp/main.

    stet build
    tmp/main                   # a fresh house
    tmp/main 7                 # house 7, which is the same every time
    tmp/main 7 --rival sly     # Pip can be drowsy, bold (the default) or sly
    tmp/main 7 --awake dad     # a harder night in house 7

## A short example
Run `tmp/main 7`. It prints the rules and two charts, and the second chart begins with the top floor.

                   creaks ->         beat |  0  1  2  3 |  4  5  6  7 |  8  9 10 11
    [attic] YP
      a Dad        2   2   2   3   3   2  |  1  4  6  2 |  2  6  4  1 |  .  5  6  3
      b Uncle      2   0   1   0   0   4  |  5  6  4  . |  .  4  6  5 |  .  1  4  3
    [upper landing]

Each row is a room, with its boards' creaks on the left and its snore forecast on the right. Y is
you and P is Pip. Dad's first board creaks 2, and the snoring there on beat 0 is only 1, so a step
onto it would be heard. Type `try a`, `hint` and `bbbb`, and the game goes like this.

    Your move? (such as aa.b, nudge NAME, try aa.b, or help)
    try a
    If you went, and nobody nudged:
      Beat 0   You: CREAK 2 over snore 1!
    Your move? (such as aa.b, nudge NAME, try aa.b, or help)
    hint
    Hint: bbbb (best finish: you 47, Pip 54)
    Your move? (such as aa.b, nudge NAME, try aa.b, or help)
    bbbb
    Beat 0   You: creak 2 under snore 5        Pip: still
    Beat 1   You: not a sound                  Pip: still
    Beat 2   You: creak 1 under snore 4        Pip: creak 2 under snore 6
    Beat 3   You: not a sound                  Pip: creak 2 under snore 2

The charts then come again, with you four boards into Uncle's room. Type `quit` to stop.

## How to play
| Type | What it does |
|-|-|
| `aa.b` | You commit to as many as four moves, one to a beat. A letter steps into or along that room, or straight across from the other one. A dot waits. |
| `nudge dad` | You spend your whole turn to delay that sleeper's snores by a beat. |
| `try bbbb`, `try nudge dad` | You see what would happen. |
| `hint` | You get a safe turn, and both children's best finishes if you play it. |
| `recap` | You go over the turns so far, beside their hints, and see where your lead fell most. |
| `undo`, `retry 3` | You go back to just before your last turn, or turn 3, and the later ones are forgotten. |
| `look`, `help`, `quit` | You see the chart again, read the rules, or stop. |

Only moves and nudges cost a turn. A turn is four beats on one clock. Pip chooses halfway through
your turn, and you halfway through Pip's. So a turn's first two beats are certain, and a nudge can
expose a step on its last two. A child who is heard also loses the rest of the turn.

The first child home wins, and it's a tie if both get there on the same beat. The program then stays
for `recap`, `undo`, `retry N`, `help` or `quit`.

A child's *best finish* is the first beat on which they could be home, if nobody nudged again, and
your *lead* is Pip's best finish minus yours. A turn *gains ground* if the child ends it further
along the way to the pantry and back than they began it, even if that ground had been lost before.
Crossing to the other room gains none.

### Pip
Drowsy Pip never nudges, and takes three steps a turn at most. Bold Pip goes as far as it can within
the forecast, and nudges when that pays. Sly Pip also allows for your nudges, but it loses patience
and plays just as bold Pip would while none of its last six turns has gained ground.

Pip only nudges to have you heard, so it won't spoil a winning turn that you haven't begun. It has no
limit on its nudges, so on a few nights you can keep a race going for ever by walking into them again
and again. Keeping still or taking the hints ends that.

### Hints
A hint is usually a route, which is a turn of moves. It may be a nudge if that leaves you a greater
lead, or stops the steps that Pip is about to win with. But once you've nudged five times without
gaining ground, it's always a route, until you gain some. NOTES.md has the exact rules.

### A harder night
`--awake dad`, or `--awake mum,uncle`, keeps one or two of a house's sleepers awake. They never snore
and can't be nudged, but they still hear you, so in their rooms you need the neighbors' snores. The
boards and the other rhythms are the house's usual ones. Give `--awake` once, with no space between
the names.

Some pairs, such as `7 --awake dad,uncle`, would leave no quiet way to the pantry and back. Such a
night is refused, as a wrong name is, with a line on standard error and exit code 2.

## How it's checked
`stet prove --thorough` checks the proofs, and `stet test --thorough --scripts` runs the tests.

### What's proved
**The race**
- Moves are judged one to a beat, by the snores as they are after any nudge. A step is heard exactly
  when its creak is louder than the combined snoring in that room on that beat.
- A child who is heard goes back to the last landing and loses the rest of the turn. Any other child
  ends up where the moves lead, and loses no ground. The way back passes the same boards in reverse.
- Play stops on the beat when somebody is home. That child wins, or it's a tie if both are.
- `undo` and `retry N` bring back the whole game as it stood just before that turn, if there is one.
  Only they, moves and nudges change the race, and after the ending only they do.

**The house**
- Every house has six different sleepers on six different cycles. A game reads no clock or chance.
- Snores keep to their cycles, and only a nudge changes them. It delays one sleeper's by exactly a
  beat, and changes nothing else in the house.
- Somebody who's awake adds no snoring, changes no board or rhythm, and can't be nudged. Nobody is
  awake unless names are given, and nobody wakes or falls asleep during a game.
- From anywhere in any game there's a quiet way home, if nobody nudges again. It takes at most 387
  beats, or 211,680 with somebody awake, unless the clock first runs out at beat 2^56.
- A night with good names is only refused if it has no quiet way to the pantry and back.

**Pip and the hint**
- Pip only chooses routes that the snores cover, so it loses no ground in a round in which you don't
  nudge. It only nudges if that has you heard when you wouldn't have been.
- If you play the action that the hint chooses, you aren't heard on that turn, whatever Pip's level
  lets it do. Until the limit of five nudges, a hint only leaves Pip's committed steps to win if no
  nudge would stop them.
- Moves are rehearsed by the race's own rules, and the list of nudges that would expose them is
  exact. From a given place and beat, the search for a best finish finds the earliest quiet arrival.

The proofs stop before anything is printed. They take as given whose choice a beat is, which distance
is home, and each level's limits. They don't rule out a crash: some indexes and sums are checked as
the program runs, and so is that each search finds a route or a way home.

### What's only tested
- **Endings.** Races end if you play every hint, or once you keep still, at every level and on every
  night of the houses that are tried.
- **What's printed.** In generated games, a referee that knows only the printed lines works out each
  turn's reply, the charts and what `try` says. Spacing and the replies after an ending are checked
  on examples.
- **Hints and recaps.** A second model works out which action is hinted, the count of five, the best
  finishes that are shown, and the recap. It's only told Pip's unprinted moves at an ending.
- **Pip's play.** With nobody awake, Pip takes a sure win, and keeps you from one if a route, or a
  nudge that has you heard, can. Sly Pip loses patience when it should. The rest is checked on examples.
- **Input.** Tests cover reading lines and options, including whom `--awake` names, that a round plays
  what was typed and chosen, and the exit codes.
- **Seeds.** A thousand houses are pinned, so that they stay the same from one version to the next.
