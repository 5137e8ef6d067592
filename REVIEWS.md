# Reviews

## 2027-01-08, at 2ebf603

### Bug: sly Pip stops for good, though it has a way home that no nudge could expose
- **Input:** `yes . | head -n 1000 | tmp/main 1721 --awake dad,uncle --rival sly`
- **Right answer:** Pip gets home, as bold Pip does on beat 69. SPEC.md has the computer plan routes
  through future snores, and NOTES.md only excuses a wait where "its only cover could always be
  nudged away". That isn't so here. From beat 58, the turns `a...`, `a...`, `aaa.`, `...a`, `a.a.`
  and `a.aa` get Pip home on beat 81, and no nudge halfway through any of them exposes a step.
- **What it did:** Pip steps onto Uncle's 2 on beat 54, ten steps from home, and never moves again,
  so the player has no rival. The chance keeps coming back. The chart for beat 120 shows snores of 6
  on beat 122 and 7 on beat 126 in Auntie's room, which cover the crossing to her 3 and the step to
  her 5. Each is the first beat of one of Pip's turns, which is certain.
- **How often:** left alone, sly Pip stopped for good on 33 of the 47,232 nights of seeds 0 to 2,499.
  Eight of those had such a way home: that one, `351 --awake grandpa,uncle`,
  `650 --awake grandpa,cook`, `1450 --awake uncle,mum`, `1455 --awake uncle,cook`,
  `1580 --awake grandpa,nana`, `1615 --awake dad,grandpa` and `2238 --awake nana,cook`. On two more,
  `1189 --awake nana,dad` and `1649 --awake rover,auntie`, it could safely have gone further.

### For the owner to decide
1. **Should following the hints always finish the race?** In house `387`, with nobody awake, the
   hints alternate `nudge uncle` and `....` from turn 22 on. The player stays in the lead and four
   steps from home, and was still there at turn 1,000. In `1 --awake cook` the same two hints hold
   both children on one board, and in `98 --awake rover,mum --rival sly` nobody leaves the attic.
   Against bold Pip, 1,000 hints didn't end 303 of the 37,773 nights of seeds 0 to 1,999, all but
   one with somebody awake. The hint's rule in NOTES.md allows this, so it isn't listed as a bug.
2. **Should sly Pip take a risk when there's no other way on?** This open question in NOTES.md fits
   the other 23 nights on which it stopped. One name is enough, as in `2480 --awake cook`.
3. **Should a fifth of the pairs be refused?** This is the other open question. `7 --awake dad,uncle`
   is refused as NOTES.md says, and a player can only find the playable pairs by trying them.
4. **Should a space between two names get a better message?** `7 --awake dad, mum` and
   `7 --awake dad mum`, unquoted, exit with 2 and say "too many arguments for [SEED]", which doesn't
   mention `--awake`. And `7 --awake dad --awake mum` keeps only Mum awake, as NOTES.md says.

### What else was tried, with nothing found
- A separate model of the rules played 953 games (25,933 turns) against the built program, on every
  level and with up to two awake, mixing hints, nudges, heard steps, `undo` and `retry`. The charts,
  Pip's steps, hints, best finishes, `try`, recaps and endings all agreed.
- Left alone, sly Pip got home in the usual house of every fresh seed, 0 to 99,999. A model of
  drowsy and bold Pip got home on all 1,888,790 nights of those seeds.
- Some 40 odd argument lists: empty, repeated and unknown names, control characters, bytes that
  aren't UTF-8, missing values and odd seeds. Odd lines too: capitals, tabs, CR LF, a NUL, numbers
  out of range and no final newline.
- A closed input, a full output, the program piped into itself, and 20,000 turns with a recap (6 s).

## 2027-01-08, second review, at b2fa332

No new bug. The code hasn't changed, so the bug above is still there, and its four questions stand.

### For the owner to decide
1. **Should a hint hand Pip the race when a nudge would keep it going?** In house `812`, take the
   first 17 hints. Pip is then in midstride to the attic, and the hint is `bbbb`, so Pip wins on
   beat 69. `nudge cook` would have Pip heard. Both leave a lead of -7, and the ticket's rule gives a
   tie to the route. Taking every hint against bold Pip, this ended 18 of the races in houses 0 to
   19,999. In none of them did that nudge, followed by more hints, go on to win.
2. **Should Pip nudge to spoil a winning turn that the player hasn't begun?** Run `7 --rival sly`,
   and play `bbbb`, `bbba`, `.aaa`, `aaaa`, `aaaa`, `b..b`, `aaaa`, `ab`, `bbaa`, `aaaa`, `abbb`,
   `aaaa`, `aaaa` and `aaaa`. Pip walks on at beat 54, and `.aaa` then wins. A nudge to Dad on that
   beat would have left no win on that turn. NOTES.md says that Pip only nudges to have the player
   heard, so this isn't listed as a bug. But README.md's "keeps you from one if it can" reads as
   more, and its test leaves such nudges out. It came up 13,282 times in 124,464 races against bold
   and sly Pip.

### What else was tried, with nothing found
The large counts come from a separate model. The built program replayed 1,834 of its races, and
agreed on each one's result and last beat.
- **Pip at the finish with somebody awake,** which README.md says isn't tested. Every answer was
  played out at 605,588 late choices, on every level, three quarters of them with somebody awake.
  Pip never passed up a sure win, nor left one that a route or an exposing nudge would have stopped.
  No hint passed up a sure win either.
- **Pip after the player has interfered,** with up to 14 turns of nudges and steps before standing
  still. Sly Pip got home in all 400,000 such races with nobody awake. Drowsy and bold Pip each got
  home on all 357,640 nights with somebody awake.
- **"Exactly as before".** Without `--awake`, 1,834 mixed sessions printed the same bytes as be0660b,
  from before that option. As many races had the same steps and room charts as 0393ef9, from before
  hints. All 16 given cases match.
- **A real terminal, and a pipe fed a line at a time.** Each reply comes before the next read.
  Ctrl-D, also in the middle of a line, Ctrl-C, an arrow key, pasted lines, a line in two pieces,
  input that doesn't block, and stopping and resuming the program all behaved.
- **The slowest night** of seeds 0 to 99,999 is `6749 --awake auntie,cook`, whose best finish is beat
  182. A whole race there, with its recap, takes 0.03 s.
