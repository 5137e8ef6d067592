# Notes

## Open questions
SPEC.md is a short brief. These are the readings that were chosen where it's silent.

- **How many steps are "several", and how can a rival be in midstride?** A turn is four beats on one
  shared clock, and the two children's turns start two beats apart. So whoever is choosing finds the
  other with two committed moves still to make.
- **What does a nudge cost, and who's in reach?** It takes the whole turn. Any sleeper can be nudged
  from anywhere, any number of times.
- **Is the second child always the computer?** Yes.

## Rules that must always hold
1. My step is heard exactly when its creak is louder than the combined snoring in that room on that
   beat.
2. If I'm heard, I go back to the last landing that I reached. Nothing else ever sets me back.
3. The printed snore forecast holds until somebody nudges a sleeper.
4. A nudge delays that sleeper's rhythm by one beat, and changes nothing else in the house.
5. The computer never chooses a route that it already knows will be heard.
6. A seed always builds the same house, whose sleepers all snore on different cycles.
7. There's always a quiet way to the pantry and back, however the sleepers have been nudged so far.
