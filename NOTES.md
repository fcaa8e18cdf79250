# Notes

## Open questions about the spec
- It doesn't say how the game is won or lost. We chose three nights in one meadow, in which each kitten needs one mouse, then two, then three. A dawn that finds a kitten hungry ends the game.
- Mice choose runs "using only alarms they have heard", which leaves ties open. A mouse picks among equally safe runs by chance, with dice of its own that nothing the serval does can roll.
- Should a mouse that's frozen by a footstep stay put under a pounce? Then a step and a leap would catch any mouse that had just rustled, and nobody would need to learn a run. So a frozen mouse, which is listening, hears her spring and runs on.

## Rules that must always hold
1. **No rustle lies.** Each comes from a mouse that has just moved into that cell, or from a gust that I can see there.
2. **Mice stay on their runs,** and never move more than one cell in a turn.
3. **Mice don't cheat.** They choose among runs using only the alarms that they have heard, and a miss is heard by the mice near it and no others.
4. **A pounce is exact.** It lands two turns later, where I aimed, and catches every mouse that's in that cell on that turn, and no other.
5. **Footsteps freeze** the mice near them.
6. **No catch is lost.** Every mouse that I catch is in my jaws until I bring it to the kittens.
7. **The grass hides the mice and their runs,** yet a player who only listens and marks can feed the kittens.
