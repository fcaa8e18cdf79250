# Notes

## Open questions about the spec
None.

## Rules that must always hold
1. **No rustle lies.** Each comes from an animal that has just moved into that cell, or from a gust that I can see there. A cane rat's comes only from a cane rat.
2. **Animals stay on their runs.** A mouse never moves more than one cell in a turn, and a cane rat moves exactly two whenever it moves.
3. **Animals don't cheat.** They choose among runs using only the alarms that they have heard. A miss is heard by the animals near it, and a catch by the cane rats near it, and by no others.
4. **A pounce is exact.** It lands two turns later, where I aimed, and catches every animal that's in that cell on that turn, and no other.
5. **Footsteps freeze** the animals near them.
6. **No catch is lost.** Every animal that I catch is in my jaws until I bring it to the kittens. The meals eaten and in my jaws always equal the mice caught tonight, plus three for each cane rat.
7. **The grass hides the animals and their runs,** yet a player who only listens and marks can feed the kittens.
8. **Mice keep moving.** One that's above ground and isn't frozen moves exactly one cell on every turn, unless it's going down its burrow.
9. **She has to learn the runs.** A player who learns them and hunts both animals usually wins. One who only lies in wait at the seeds seldom does. Mice alone win less often than both animals.
10. **`w` is only a shortcut.** Apart from the notice, the game is then exactly as if I had pressed Space and `m` once for each turn that she waited.
11. **A wait is short.** It takes 1 to 20 turns, and never goes on past the end of the night.
12. **Asking to quit and going back changes nothing.** No turn passes meanwhile, even in the air.
13. **No sign is drawn in the color of its own background,** with 16 colors or 256. The grass out of earshot is only scenery, and may be.
14. **`w` never stops for the wind alone, or for anything that she can't sense.** A silent mouse that's out of sight, or one whose rustle is still under a gust, passes unnoticed.

## Other rules
- She hears rustles within 8 cells and leaps up to 4, where a diagonal counts as one and a half. Steps have no diagonals.
- Aiming, marking and a refused move take no time.
- `w` stops after the first turn on which she senses prey stir within 6 cells: a cane rat's bound, even in a gust, a mouse's rustle in still grass, or a mouse that she sees in a cell where she saw no animal the turn before. So a frozen mouse doesn't stop her.
- It also stops when a cell that showed a mouse or a cane rat no longer shows that kind of animal, whether it ran off or went down a burrow, and names the one that she saw. So a cane rat that leaves a mouse behind stops her, but one of two mice that leaves the other doesn't.
- It also stops, for a mouse, when a `++` or `--` within 6 cells is in still grass and a gust covered that cell the turn before. That sign has to show, so a rustle under her or under an animal that she sees doesn't count.
- Its notice is "Waited 11 turns. A mouse!", "Waited 1 turn. A cane rat!" or "Waited 20 turns. Nothing came." If both animals stir, it names the cane rat, and prey on the 20th turn is still named. Once she has caught enough for the night it ends with "Get back to the den before dawn.", as Space's does, but she waits just as long.
- A wait that reaches dawn has dawn's notice, whatever stirs. It marks nothing on that last turn, since `m` does nothing once the night has ended.
- `w` does nothing in the air, in the help, or once the night has ended.
- She sees a mouse within 1 cell, or from the air within 2 of her target. She always sees gusts and seed heads, and remembers a burrow once she has been within 2 cells of it.
- A gust takes the right half of a cell. A mouse shows as `o~`, and one under her paws as `@~`, or in a gust as `&/`. In mid-leap she shows as `/\`, or in a gust as `\/`.
- A cell shows one sign, the first of: a cane rat, a mouse, where she will land, herself, a rustle, the den, seed heads, a burrow, a miss, a mark. So a miss on the seeds leaves no `xx`, and a very short leap may show only its `><`. Of two rustles in a cell the fresher shows, or the cane rat's in a tie.
- A step or a landing freezes the mice above ground within 5 cells, for 4 turns. A frozen mouse hears her spring and runs on, or else a step and a leap would catch any mouse that had just rustled.
- Each hunting ground has two burrows, two seed patches and five runs, and starts each night with four mice that have heard nothing.
- A mouse rustles on about 3 steps in 5. It can be caught on the turn that it enters a burrow's cell, and then rests for 2 to 6 turns down the burrow, where it can't.
- On the turn after a mouse enters a seed patch, it moves to the first cell of its next run, which may be the one that it came by. That step may rustle like any other. Only a freeze keeps it on a patch, however much it fears the runs from there.
- A miss is heard within 7 cells, even underground, and is remembered for 80 turns, for which it shows as `xx`. Mice don't hear a catch. A landing that catches neither animal is a miss, even one on the den.
- A mouse fears a run more the closer it passes to an alarm, and it chooses only at the end of a run. It stays down its burrow if it fears every way out, which takes at least two misses.
- A mouse picks among equally safe runs by chance, with dice of its own. Nothing that the serval does can sway them, apart from a miss that it hears.
- On the third and fourth nights, each hunting ground also starts with one cane rat, down a burrow. It follows the mice's rules for runs, choices, seeds, rests, freezes and being seen, except as below. It and the mice pass through each other.
- A cane rat bounds two cells along its run, and is never in the cell between. Every run is an even number of steps long, so it always comes down on the end.
- Every bound rustles, only where it comes down. That shows as `##`, `==` and `~~`, and is heard and marked like any rustle. A cane rat shows as `O~`, and one under her paws as `@O`, or in a gust as `%/`.
- Every landing within 7 cells is an alarm to a cane rat, even a catch, and it remembers each for 80 turns. Once it's down a burrow, it stays until it remembers none. Its rest wears off meanwhile.
- A pounce may catch several animals at once, and she can carry any number. A mouse is one meal, and a cane rat is three.
- While she carries a cane rat, a leap is refused as too heavy, even one that's also too far. She keeps her aim.
- The four nights last 240, 260, 280 and 300 turns, and each is windier. A night ends as soon as the kittens are fed, and spare meals don't keep. A pounce that starts before dawn still lands.
- A kitten's meals show as one `●` each, or as a number such as `●×8` once there are more than seven.
- The help always opens at its first page. Right or down turns to the second, and left or up turns back.
- She lands by herself after a moment in the air, or at once on Space. The moment starts again after the help, or after `q` has asked.
- From a game's first turn until it's over, `q` asks "Quit, and lose this game?" on a screen of its own, where only `y`, `n` and Esc do anything. Otherwise it quits at once, as it does whenever the terminal is too small. Ctrl-C always does.
- Nothing is saved. After a game, `n` starts the meadow with the next number.
