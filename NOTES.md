# Notes

## Open questions about the spec
None.

## Rules that must always hold
An *animal* is a mouse or a cane rat.

1. **No rustle lies.** Each comes from an animal that has just moved into that cell, or from a gust that the player can see there. A cane rat's comes only from a cane rat.
2. **Animals keep moving along their runs.** One that's above ground and isn't frozen moves on every turn, unless it's going down its burrow. A move is exactly one cell for a mouse, and two for a cane rat.
3. **Animals don't cheat.** They choose among runs using only the alarms that they have heard. A miss is heard by the animals near it, and a catch by the cane rats near it, and by no others.
4. **A pounce is exact.** It lands two turns later, where she aimed, and catches every animal that's in that cell on that turn, and no other.
5. **Footsteps freeze** the animals near them.
6. **No catch is lost.** Every animal that she catches is in her jaws until she brings it to the kittens. The meals eaten and in her jaws always equal the mice caught tonight, plus three for each cane rat.
7. **The grass hides the animals and their runs, and she has to learn them.** A player who only listens and marks can feed the kittens, and usually wins by hunting both animals. Mice alone win less often, and one who only lies in wait at the seeds seldom wins.
8. **`w` is only a short wait.** It takes 1 to 20 turns, and never goes on past the end of the night. Apart from the notice, the game is then exactly as if the player had pressed Space and `m` once for each of those turns.
9. **`w` never stops for the wind alone, or for anything that she can't sense.** It stops early only at dawn, or when prey *stirs* within 6 cells, in one of these ways:
   - **She hears it:** a cane rat's bound, even in a gust, or a mouse's rustle in still grass.
   - **It comes into sight,** in a cell where she saw no animal the turn before.
   - **It goes from sight.** A cell that showed a mouse or a cane rat no longer shows that kind, whether it ran off or went down a burrow. One of two mice that leaves the other doesn't count, since the cell looks the same.
   - **A gust uncovers its rustle.** A `++` or `--` shows in still grass, where a gust was the turn before. One that's hidden under her, or under an animal that she sees, doesn't count.
10. **Asking to quit and going back changes nothing.** No turn passes meanwhile, even in the air.
11. **No sign is drawn in the color of its own background,** with 16 colors or 256. The grass out of earshot is only scenery, and may be.

## Other rules

### The meadow and the nights
- Each hunting ground has two burrows, two seed patches and five runs. Every run is an even number of steps long, so a cane rat always comes down on its end.
- A ground starts each night with four mice and any cane rat, all down its burrows, and none has heard anything.
- The four nights last 240, 260, 280 and 300 turns, and each is windier. A night ends as soon as the kittens are fed, and spare meals don't keep. A pounce that starts before dawn still lands.
- Nothing is saved. After a game, `n` starts the meadow with the next number.

### The serval
- In every range, a diagonal counts as one and a half. Steps have no diagonals.
- She hears rustles within 8 cells. She sees an animal within 1 cell, or from the air within 2 of her target. She always sees gusts and seed heads, and remembers a burrow once she has been within 2 cells of it.
- Aiming, marking and a refused move take no time.
- Her aim starts on the nearest of the freshest rustles in reach, or else on herself. Of two that are equally near, a mouse's comes before a cane rat's, and a gust's comes last.
- She leaps up to 4 cells. While she carries a cane rat, even a leap that's too far is refused as too heavy. She keeps her aim when a leap is refused.
- She lands by herself after a moment in the air, or at once on Space. The moment starts again after the help, or after `q` has asked.
- She can carry any number of animals. A landing that catches none is a miss, even one on the den.

### The animals
- Animals pass through each other. A mouse rustles on about 3 steps in 5. A cane rat rustles on every bound, only where it comes down, and is never in the cell between.
- A step or a landing freezes the animals above ground within 5 cells, for 4 turns. A frozen animal hears her spring and runs on, or else a step and a leap would catch any that had just rustled.
- An animal leaves a seed patch on the turn after it enters, unless it's frozen, however much it fears the runs from there.
- An animal can be caught on the turn that it enters a burrow's cell. It then rests for 2 to 6 turns down the burrow, where it can't.
- An alarm is heard within 7 cells, even underground, and is remembered for 80 turns. A miss shows as `xx` for that long.
- An animal chooses only at the end of a run, and fears a run more the closer it passes to an alarm. It picks among the safest with dice of its own, which nothing that she does can sway.
- Fear can keep an animal down its burrow, while its rest wears off. A mouse stays if it fears every way out, which takes at least two misses. A cane rat stays while it remembers any alarm.

### The screen and the keys
- A cell shows one sign, the first of: a cane rat, a mouse, where she will land, herself, a rustle, the den, seed heads, a burrow, a miss, a mark. Of two rustles in a cell the fresher shows, or the cane rat's in a tie.
- A gust takes the right half of a cell. A mouse shows as `o~`, and under her paws as `@~`, or in a gust `&/`. A cane rat shows as `O~`, and under her paws as `@O`, or in a gust `%/`. In mid-leap she shows as `/\`, or in a gust `\/`.
- A kitten's meals show as one `●` each, or as a number such as `●×8` once there are more than seven.
- The notice after `w` is "Waited 11 turns. A mouse!", "Waited 1 turn. A cane rat!" or "Waited 20 turns. Nothing came." It names the animal that stirred, even on the 20th turn, or the cane rat if both did. Once she has caught enough, it ends with "Get back to the den before dawn."
- A wait that reaches dawn has dawn's notice, whatever stirs, and marks nothing on that last turn. `w` does nothing in the air, in the help, or once the night has ended, when `m` does nothing either.
- The help always opens at its first page. Right or down turns to the second, and left or up turns back.
- From a game's first turn until it's over, `q` asks "Quit, and lose this game?" on a screen of its own, where only `y`, `n` and Esc do anything. Otherwise it quits at once, as it does whenever the terminal is too small. Ctrl-C always quits at once.
