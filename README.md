# Above the Seed Heads

A turn-based game for the terminal. You're a serval with three kittens to feed, in grass too tall to see through. Mice and cane rats follow hidden runs between burrows and seed heads. Keep still, mark their rustles until you know a run, and leap at where your prey will be in two turns.

    stet build
    tmp/main            # a new meadow
    tmp/main --seed 5   # the same meadow each time

It needs a terminal of at least 80 by 24.

## Playing
Bring one meal for each kitten to the den before the first dawn, two before the second, three before the third and five before the fourth. A mouse is one meal, and a cane rat is three. The runs and your marks stay from night to night. If a kitten goes hungry, the game is over. Win or lose, the runs are then revealed beside your marks.

| Key | What it does |
|-|-|
| Arrows or `hjkl` | Step, which takes a turn and freezes the animals nearby |
| Space or `.` | Listen for a turn, even while aiming |
| `w` | Wait for prey: listen and mark for up to 20 turns, even while aiming |
| `m` | Mark the rustles on the screen, apart from any under a gust |
| Enter or `p` | Take aim. The arrows then move the aim, and Enter leaps |
| `x`, Esc | While aiming: mark or erase that cell, and stop aiming |
| `?` | Show the rules, whose two pages the arrows turn |
| `q` | Quit. If a game is under way it asks first: `y` quits, and `n` or Esc goes back |

A rustle shows as `**`, then `++`, then `--`. A mouse runs one cell a turn. Mice don't stop at the seeds: they snatch one and run on, by any run from there, even the one that they came by. A gust (`//`) rustles too. Each miss teaches the mice nearby to favor other runs, and after a few most of them stay underground, so move between the four hunting grounds.

`w` is a shortcut for Space and `m`, turn after turn. She stops as soon as she hears or sees a mouse or a cane rat stir within 6 cells, which is near enough to be in reach by the time that she lands, or when one that she can see runs off or goes down a burrow. Otherwise she gives up after 20 turns, or at dawn. The wind doesn't stop her, and nor does an unseen mouse under a gust, which sounds just the same, until the gust moves on and leaves its `++` or `--` in still grass. Once she has caught enough, it reminds you to go home, as Space does.

From the third night, each hunting ground also has a cane rat. It bounds two cells a turn, so aim four cells along its run. Every bound rustles where it comes down, as `##`, then `==`, then `~~`. It takes any landing within 7 cells as an alarm, even a catch, and once it's down a burrow it stays until 80 turns after the last. It's too heavy to leap with, so take it to the den.

## What's proved
- **Rustles.** Each one that she hears is in a cell that a gust covers, or that an animal has just moved into. She hears every rustle within 8 cells, and no other. A cane rat rustles on every bound, only where it comes down, and nothing else sounds like one.
- **Runs.** An animal is always on one of the meadow's runs, which are the same every night. Whenever it moves, a mouse goes exactly one cell and a cane rat exactly two. One that's above ground and isn't frozen moves on every turn, even on the seeds and whatever it fears, unless it's going down its burrow. It goes underground only at the end of a run to a burrow.
- **Animals don't cheat.** Each one moves by what it knows: its own state, the time and the runs. None can tell where she has aimed. They do just the same as she springs, whatever her target, and move once more before they hear her land.
- **Alarms.** A miss is heard by the animals within 7 cells, and a catch by the cane rats within 7 cells. There are no other alarms. At the end of a run, an animal takes one of the runs from there that it fears least. It fears a run more the nearer that passes to the alarms that it has heard in the last 80 turns.
- **Burrows.** An animal's rest wears off a turn at a time. After that, a mouse stays down only if it fears every way out, which one miss can't cause. A cane rat stays down exactly until 80 turns after the last alarm that it heard.
- **Pounces.** From the ground she can pounce on any cell within 4, unless she's carrying a cane rat. A leap with one is always refused, and changes nothing in the game. Once she's in the air, nothing changes her course. She lands there on the second turn, and her catch is the number of mice and of cane rats in that cell once they have moved. None is left in it, and the catch and the animals at large always add up.
- **Footsteps.** A step or a landing freezes the animals that are above ground within 5 cells, and no others. That lasts four turns, unless she steps or springs again.
- **Kittens.** She keeps each catch until she's at the den, or the night ends. The meals eaten and in her jaws always equal the mice caught tonight, plus three for each cane rat. The kittens eat all that she brings, and none gets two meals more than another. A night is won exactly when each has had enough, and otherwise lost once it's dawn and she's on the ground. The game is over exactly when a night is lost or the fourth is won. Each night has a higher chance of gusts than the last.
- **What she knows.** She sees just the animals that are above ground within 1 cell, or from the air within 2 of her target, and knows where one is a cane rat. She knows of every burrow within 2 cells of her, even at dusk, and finds none farther off. Marking adds just the remembered rustles that no gust covers.
- **Waiting for prey.** A wait takes 1 to 20 turns. It ends on the first turn that she senses a stir, on the 20th, or at dawn, whichever comes first. Apart from the notice, the game is then exactly as if she had listened and marked once for each turn, with no marking once it's dawn.
- **Stirs.** She senses a cane rat's bound within 6 cells, a mouse's rustle within 6 cells that no gust covers, an animal that she sees in a cell where she saw none the turn before, one that she saw in a cell where she now sees none, a cane rat that she saw where she now sees only a mouse, and a `++` or `--` within 6 cells that a gust has just moved off. Nothing else counts, so a mouse can pass unnoticed. She takes a stir for a cane rat exactly when one has bounded within 6 cells or gone from a cell where she saw it, and otherwise for a mouse. Unless it's for a `++` or `--`, an animal of that kind has always really just moved or gone down its burrow, and is within 6 cells. Nor can the wind fool her: a gust stays over its own rustle for two more turns, so one that's in still grass by then, and didn't sound like a cane rat, was really a mouse's. It's only tested that no `++` or `--` outlasts those two turns.
- **The screen.** Its code can't read the animals, and asks for the runs only once the game is over. It could still play a copy of the game ahead, and it's only tested that nothing like that shows.
- **Signs.** Given what she sees, a cell gets a cane rat's sign exactly where she sees one, and a mouse's exactly where she sees only mice. If a cell gets a rustle's sign, that matches the age and the kind of rustle that she remembers there. It's only tested that rustles show when they should, and that she remembers their true ages.

The proofs don't cover which key does what, the words of the notices, or the code that hands her senses to the screen and draws it. Those are only tested, and so is that the game never crashes.

## What's checked as it runs
- That a run has no gaps, never doubles back and is an even number of steps long, as it's made.
- That no turn is played after a night has ended, and that the next night begins only once the kittens are fed.
- That a wait for prey starts only on the ground.

## What's only tested
- Distances, directions, which cells a gust covers, and that an animal down its burrow is in no cell. The proofs take these as they're written.
- The shape of the networks, the number of mice and cane rats and which nights have them, how long they rest and how often a mouse rustles.
- How long each night lasts, and how many meals the kittens need.
- That the first two nights play as they did before there were cane rats, against six recorded nights.
- That gusts cross the meadow, and that the later nights really have more of them.
- That over a whole night, her steps and waiting never change which runs the mice take.
- The keys and the screen. As she walks, aims and leaps, each cell is compared with a model of what she senses: it has the right glyph, a gust shows wherever it covers one, and no color gives away anything hidden. No two signs look alike without color, even in a gust, and none is in the color of its background, with 16 colors or 256. The screens fit 80 by 24, even at the widest that her jaws and the kittens' meals get.
- That no one key but Ctrl-C loses a game that's under way, and that asking to quit and going back changes nothing.
- That `w` stops just where a player would who tapped Space and `m` and watched the screen, over seven whole nights, and that over sixteen more it never waits on while the screen has news of prey within 6 cells.
- That `w` reminds her to go home just when Space would, and does nothing in the air, in the help or after a night has ended.
- That it can be won by ear. Of meadows 0 to 19, a bot that learns the runs from its marks and hunts both animals wins at least 11. Not every meadow is known to be winnable.
- That mice alone win less often. The same bot wins 4 at most if it leaps only at mice, and 6 if it also leaves each ground once it has caught all four there.
- That five ways of playing without learning the runs do badly on those meadows. A bot that leaps at the sound, and one that leaps straight ahead of it, win none. Three lie in wait at the seeds and mark nothing, and each wins 4 at most: one leaps at a patch when a mouse is 1 or 2 steps from it, one only at 2, and one at 2 or when a cane rat comes down 4 steps from it, having been farther off. No other way to play is tested.

The rules are in src/hunt.stet, src/animal.stet and src/game.stet, the wait for prey is in src/app.stet, and NOTES.md has the numbers.
