# Above the Seed Heads

Above the Seed Heads is a turn-based game for the terminal. You're a serval, a long-legged wild cat, with three kittens to feed in grass too tall to see through. Mice and cane rats follow hidden runs between burrows and seed heads. You keep still, mark their rustles until you know a run, and then leap at where your prey will be in two turns.

To play, you need Stet and a terminal of at least 80 by 24. Build the game and start it from this folder:

    stet build
    tmp/main

That gives you a new meadow each time. To choose one by its number, add `--seed`.

## A first catch
1. Run `tmp/main --seed 4`, and press Enter to close the help. The `@` is the serval, at her den.
2. Press `w` three times to wait for prey. The screen says "Waited 1 turn. A mouse!", and there's a trail in the grass beside her:

       ,,  "   ' ,"   ' @ ,  "
       " "░░--++**, ,  , , , '

   The `**` is a rustle now, the `++` was a turn ago and the `--` two turns ago, so the mouse is running east. The `░░` marks where it rustled before that.
3. Press `p` to take aim. Her aim starts on the `**`. A mouse runs one cell a turn and a pounce takes two, so press `l` twice to aim two cells ahead.
4. Press `p` again to leap. She lands after a moment, and the screen says "Got it! The kittens need 2 more."
5. Press `l`, `l` and `k` to walk home. The screen says "The kittens tumble out and eat."

## Playing
The game lasts four nights. Each kitten needs one meal before the first dawn, two before the second, three before the third and five before the fourth. A mouse is one meal, and a cane rat is three. The runs and your marks stay from night to night. If a kitten goes hungry, the game is over. Whether you win or lose, the runs are then revealed beside your marks.

| Key | What it does |
|-|-|
| Arrows or `hjkl` | She steps, which takes a turn and freezes the animals nearby. |
| Space or `.` | She listens for a turn, even while she's aiming. |
| `m` | She marks the rustles on the screen, apart from any under a gust. |
| `w` | She listens and marks until prey stirs nearby, for up to 20 turns, even while she's aiming. |
| Enter or `p` | She takes aim. The arrows then move her aim, and Enter or `p` leaps. |
| `x` | While she's aiming, this marks that cell or erases its mark. |
| Esc | She stops aiming. |
| `?` | This shows the rules, whose two pages the arrows turn. |
| `q` | This quits, but asks first if a game is under way. |

A gust shows as `//`, and rustles just as a mouse does. Mice don't stop at the seeds (`YY`). They snatch one and run on by any run from there, even the one that they came by. Each miss teaches the mice nearby to favor other runs, and after a few most of them stay underground, so move between the four hunting grounds.

From the third night, each hunting ground also has a cane rat. Its rustles show as `##`, then `==`, then `~~`. It bounds two cells a turn, so aim four cells along its run. Any landing nearby alarms it, even a catch, and once it reaches a burrow it hides there for a long time. It's too heavy to leap with, so take it straight to the den.

NOTES.md has the exact rules, and AGENTS.md says where things are in the code.

## What's proved
These are the main rules that `stet prove` proves, for every meadow and every way of playing.

- **No rustle lies.** Each is under a gust, or comes from an animal that has just moved there. She hears all of those within 8 cells, and only a cane rat sounds like one.
- **Animals keep to their runs.** A mouse moves one cell at a time, and a cane rat two.
- **Animals don't cheat.** They take a run that they fear least, going only by the alarms that they have heard, and can't tell where she has aimed.
- **A pounce is exact.** She lands where she aimed on the second turn, and catches just the animals that are there.
- **Footsteps freeze** the animals above ground within 5 cells.
- **No catch is lost** during a night. The kittens share all that she brings home, and the night is won exactly when each has had enough.
- **She sees only the animals close to her** or to where she will land. The screen's code can't read the others, and asks for the runs only once the game is over.
- **`w` is only a shortcut** for listening and marking. It stops at the first stir that she can sense, after 20 turns or at dawn.

The game also checks as it runs that each run is unbroken and of an even length, and that no turn is played after a night has ended.

## What's only tested
`stet test --scripts` tries these on examples and on generated games.

- **The basics that the proofs rely on** are tested, such as distances and which cells a gust covers. So are the shapes of the runs, the numbers of animals, and the length and the needs of each night.
- **The keys, the notices and the drawing** are tested. The field is compared with a model of what she senses, to check that it shows all of that and gives nothing else away, as it could by playing a copy of the game ahead.
- **That the wind alone never stops `w`** is proved only in part, since it's only tested that a rustle fades after three turns.
- **That the game never crashes** is only tested.
- **The balance** is tested by bots on meadows 0 to 19. One that learns the runs and hunts both animals wins at least 11, those that hunt only mice win 6 at most, and those that don't learn the runs win 4 at most. Not every meadow is known to be winnable.
