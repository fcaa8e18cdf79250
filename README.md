# Above the Seed Heads

A turn-based game for the terminal. You're a serval with three kittens to feed, in grass too tall to see through. Mice follow hidden runs between burrows and seed heads. Keep still, mark their rustles until you know a run, and leap at where a mouse will be in two turns.

    stet build
    tmp/main            # a new meadow
    tmp/main --seed 5   # the same meadow each time

It needs a terminal of at least 80 by 24.

## Playing
Bring one mouse for each kitten to the den before the first dawn, two before the second and three before the third. The runs and your marks stay from night to night. If a kitten goes hungry, the game is over. Win or lose, the runs are then revealed beside your marks.

| Key | What it does |
|-|-|
| Arrows or `hjkl` | Step, which takes a turn and freezes the mice nearby |
| Space or `.` | Listen for a turn, even while aiming |
| `m` | Mark the rustles on the screen, apart from any under a gust |
| Enter or `p` | Take aim. The arrows then move the aim, and Enter leaps |
| `x`, Esc | While aiming: mark or erase that cell, and stop aiming |
| `?`, `q` | Show the rules, and quit |

A rustle shows as `**`, then `++`, then `--`. A mouse runs one cell a turn. A gust (`//`) rustles too. Each miss teaches the mice nearby to favor other runs, and after a few most of them stay underground, so move between the four hunting grounds.

## What's proved
- Each rustle that she hears is in a cell that a gust covers, or that a mouse has just moved into.
- A mouse is always on one of the meadow's runs, and moves one cell in a turn at most.
- When a mouse changes runs, no other run from there is less feared, going by the alarms that it has heard. A miss is heard by the mice within range, and no mouse hears any other alarm. Working out the fear of a run is only tested.
- From the ground she can pounce on any cell in reach, and nothing changes her course. She lands there on the second turn, and her catch is the number of mice in that cell once they have moved. None is left in it, and the catch and the mice at large always add up.
- A step freezes each mouse that's above ground and within range.
- She keeps each catch until she's at the den. The kittens share all that she brings evenly, and a night is won exactly when each has had enough.

These cover the turns that finish. That the game never panics is only tested.

## What's only tested
- Distances, the shape of the networks, how long a freeze lasts, and when mice hide and forget. That a run has no gaps is checked as it's made.
- That her steps and waiting never change which runs the mice take.
- The keys and the screen, including that a gust shows wherever it covers a cell, and that the runs stay hidden.
- That it can be won by ear. Of meadows 0 to 19, a bot that learns the runs from its marks wins at least 11. One that leaps at the sound, and one that leaps straight ahead of it, win none. No other way to play is tested, so this doesn't show that you have to learn the runs. Not every meadow is known to be winnable.

The rules are in src/hunt.stet, src/mouse.stet and src/game.stet, and NOTES.md has the numbers.
