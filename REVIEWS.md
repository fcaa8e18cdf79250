# Reviews

## 2027-01-07, at 53dc7ec
**No bug found.**

### What I tried
- The built program on a terminal: both help pages, keys and the help in mid-leap, shrinking the terminal in mid-leap, two leaps in quick succession, a leap on the last turn, 300 `w`s at once, stray keys, Ctrl-C, the last meadow and the one after it, bad seeds, and no terminal.
- 23,533 random keys in 40 games, starting on each of the four nights. After every key the screen fit and the field matched what she senses. Each of the 1,123 waits gave the same notice, clock, marks and aim as tapping Space and `m`.
- Making 20,000 meadows from across the range of numbers. None crashed or hung.
- The balance on meadows 0 to 199. The bot that learns the runs wins 150, the one that counts its mice 59, the ambusher of cane rats 6, and the other five none. Of twelve new ambushers, which count their catches and go for cane rats first, the best wins 11 of meadows 0 to 99. None of that goes against rule 9.

### For the owner to decide
All but the last are deliberate, or follow from the ticket. Cases 1 and 2 start just after the help is closed.
1. **`w` can say "Nothing came" of a mouse that it has marked.** On meadow 228, press `hhhjj` and then `w` five times. The last gives "Waited 20 turns. Nothing came." at "Dawn in 207". But on its third turn a mouse rustled 6 cells from her, under the tail of a gust. On the fourth that showed as `++` in still grass, so a player who was tapping Space would have known it for a mouse. This is the open question in NOTES.md, but stopping here would give away nothing hidden. It's rare: 5 of 16,500 waits ran on for more than five turns after such a sign.
2. **`w` doesn't stop when a mouse that she can see runs off silently.** On meadow 271, press `hhhjjw`, and there's an `o~` beside her. Space would show it gone on the next turn, but `w` waits 8 turns. Stopping would give away nothing here either.
3. **`w` never warns of dawn.** With enough in her jaws, Space says "Get back to the den before dawn" on every turn. `w` shows its own notice instead, and will wait until the game is lost.
4. **`q` is next to `w`, and quits at once.** Nothing is saved, so one slip from the key that's now pressed most loses up to four nights of play.

## 2027-01-07, at 0cfc0a3
**One small bug found, in the display.** I found none in the rules of play.

### Bug: on a terminal of 16 colors, a cane rat's `~~` can't be seen once it's marked
- **Input.** Run `TERM=xterm tmp/main --seed 1208`, and close the help. Type this line, where `_` is Space. It plays two nights, waits for a cane rat on the third, and listens twice.

      pjjljlp_pjp_kkkhkhphhhpp_pjhp_kpkkhp_kkkphp_pjjp_hhhpkhkhkhp_ljljljljljljljlpw__

- **The right answer.** At "Dawn in 275", a `~~` shows two cells east of her and three south, behind the rat's `==` and `##`. README.md, NOTES.md and the help all say that a bound shows as `##`, `==` and then `~~`, and README.md asks only for a terminal of 80 by 24.
- **What it did.** It drew the `~~` in red on the same red (codes 31 and 41), so the cell is a blank red block. `TERM=screen` and `TERM=linux` do the same, and `TERM=xterm-256color` is right. It isn't rare on those terminals: it happens to every `~~` on a marked cell, and `w` marks the bound that stops her. The `##` and `==` still show, so the rat can still be hunted.

### What I tried
I looked mostly at what the last review didn't: other kinds of terminal, the shell around the game, and whether a meadow can be unwinnable.
- Four whole games, typed into the built program on a terminal of 16 colors, and all won. After each of the 1,904 keys I compared every sign's color with its background, and only the `~~` above was lost. No line was cut short.
- `NO_COLOR`, `TERM=dumb`, `TERM=vt100`, no `TERM`, the C locale, and input or output through a pipe.
- Ctrl-Z in mid-leap, then `fg` or `bg`. SIGTERM, and closing the terminal in mid-leap. Keys that arrive just before and after she lands by herself. Sizes from 1 by 1 to 400 by 120.
- A paste, capitals, control and function keys, the keypad's Enter, Esc just before another key, and bytes that aren't UTF-8. None played a turn that it shouldn't.
- 9,640 keys at once, through 40 games. They took 3 seconds of work and left it using under 4 MB. It does almost no work while it waits for a key.
- README.md's gap that "not every meadow is known to be winnable". A player that looks two turns ahead won every one of meadows 0 to 1,999, given up to four tries. So none of those is impossible, though that doesn't show that each can be won by ear.

I have nothing to add to the four things above for the owner to decide.
