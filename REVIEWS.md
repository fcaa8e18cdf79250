# Reviews

## 2027-01-07, at 53dc7ec
**No bug found.**

### What I tried
- The built program on a terminal: both help pages, keys and the help in mid-leap, shrinking the terminal in mid-leap, two leaps in quick succession, a leap on the last turn, 300 `w`s at once, stray keys, Ctrl-C, the last meadow and the one after it, bad seeds, and no terminal.
- 23,533 random keys in 40 games, starting on each of the four nights. After every key the screen fit and the field matched what she senses. Each of the 1,123 waits gave the same notice, clock, marks and aim as tapping Space and `m`.
- Making 20,000 meadows from across the range of numbers. None crashed or hung.
- The balance on meadows 0 to 199. The bot that learns the runs wins 150, the one that counts its mice 59, the ambusher of cane rats 6, and the other five none. Of twelve new ambushers, which count their catches and go for cane rats first, the best wins 11 of meadows 0 to 99. None of that goes against rule 9.

### For the owner to decide
All but the last are deliberate, or follow from the ticket. Cases 1 and 2 start just after the help is closed.
1. **`w` can say "Nothing came" of a mouse that it has marked.** On meadow 228, press `hhhjj` and then `w` five times. The last gives "Waited 20 turns. Nothing came." at "Dawn in 207". But on its third turn a mouse rustled 6 cells from her, under the tail of a gust. On the fourth that showed as `++` in still grass, so a player who was tapping Space would have known it for a mouse. This is the open question in NOTES.md, but stopping here would give away nothing hidden. It's rare: 5 of 16,500 waits ran on for more than five turns after such a sign.
2. **`w` doesn't stop when a mouse that she can see runs off silently.** On meadow 271, press `hhhjjw`, and there's an `o~` beside her. Space would show it gone on the next turn, but `w` waits 8 turns. Stopping would give away nothing here either.
3. **`w` never warns of dawn.** With enough in her jaws, Space says "Get back to the den before dawn" on every turn. `w` shows its own notice instead, and will wait until the game is lost.
4. **`q` is next to `w`, and quits at once.** Nothing is saved, so one slip from the key that's now pressed most loses up to four nights of play.
