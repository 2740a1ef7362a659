# Reviews

## 2027-01-09, after Undo (e9d5cf2)
One small bug was found, in the layout. Nothing broke the spec's three rules or the ticket for Undo.

### What was tried
- 100,000 random steps of the pointer, the keys, Undo, snips, pauses and resizes, with up to 16 elephants. A separate check looked at each move's threshold and room, each cable's load and each huge transfer's packets. There were 938 moves, 52 of them undos. Nothing panicked, and all 40 trees emptied afterward.
- The page in Chromium, on a software GPU: undoing twice, Undo by touch and by a second finger during a carry, U after using Speed or Owl and with the help open, and Enter held on the buttons.
- The layout in about 30 windows, 24 of them both with and without a touch screen.
- No real GPU, touch screen or screen reader was used.

### Bugs
1. **In a window from 1150 to about 1220 pixels wide, the table hides where each elephant is going.**
   - Input: open the page at 1180 by 820, which is a tablet on its side.
   - Right answer: the Racks column says "A → F", "B → D", "H → C" and "E → G", as it does from 1240 up. Those two racks are what a student needs to see who collides with whom.
   - What it did: it shows "A …", "B …", "H …" and "E …". At 1150 by 650, with background work off, Amara's running total of 1039 also shows as "1…", 54 seconds in.

### For the owner to decide
1. **Undo can't take back a move that cleared a collision.** This is README's open question, and it's the usual case. Over 1,500 beats with the owl asleep, every move that a sign allowed was made and undone at once. Undo refused 4,826 of 7,092, which were all of those that rescued a red elephant.
2. **In a window under 520 pixels high, someone who uses the keys sees none of Undo's lines.** A laptop zoomed to 200% has such a window. At 683 by 384, pause at the opening, carry Kibo to amber by the keys, and press U. The marker's tip hides "Kibo can't go back to violet…", so the key seems dead. A screen reader is told. README allows this for a short window.
3. **Undo can say that an elephant has finished while one of that name is walking.** At the opening, move Tembo to amber, and let the page run for 309 beats, or about four minutes. Just under "The owl spotted Tembo, an elephant going F → D.", Undo writes "Tembo has finished, so your move can't be undone."
4. **During a pause, the chart's panel lags behind what the student does,** until the next beat. Pause when the owl has its eye on Zuri, and move Kibo to amber: no elephant is red, but the owl still "has its eye on Zuri". Or pause at the opening and snip both of A's twigs: the table's wants add up to 36, and the chart still says 48.
5. **On a touch screen about 300 pixels high, the controls lie under some racks' letters, and take their touches.** That's E and F at 740 by 304, and at 568 by 260 the letter G is on Speed. The houses below them are clear.
