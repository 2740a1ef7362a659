# Reviews

## 2027-01-09, after Undo (e9d5cf2)
One small bug was found, in the layout. Nothing broke the spec's three rules or the ticket for Undo.

### What was tried
- 100,000 random steps of the pointer, the keys, Undo, snips, pauses and resizes, with up to 16 elephants. A separate check looked at each move's threshold and room, each cable's load and each huge transfer's packets. There were 938 moves, 52 of them undos. Nothing panicked, and all 40 trees emptied afterward.
- The page in Chromium, on a software GPU: undoing twice, Undo by touch and by a second finger during a carry, U after using Speed or Owl and with the help open, and Enter held on the buttons.
- The layout in about 30 windows, 24 of them both with and without a touch screen.
- No real GPU, touch screen or screen reader was used.

### Bugs
1. **In a window from 1150 to about 1220 pixels wide, the table hides where each elephant is going.**
   - Input: open the page at 1180 by 820, which is a tablet on its side.
   - Right answer: the Racks column says "A → F", "B → D", "H → C" and "E → G", as it does from 1240 up. Those two racks are what a student needs to see who collides with whom.
   - What it did: it shows "A …", "B …", "H …" and "E …". At 1150 by 650, with background work off, Amara's running total of 1039 also shows as "1…", 54 seconds in.

### For the owner to decide
1. **Undo can't take back a move that cleared a collision.** This is README's open question, and it's the usual case. Over 1,500 beats with the owl asleep, every move that a sign allowed was made and undone at once. Undo refused 4,826 of 7,092, which were all of those that rescued a red elephant.
2. **In a window under 520 pixels high, someone who uses the keys sees none of Undo's lines.** A laptop zoomed to 200% has such a window. At 683 by 384, pause at the opening, carry Kibo to amber by the keys, and press U. The marker's tip hides "Kibo can't go back to violet…", so the key seems dead. A screen reader is told. README allows this for a short window.
3. **Undo can say that an elephant has finished while one of that name is walking.** At the opening, move Tembo to amber, and let the page run for 309 beats, or about four minutes. Just under "The owl spotted Tembo, an elephant going F → D.", Undo writes "Tembo has finished, so your move can't be undone."
4. **During a pause, the chart's panel lags behind what the student does,** until the next beat. Pause when the owl has its eye on Zuri, and move Kibo to amber: no elephant is red, but the owl still "has its eye on Zuri". Or pause at the opening and snip both of A's twigs: the table's wants add up to 36, and the chart still says 48.
5. **On a touch screen about 300 pixels high, the controls lie under some racks' letters, and take their touches.** That's E and F at 740 by 304, and at 568 by 260 the letter G is on Speed. The houses below them are clear.

## 2027-01-09, a second look (9408dc9)
Two small bugs were found, and both show only when the tree is crowded. Nothing broke the spec's three rules, but this review mostly left those and Undo to the one above.

### What was tried
- The built page in Chromium, on a software GPU, with up to 15 elephants: the table, the tips and the warnings, on a laptop and on a phone held either way.
- Drags that are disturbed: by a second mouse button, by Escape, by the keys, by leaving the window or crossing a panel, and by losing the GPU.
- Caps Lock, forced colors, a larger font, and windows from 1 by 1 to 5120 by 1440. With 15 elephants, five Searches and a carry, a frame took about 6 ms, apart from drawing.
- The world left alone for 18,000 beats, which is four hours at the normal speed. Nothing panicked, finished animals didn't pile up, and no elephant was said to get more than 12.
- No real GPU, touch screen or screen reader was used. What a screen reader is told was read from the page's live region.

### Bugs
1. **With eight or more elephants, the table hides where many of them are going, even in a large window.** The review above saw this only from 1150 to about 1220 pixels wide.
   - Input: open the page at 1366 by 768, in a browser whose scroll bars take up room. Run Training on rack A, as the help suggests, and wait 19 seconds for the eighth elephant.
   - Right answer: the Racks column still says "B → D", "H → C", "E → G" and "F → G". A crowd is when a student most needs those, to see who's in whose way.
   - What it did: it shows "B …", "H …", "E …" and "F →…". With twelve elephants, nine are cut short, at 1280, 1366 and 1920 pixels wide alike.
2. **Each refused job adds another copy of "The tree is full", until they cover the page.**
   - Input: at 390 by 800 on a touch screen, choose Training, and tap racks A to H in turn. The last five are refused.
   - Right answer: the warning shows once, or a few times at most, and the tree and the jobs can still be used.
   - What it did: two copies cover all four job cards and take their touches. Five cover the trunks, the story and the chart too, for five seconds. At 1366 by 768, click rack H's house 24 times in about eight seconds: twelve copies cover the table and reach up to the rack, and then stay for as long as the pointer is left there.

### For the owner to decide
1. **A screen reader isn't told that the marked cable has grown back, or that Enter then snipped it.** Tab to the tree, press Down and Enter, and it's told "Snipped… Press Enter to mend it now." Wait 35 seconds and press Enter: the cable is snipped again, and nothing is said. Nor is anything said for a second Enter on a rack during a pause, which starts a second job, or for S, M or the owl's moves. README promises a tip only when the marker arrives.
2. **By touch, a rack's or a branch's figures can't be read.** Holding a finger on a rack shows no tip, and lifting it runs the job. Touching a branch snips it. So on a phone, nothing gives a cable's "Carrying 12 of 12 packets", which is one of the spec's three rules.
3. **Escape cancels the drag of an elephant, but not of a job or a new transfer.** Drag Training over rack C, or drag from A to F, press Escape, and let go: the work starts, and can't be taken back. By the keys, Escape does cancel a new transfer.
4. **If the page misses a mouse button's release, just moving the pointer snips.** A press on the sky, and then a pass across the tree with no button down, snipped all 16 boughs. The missed release was staged. A context menu might cause one, as after Control-click on a Mac, but that couldn't be tried here.
