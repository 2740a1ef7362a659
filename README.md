# Elephants in the Switch Tree

This page shows networking students how huge transfers collide in a data center, and how a scheduler moves them apart. The network is a tree with several equal paths, and the scheduler is an owl. You can start jobs, snip cables and do the owl's work yourself. The idea is that of the Hedera scheduler (Al-Fares and others, 2010).

## Watch the owl clear a collision
Run this in the project's folder, and open http://127.0.0.1:8080 in a browser that has WebGPU.

    stet run

Every visit opens on the same collision, which built up while the owl slept. Press P to pause and play as you read, or reload to start again.

1. Kibo (A → F) and Zuri (B → D) both go by the violet trunk. The branch that they share sags and glows red, and their name tags are red too. Each wants 12 packets a beat, and gets about 6.
2. The owl flies down, and the panel at the bottom left says "The owl has its eye on Zuri."
3. About four seconds in, the story under the tree says "The owl moved Zuri from violet to azure, which has room for 12 a beat." The tags are no longer red, and the panel says "Every elephant has room."

To clear it yourself, reload, press P at once, and drag Kibo to the amber trunk, on the right. The story says "You moved Kibo from violet to amber."

## What you see
- The eight houses are **racks** of computers, lettered A to H. They stand in pairs, and each pair has two switches below it, called **forks**.
- The four **trunks** are switches too. From the left, they are jade, azure, violet and amber.
- Every branch is a cable. A **twig** joins a rack to a fork, and a **bough** joins a fork to a trunk. Each trunk gives a **path** between two racks, though the racks of one pair meet at a fork without going down to it.
- Time goes by in **beats**, which take 0.8 seconds at the normal speed. Each spark is a packet, and crosses one cable in a beat.
- Each animal is a **transfer** of packets between two racks. Most are **mice**, of up to three packets, and the rest are **huge**. A huge one becomes an **elephant** once more than 40 of its packets have arrived.
- An elephant's **demand**, or what it wants, is an estimate of how many packets a beat it could use. A path has **room** for it if every cable there is whole, and could carry that demand on top of the other elephants'. Smaller transfers aren't counted.

## What you can do
- **Drag a job's card onto a rack** to start a swarm of mice, one enormous elephant or a herd. A click on a rack runs the chosen job, and a drag between racks sends an elephant.
- **Click or swipe a branch** to snip it. It grows back in 40 beats, or at another click.
- **Drag an elephant to a trunk,** by its body or its tag. The Undo button, or U, takes that move back.
- **Point at** an elephant, a branch or a rack to read its figures in a tip. An elephant's tip says why it wants what it does, and names a snipped cable on its path.
- **Send the owl to sleep,** and watch the chart's gap open between what the elephants want and what they get. You can also stop the background work, pause, or change the speed.
- **Tab to the tree** to do all this by the keys. The ? button lists them.

## What is proved, and what is only tested
`stet prove` proves the spec's three rules, of the network and of the data center that runs it for the page.

1. **A transfer is moved only after more than 40 of its packets have arrived, and only to a path with room.** That goes for the owl, the student and Undo. By the estimates at that moment, a move takes no other elephant's room away.
2. **No cable carries more than 12 packets in a beat,** counting both directions, and a snipped one carries none. A packet crosses one cable a beat at most, waits only for a cable that's full, and is received only at the end of its path.
3. **Every transfer finishes with exactly the packets it began with.** Each packet is always in just one place, and a transfer ends only when each has been received once. Carrying, dropping and undoing touch no packet. Once the cables are whole and new work has stopped, every transfer does finish.

It also proves each rule below that begins with **Proved**. Those say how transfers start, what a snip changes, that demands are fair, whom the owl chooses, what a drop and Undo move, and that names differ.

The proofs have limits.
- They use the code's own constants. That those are 12, 40 and so on is only tested.
- They start from transfers to accept, or from a cable, trunk or elephant that has been chosen. They end before anything is drawn or put into words.
- The page is proved to make just one world, to run at most one beat in each step, and to change a transfer only by a beat, a drop or an undo. Nothing proves that it never goes back to an earlier copy of the world, though today it keeps none.
- A beat is proved to end, and the network not to panic as it carries packets, estimates demands or changes a path. Elsewhere a bad index or sum would panic, and the rules cover only the calls that return.
- Stet assumes that the page's runtime and the GPU behave as its models of them say.

**The other rules are only tested,** by `stet test`, which takes about a quarter of an hour. That includes all that's drawn or written, and all that the pointer and the keys do. It's also only tested that each job asks for the right transfers, that the background work keeps the tree busy, that first trunks are spread evenly, that senders keep their cables full, that no transfer is starved while work keeps coming, that moves come to an end, and that jobs finish sooner with the owl.

The page's tests use a software GPU, and nobody has tried a real GPU, touch screen or screen reader. The tests measure the room that's kept for a scroll bar, and know that words are told again by a number on their element. A real scroll bar, the redrawing of that element, the marker's ring behind the names and the story's dark backing were only checked by hand.

## The rules
These add to the three above, and to SPEC.md.

### Transfers and cables
- **Proved:** Work is accepted unless it would make more than 16 huge transfers or 400 mice, counting those that wait, and there never are more.
- **Proved:** Each accepted transfer starts just once, with the size and racks that were asked for, at the first beat that begins with it due and a whole path for it.
- **Proved:** No transfer is given a path with a snipped cable, at its start or by a move. Every path is an unbroken chain of cables between its racks.
- **Proved:** A snip or a mend changes only the cable that was named. Each beat brings a snipped cable one beat nearer to being whole, and nothing else changes a cable.
- A transfer starts on a random trunk among those with a whole path, which isn't a move. If there's none, it waits at its rack, and holds up no other. Meanwhile it has no animal, its rack's tip counts it, and its age hasn't begun.
- A transfer that's sent from rack to rack "is waiting for a path" in the story if it has none at that moment. No line is added when it starts.
- A transfer keeps its trunk until it's moved. Packets that meet a snip are sent again, and a transfer that isn't yet an elephant waits for the cable to grow back. After a move, packets on their way keep their path.

### Demand and room
- **Proved:** Demands are fair shares of each rack's whole cables, among the elephants alone, and never add up to more than those carry. An elephant wants less than a whole cable only if one of its racks is full, and no other there gets over one packet more. That rack is said to hold it back, or the sender if both do.
- Demands are whole packets. If a rack has more elephants than packets to share, the youngest want 0, and the owl still moves them off a snipped cable.
- A move needs room for the whole demand, even off a snipped cable, so an elephant can be stuck, and the page says so. Meanwhile it counts against the room on its other cables.

### The owl
- **Proved:** At each beat that it's awake, the owl chooses an elephant that lacks room and would have it on another trunk, if there's one that isn't being carried. It watches that one for as long as a move would help, unless the student picks it up or moves it back. It makes the move when its count of beats watched reaches five.
- **Proved:** It has its eye on the one that it chose exactly while it's awake and a move would help that one, and never on another.
- The count carries over from beat to beat, and the move is to the emptiest trunk with room. The owl then turns to the youngest that it can help, and counts from one.
- A beat spent asleep ends a watch. A snip that's mended, or a sleep that ends, before the next beat doesn't.
- Its line in the panel and its beam follow its eye at once, even during a pause. So it flies along with an elephant that it has moved, but with no beam.
- A sleeping owl spots nothing, so the story says that a transfer "has grown into an elephant". It's named either way.

### Carrying an elephant
- **Proved:** Any elephant can be picked up if none is carried, and nothing else can. That ends any watch on it. The owl neither watches nor moves it, and a beat ends the carry only by finishing it.
- **Proved:** Each trunk has the first of these signs that applies: "Here now" if it gives the path that the elephant has, "Snipped" if a cable on its path is, and then "Has room" or "No room". "Snipped" blames the snipped cable nearest the sender. "No room" blames one that really couldn't carry them all, which is the one that the others want most of, or on a tie the nearest to the sender.
- **Proved:** A drop moves the elephant exactly when the sign is "Has room", and changes nothing else about any transfer.
- A carried elephant goes on sending, and its demand counts. Holding it over a trunk lights that path and gives the sign's reason.
- A drop works at once, even during a pause or with the owl asleep. On "No room" or "Snipped", the story says why the elephant stays. On "Here now", off the trunks or at Escape, it just goes back.
- While the keys or the pointer are carrying, the other can't pick anything up.

### Undo
- **Proved:** Undo moves only the elephant that the student last moved, and only to the trunk that it came from. It does so exactly when nothing is carried, that elephant hasn't finished, the owl hasn't moved it since, and that trunk's sign would be "Has room". The move is then forgotten, and any watch on that elephant ends. Otherwise no transfer or watch changes, and the move is remembered until a drop makes another.
- **Proved:** While a move is remembered, a name is kept for its elephant, even after that has finished, and no other elephant has it. No two elephants share a name.
- The kept name is the moved elephant's own, and a new elephant gets the next free one.
- Undo works at once, even during a pause or with the owl asleep. Since it needs room, it can't bring a collision back, but it can be tried again later.
- The story says what Undo did, or why it couldn't. If the owl has moved the elephant and it has also finished, it says that it has finished. A resting pointer gives up its tip, so that the line shows. During a carry there's no line.

### The pointer
- A swipe that starts on a branch is a click, so a shaky hand snips no neighbors. One that starts on an elephant carries it after 5 pixels, and snips nothing.
- A trunk takes a drop anywhere from its sign down to its roots.
- A name tag takes the pointer from whatever is behind it. Where a body overlaps another or a rack, the nearer middle wins.

### The keyboard
- A marker reaches every rack, branch and elephant, even during a pause. Left and Right step through the racks, twigs, boughs and elephants, each from left to right as they stand at that moment. Up and Down go between those rows.
- On a rack or a branch, Enter does what a click would. On an elephant it picks it up. Left and Right then choose a trunk, and Enter drops it.
- E starts an elephant from the marked rack, and the marker then keeps to the racks. Enter on another rack sends it, and on its own does nothing.
- Escape or leaving the tree cancels a new elephant, or puts back a carried one. A click leaves the tree, except one on Undo during a carry.
- If the marked or carried elephant finishes, the marker goes to the rack that it reached. The Enter that would have dropped it does nothing.
- If the pointer and the marker are both on something, the tip is that of the one that was used last. The marker's tip leaves room for the story's latest line.
- A held arrow goes on stepping, and no other key repeats. The shortcuts rest while Speed has the focus.

### The screen reader
- It's told the marker's tip when the marker arrives somewhere, when the marked sign changes, and when the marked cable is snipped or becomes whole, by any cause. Figures that change with each beat aren't read out.
- It's told the result of every Enter that does something, which on the marker is any new line of the story and then the tip. For Undo, or Enter on a rack's letter, it's told just the line.
- It's told each warning, and repeated words are told again. Hiding the marker leaves its last words, so that a click on the marked cable is still heard.

### The panels and tags
- What an elephant gets is its mean over eight beats, so one can show 0 while it waits its turn on a crowded cable.
- The chart adds up the unrounded rates, for the red elephants and the others apart, and counts neither group for more than it wants. Its two figures follow a drop, an undo, a snip or a mend at once, and its past beats don't change.
- The chart marks the owl's move with gold dashes. The student's move or undo gets a shorter white bar at the beat before it, so several can share one.
- When the owl's line says that no trunk has room, it names the youngest elephant that's stuck. When it says that one is cut off, by a rack's losing both twigs, it names the oldest.
- The table is there in a window of 1150 by 520 or more. It shows each heading and cell whole, with or without a scroll bar, and covers no other panel.
- "The tree is full" shows once, just above the story, for five seconds after each refusal. It's clear of the racks, cards and controls, and the pointer passes through it.
- Tags keep clear of each other, the racks and the signs, and the older elephant chooses first. One that has had to move away has a thread to its elephant.

## Known limits
The owner has left these as they are.
- In a window under 520 pixels high, such as a laptop's at 200% zoom, the marker's tip hides the story. Someone who uses the keys then sees none of Undo's lines, though a screen reader is told them.
- On a touch screen about 300 pixels high, the controls lie under some racks' letters and take their touches, as under E and F at 740 by 304. The houses below the letters still work.
- By touch, a rack's or a branch's figures can't be read, since a touch runs the job or snips.
- Escape doesn't cancel the drag of a job's card, or one between racks. Letting go over a rack still starts the work.
- If the page misses a mouse button's release after a press on the sky, as a context menu might cause, just moving the pointer snips each branch that it crosses.
- A screen reader isn't told of the owl's moves, or of what the S and M keys do to cables that aren't marked.

## The code
It's all in site/src.
- network.stet has the rules, in whole numbers, with the help of tree, cables, packets, transfers, demand and scheduler. Start there. data_center.stet feeds it jobs, and runs the owl's watch, the carry and Undo.
- world.stet joins that to the picture in scene/, and to notebook.stet, which keeps the table's rows and words the story. status.stet and history.stet feed the chart.
- hand.stet is the pointer, and marker.stet the keyboard. tips.stet and signs.stet word what they're on, and announcer.stet decides what a screen reader is told.
- session.stet has the page's state, and panels/ has the views.
- Each file's tests are beside it, and those that open the page are in page_tests/, by subject. Some spec functions and plain models look like the code that they check. Keep them apart, so that one slip can't change both.

The page uses Stet's look, icons, data table, dialog, tooltips, shortcuts and list keys. It leaves out extra/sortable, since things are dropped on a picture and not into a list, and extra/gestures, since nothing pans or zooms. It leaves out toasts, since a warning there can't be replaced or given more time, and stays while the pointer lies on it. Its tips are its own, because a tooltip needs an element to point at.
