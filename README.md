# Elephants in the Switch Tree

A data center's network, grown as an acacia at dusk and drawn by WebGPU. Eight racks sit in its crown, and four trunks give equal paths between them. Every spark is a packet, and every animal is a transfer. Most are mice, and are soon gone. A few swell into elephants, and when two of those get the same branch, it sags and turns red. The scheduler is an owl, which spots them by their running totals and flies one to an emptier trunk. A student can be the owl too, and carry them by hand. The idea is that of the Hedera scheduler (Al-Fares and others, 2010).

    stet run     # serves it at http://127.0.0.1:8080, for a browser that has WebGPU
    stet prove   # proves the claims
    stet test    # runs the tests, of which the page's take a few minutes

## What the owner has settled
The spec doesn't say these things.
1. **The keyboard reaches every rack, branch and elephant,** even during a pause (see What you can do). The shortcuts rest while Speed has the focus.
2. **An elephant on a snipped cable needs room for its whole demand,** so it may have to wait for the cable to grow back. Meanwhile it counts against the room on its other cables.
3. **A transfer that has no whole path waits at its rack, with no trunk.** At the first beat that begins with a path whole, by a mend or by regrowth, it gets a random trunk among those that are, which isn't a move. Meanwhile it counts toward the limits and holds up no other, and its rack's tip counts it. If it was sent from rack to rack, the story says that it "is waiting for a path". One that has a trunk keeps it, snipped or not, until it's moved.
4. **The owl stays with the elephant that it's watching,** for as long as that one lacks room and some trunk has room for it. On the fifth beat it moves it, to the emptiest trunk with room at that time. Once it has, or that one no longer needs or can have a move, it turns to the youngest that it can help, and counts from one. A beat spent asleep ends a watch. It leaves a carried elephant alone, though it still counts its demand, and picking up the one that it's watching ends that watch at once.
5. **A sleeping owl spots nothing.** The story then says "Jabu has grown into an elephant, going A → D." Elephants are named either way, so that the table and the chart go on.
6. **A swipe that starts on a branch is a click,** so that a shaky hand snips no neighbors. One that starts on an elephant carries it, and snips nothing.
7. **Undo needs room, like any move,** so it's refused while the old path is snipped or has no room. A student who clears a collision therefore can't bring it back: once Kibo has left violet in the opening, it can't return while Zuri is there.
8. **While Undo remembers a move, no new elephant takes the name of the one that was moved,** even after that one has finished. It gets the next free name.
9. **The chart's panel agrees with the tree, paused or not.** Its two figures are worked out from the table's rows. They, and the owl's line and beam, follow a drop, an undo, a snip or a mend at once. The owl is shown watching an elephant only while that one lacks room and some trunk has room for it. That changes neither the chart's past beats nor what the owl does at a beat, so a snip that's mended before the next one doesn't lose the owl its count.
10. **The table shows each heading and cell whole,** with or without a scroll bar. It's there in a window of 1150 by 520 or more, and covers no other panel.
11. **"The tree is full" shows once,** for five seconds after each refusal, clear of the racks, the job cards and the controls. A screen reader is told each time.
12. **A screen reader is told the marked cable's tip whenever that's snipped or becomes whole,** by any cause. It's told the result of every Enter that does something, even in the same words as before. Figures that change with each beat aren't read out.

## What you can do
- **Be the owl: drag an elephant to a trunk,** by its body or its name tag. It goes on sending, and each trunk shows the first sign that applies: "Here now" if it gives the path that the elephant has, "Snipped" if a cable on its path is, and otherwise "Has room" or "No room" by the owl's rule. Hold it over a trunk to light that path and read the reason.
- **Drop it on "Has room",** and it moves at once, even during a pause or with the owl asleep. On "No room" or "Snipped" it stays, and the story says why. Anywhere else, or at Escape, it just goes back. If it finishes first, the carry ends.
- **Undo your latest move,** by the button beside Pause or by U. The elephant returns at once to the trunk that it came from, even during a pause or with the owl asleep, and any watch on it ends. Packets on their way keep their path. Only one move is remembered, and a refused drop or putting an elephant back doesn't replace it. If that elephant has finished, the owl has moved it since, or its old path is snipped or has no room, nothing moves and the story says why. The owl's moves are never undone. While an elephant is carried, Undo does nothing and writes no line. A screen reader is told each line that it writes.
- **Drag a job onto a rack:** a swarm of mice, one enormous elephant, or a herd. A click on a rack runs the chosen job, and a drag from one rack to another sends an elephant between them.
- **Click or swipe a branch to snip it.** It grows back in 40 beats, or at another click.
- **Point at** an elephant, a branch or a rack to read its figures. An elephant's tip says why it wants what it does, which is a whole cable unless a rack holds it back, and names a snipped cable on its path.
- **Tab to the tree,** and a marker appears. Left and Right step it through the racks, the twigs, the boughs and the elephants, each from left to right, and Up and Down go between those rows. The marked thing shows its tip, which a screen reader is told when the marker arrives. On a rack or a branch, Enter does what a click would. On an elephant it picks it up: Left and Right then step through the trunks, Enter drops it, and Escape or leaving the tree puts it back. E starts an elephant from the marked rack, Enter on another rack sends it, and Escape cancels it. If the marked elephant finishes, the marker goes to the rack that it reached.
- **Send the owl to sleep,** and watch the chart's gap open between what the elephants want and what they get. You can also stop the background work, pause, or change the speed. The ? button lists the keys.

## Its rules
An elephant's *demand* is the estimate of how many packets a beat it could use. A path has *room* for it if every cable on the path is whole, and could carry that demand on top of all the other elephants'.

These are **proved**, of the network (site/src/network.stet) and of the data center that runs it for the page:
1. **A transfer is moved only after more than 40 of its packets have arrived, and only to a path with room.** That goes for the owl's moves, the student's and Undo. By the estimates at that moment, a move takes no other elephant's room away.
2. **No cable carries more than 12 packets in a beat,** counting both directions, and a snipped one carries none. A packet crosses one cable a beat at most, waits only for a cable that's full, and is received only at the end of its path.
3. **Every transfer finishes with exactly the packets it began with.** Each packet is always in just one place: with its sender, on the way, or received. A transfer ends only when each has been received once. Carrying, dropping and undoing touch no packet. Once the cables are whole and new work has stopped, every transfer does finish.
4. **The demands are fair shares of each rack's whole cables,** among the elephants alone. Those at a rack never add up to more than its cables can carry. An elephant gets less than a whole cable only if one of its racks is full, and no other there gets more than one packet more. That's the rack that's said to hold it back, or the sender if both do.
5. **Each transfer that's accepted starts just once,** with the size and racks that were asked for, at the first beat that begins with it due and a whole path for it. Transfers are accepted unless they would make more than 16 huge ones or 400 mice, counting those that wait, and there never are more.
6. **A snip or a mend changes the cable that was named, and no other.** Each beat brings a snipped cable one beat nearer to being whole, and nothing else changes a cable.
7. **No transfer is ever given a path with a snipped cable,** at its start or by a move. Every path is an unbroken chain of cables between its two racks.
8. **A drop moves the carried elephant exactly when that trunk's sign is "Has room",** and changes nothing else about any transfer. Each sign is the first that applies. "Snipped" blames the snipped cable that's nearest the sender. "No room" blames one that really couldn't carry them all: the one that the others want most of, or on a tie the nearest to the sender.
9. **Only an elephant can be picked up, and only one at a time.** Any can be, if none is carried. The owl neither watches nor moves it, and a beat ends the carry only by finishing that elephant.
10. **Undo moves only the elephant that the student last moved, and only to the trunk that it came from.** It does so exactly when nothing is carried, that elephant hasn't finished, the owl hasn't moved it since, and that trunk's sign would be "Has room". The move is then forgotten, and any watch on that elephant ends. Otherwise no transfer or watch changes, and the move stays remembered until a drop makes another.
11. **At each beat, the owl chooses only an elephant that lacks room and would have it on another trunk.** While it's awake it always finds such an elephant, if there's one that isn't being carried. It stays with that one for as long as a move would help, unless the student picks it up or moves it back. It makes the move when its count of beats watched reaches five, but that the count carries over from one beat to the next is only tested.
12. **The elephant that the owl chose counts as watched exactly while the owl is awake and a move would help it.** No other does. That the owl's line and beam go by this is only tested.
13. **No two elephants have the same name,** and while a move is remembered, none but the moved one has the name that's kept for Undo's lines. That the right name is kept, and that a free one is always found, are only tested.

Where the proofs stop:
- They use the code's own constants. That those are 12, 40 and so on is only tested.
- They start from a list of transfers to accept, or from a cable, trunk or elephant that has been chosen, and end before anything is drawn or put into words. That a job, a click or a key gets that far is only tested.
- The page is proved to make just one world, to run at most one beat in each of its steps, and to change a transfer only by a beat, a drop or an undo. Nothing proves that it never goes back to an earlier copy of the world, though today it keeps none.
- A beat is proved to end. The network is proved not to panic as it carries packets, estimates demands or changes a path. Elsewhere, as in making up a job or starting a transfer, a bad index or sum would panic, and the rules cover only the calls that return.
- Stet assumes that the page's runtime and the GPU behave as its models of them say.

These are **only tested**:
- That senders keep their cables full, even while others are snipped, and that no transfer is starved while new work keeps coming.
- Which transfers each job asks for, and how much work the data center finds for itself.
- That the first trunks are spread evenly, that the owl turns to the youngest elephant, that it goes to the emptiest trunk, that moves come to an end, and that jobs finish sooner with the owl than without it.
- All that's drawn or written on the page, and all that the pointer and the keys do, such as which cable a click names, which trunk a drop is on, the words of a sign and its reason, the lines that Undo writes, the chart's figures, that the table's words fit, what a screen reader is told, and that name tags keep apart. The page's tests run on a software GPU, and it hasn't been tried on a real one, or with a real screen reader. That the marker's ring is behind the names, and the story's dark backing, were only looked at in pictures. The tests' browser draws no scroll bar, so they measure the 15 pixels that are kept for one. They know that words are told again by the number on their element. A real scroll bar, and that such an element is drawn afresh, were checked by hand in Chromium.

## Known limits
The owner has left these as they are. REVIEWS.md has the steps for each.
- In a window under 520 pixels high, the marker's tip hides the story, so someone who uses the keys sees none of Undo's lines. A screen reader is told them.
- On a touch screen about 300 pixels high, the controls lie under some racks' letters, and take their touches. The houses below them are clear.
- By touch, a rack's or a branch's figures can't be read, since a touch runs the job or snips.
- Escape doesn't cancel the drag of a job or of a new transfer.
- If the page misses a mouse button's release, just moving the pointer snips.
- A screen reader isn't told of the owl's moves, or of what S or M does to cables that aren't marked.

## What was decided
- A transfer that's waiting for a path has no animal yet, and its age counts from when it gets a trunk.
- A snip is no exception to the first rule. Packets that meet it are sent again, but a transfer that's under the threshold waits for the cable to grow back.
- A move needs room for the whole demand, so an elephant can be stuck, and the page says so. Room takes no account of transfers that are under the threshold.
- Two racks of one pair meet at a fork, and don't go down to a trunk.
- Estimates are whole packets. If a rack has more elephants than packets to share, the youngest want 0, and the owl still moves them off a snipped cable.
- What an elephant gets is its mean over eight beats. Elephants take turns on a crowded cable, so one can show 0 there while it waits. The chart adds up the unrounded rates, for the cramped elephants and the others apart, and counts neither group for more than it wants.
- A press on an elephant becomes a drag after 5 pixels, so a shaky click doesn't end the owl's watch. A trunk takes a drop anywhere from its sign down to its roots.
- A name tag takes the pointer from whatever is behind it. Where a body overlaps another or a rack, the nearer middle wins.
- Tags keep clear of each other, the racks and the signs, with the older elephant choosing first. One that has had to move away has a thread to its elephant.
- While the keys or the pointer are carrying, the other can't pick anything up. A click takes the focus from the tree, which puts back what the keys carry. A click on Undo is the exception, and leaves the carry alone.
- If an elephant finishes while the keys carry it, the marker goes to the rack that it reached, and the Enter that would have dropped it does nothing. A screen reader is told if the marked sign changes.
- The chart marks the student's move or undo with a white bar, at the beat before it, so those between the same two beats share a bar.
- An undo that's refused for a snip or for lack of room can be tried again later. If the owl has moved the elephant and it has also finished, the story says that it has finished.
- When Undo writes a line, a pointer that's lying on something gives up its tip, so that the line shows. A screen reader is told just that line, without the marker's tip.
- The story's line about a transfer that's sent goes by the cables at that moment. It adds none when a waiting one starts.
- The owl flies along with an elephant that it has moved, but with no beam, since that one now has room. Sending the owl to sleep puts the beam out at once too.
- Enter on a rack's letter tells a screen reader the job's line, as Enter on the marker does. When the marker is hidden, the last thing that was told stays in the page, so that a click on the marked cable is still heard.
- A held arrow goes on stepping, and no other key repeats.
- While an elephant is being aimed by the keys, the marker keeps to the racks, as a drag does. Enter on its own rack does nothing, and leaving the tree cancels it.
- The marker takes the elephants in the order that they stand in when a key is pressed, so two that pass each other change places.
- If the pointer and the marker are both on something, the tip is that of whichever was used last. The marker's tip leaves room for the story's latest line, except in a short window.
- Jobs are refused past 16 huge transfers, or 400 mice. The warning stands just above the story, and the pointer passes through it.
- Every visit opens on the same collision. It built up while the owl slept, so the story opens with elephants that have "grown".

## The code
It's all in site/src. The rules are in whole numbers, and know nothing of the picture: start with network.stet, which uses tree, cables, packets, transfers, demand and scheduler. data_center.stet feeds it jobs. world.stet joins that to scene/, where each thing is cut out of a quad by its shader. session.stet has the page's state, hand.stet the pointer, marker.stet the keyboard, tips.stet and signs.stet the words, and panels/ the views.

The page uses Stet's look, icons, data table, dialog, tooltips, shortcuts and list keys. It leaves out extra/sortable, since a job or an elephant is dropped on a place in the picture and not into a list, and extra/gestures, since nothing pans or zooms. It leaves out toasts too, since a warning there can't be replaced or given more time, and stays while the pointer lies on it. The tips about things in the picture are its own, because a tooltip needs an element to point at.
