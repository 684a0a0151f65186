# One Picture for Everyone

Between 200 and 350 peers live on islands, and trade the 36 tiles of one picture. Each asks for the tile that's rarest among its neighbors, and favors those who have given it most. The peer with the gold halo is the source. Remove it too soon, and the tiles that it never passed on are crossed out in every mosaic.

    stet run     # serves it at http://127.0.0.1:8080, for a browser that has WebGPU
    stet prove
    stet test

## What you can do
- **Remove the source,** or any other peer. The panel counts each tile's copies, and dims those that only the source has.
- **Link** any two peers, or drag out to sea for a new one, which takes the nearest empty place if any is close. **Throttle** or **cut** links. The bridges matter most.
- **Drop** the picture on another peer, which brings extinct tiles back.
- **Star** a tile by tapping it in the panel's picture, whatever the tool. Peers want it first, and each that holds it has a green ring. Tap another to move the star, or the same one to take it off.
- **Go back** by tapping or dragging on the chart. Unpause or change something there, and a new try begins.
- **Start over** with the peers, links, throttles, sources and star that are on show.
- Zoom, pan once you've zoomed in, pause, hurry, or ask for new islands, which forgets all tries and the star.

A swipe runs straight between the places where the pointer is reported, and acts along just the part of that path that's on the stage, however fast it is. A link that's let go off the stage makes nothing.

With a keyboard, Tab to the stage, which shows a cursor and a line of help, in the past too. The arrows move the cursor, faster with Shift, + and - zoom, and Enter or Space taps. If the cursor and its help aren't on show, as after a click or when they're scrolled out of sight, Enter or Space only brings them up. A link takes a press at each end, and Escape gives it up. The panel's picture is one Tab stop, where the arrows move from tile to tile, and Enter or Space taps. On the chart, the arrows step a second, Home goes to the earliest moment, and End to the latest state. So does stepping or dragging past the last moment.

## The view and the window
Zoomed all the way out, the stage shows every peer of every moment, and zooming in can reach each. A view that isn't zoomed in keeps them all in sight when the window changes. Placing or removing a peer doesn't move the view. The widest view is centered on the sea, and once it has grown for a newcomer, it stays that wide until there are new islands. "Looking back" and the line of help lie over the stage's edges, and taps go through them.

Placing newcomers at the edge of a wide window, then of a tall one, and so on, widens the view without end. So Link makes nothing more than 100,000 peers' spacings out, where a peer soon couldn't be drawn or tapped. By then the whole sea is a pixel or two wide.

The page fits any window from 320x320. No part covers another, every control takes its own taps, the verdict can be read whole, and the sea is the largest part. A window that holds neither 320x480 nor 480x320 scrolls to manage that, and a finger scrolls it by the panel, the tools or the figures above the chart. High contrast mode isn't supported.

## The rules
A tile is sent in 120 blocks. In the tick after the last is sent, the link has a whole copy, called a parcel, which arrives even if its sender leaves. Cutting the link destroys it, and so does removing the peer that it's bound for. A tile that's only partly sent isn't a copy. A link goes when either of its peers leaves, so a parcel from a peer that has left can't be cut.

The brief says that a request is for "a rarest missing tile that a neighbor can offer". Here that's the rarest that any of its neighbors holds, so a peer passes over a common tile while it waits its turn for a rarer one. A tile that's already on its way doesn't count as missing. Many links to the source therefore slow everyone down, since a peer that's linked to it takes nothing from its other neighbors while there's a tile that only the source offers.

## The star
At most one tile is starred. It can be any tile, even an extinct one, and a fresh page has none.

**A peer's choice** is among those of its rarest tiles that the neighbor whose turn it takes can send. If the starred tile is one of them, it asks for that, and otherwise luck decides. So a star only settles ties, and never beats a rarer tile. The star doesn't change whom a sender serves, and uploads that are under way carry on. Starring alone gives no peer a tile and takes none away, and a sea that never has a star trades just as it did before there were stars.

**A peer has a ring** exactly when it holds the starred tile, so a parcel that's still crossing earns none. The rings lie under the links and the mosaics.

**The star is part of the world.** Setting, moving or taking it off is a change like any other, which is marked on the chart, and begins a new try in the past. Each moment has the star that it had then.

## The timeline
**The clock** counts whole seconds of 30 ticks since the picture came. It stops at the first whole second when nothing is being sent, crossing or able to be asked for, and goes on when a change gives the peers something to do. A second's *moment* is the world as the clock reached it, before any change made while it stood there.

**The chart** draws all copies, and the copies of the rarest tile, at every moment of this try, and marks each second in which the viewer changed something. Its text gives the figures of the second on the clock. While the page is paused, or once that second has a change, it gives those of the world on show, as the panel does.

**The results** are the first moment when a source is present and every tile has a copy outside the sources, and the first when there are peers and all are complete. As in the verdict, a parcel that's bound for a source isn't outside it. Only moments count, so a Drop that leaves nothing to trade while the clock is stopped brings no result.

**Going back** pauses, and shows exactly the world that was. The camera and the tool stay. A mark on a peer who isn't there is dropped, and so is any gesture that's under way on the stage. The latest 300 seconds can be reached, which takes about 20 MB on a full sea. A moment that has dropped out of reach stays so, even in a new try that's shorter.

**A new try** begins when the viewer unpauses in the past, or changes the world there. It keeps the history up to that moment, and repeats the old try tick for tick until the first change in either. The try that was left turns faint, can't be visited, and replaces the one before it.

**Start over** clears the tiles of all but the sources, and every upload, parcel, gift and turn. That's moment 0 of a new try, paused, so a second Start over replaces the faint try. The peers' luck starts over too, so on islands that haven't been changed and have no star, the first try repeats exactly.

## What's proved
The proofs cover the rules and the figures, and not the page around them. **It's only tested** that a button, key or gesture carries out the right rule on the right peer, link, tile or second, and that the words, the chart and the sea show what the rules worked out.

**Sending**
- A peer only ever uploads a tile that it holds.
- In a tick, a peer sends no more than its limit over all of its links, and no more than the throttle allows on a throttled one. The amounts themselves, 8 blocks and 1, are only tested.
- A peer leaves some of its limit unused only if each of its uploads is finished or throttled. Trading never drops an upload or sets it back.
- One parcel sets out for each tile whose last block has been sent, and trading never loses it. In a tick, a peer gains just the tiles whose parcels have landed.

**Asking**
- An upload starts only by a request. That's for a tile which the sender holds, and which the asker neither has nor has on its way.
- Of all the tiles that the asker could ask any neighbor for, none is held by fewer of its neighbors than the one that it asks for.
- When a tick comes to a peer, it takes a request exactly if it has some of its limit to spare and a neighbor is waiting. A neighbor is waiting if the peer is sending it nothing, and holds one of its rarest tiles. That every tick comes to every peer, even an idle one, is only tested.
- A peer serves the waiting neighbor that has given it most, except on every fourth turn, which goes to the one that it has left longest. Each parcel that lands from a neighbor is one gift, and trading changes gifts in no other way.

**Extinction**
- A tile is declared extinct, with a count of 0, exactly when no peer holds it and no link has a whole copy. If any are extinct, the verdict has their number. This is so after every tick and every change, in every moment and every try.
- Trading never loses a tile's last copy, and never brings an extinct tile back. Of the six tools, only Remove can lose one. Start over loses them all if there's no source.
- The panel's other figures are right when they're counted: each tile's copies, the tiles that only the sources have, and the peers that are present or complete. While trading runs, they're counted about six times a second.
- Removing the sources removes them all and nobody else. It loses just the tiles that a count at that moment would warn of.

**Links and tools**
- A link joins two different peers that are present, and goes both ways with the same throttle. No two peers are linked twice.
- A new sea's links connect all of its peers.
- Linking, cutting, throttling, dropping, removing and adding a peer each do what they say, and leave the rest of the swarm alone. A cut destroys the parcels on that link and no others.
- Each tool keeps to its job, whatever the gesture. Look changes no peer or link, only Drop gives a tile, only Remove takes one that's held, and only Cut and Remove destroy a parcel or a link.

**The star**
- At most one tile is starred, and a new sea has none.
- Starring a tile moves the star there, or takes it off if it was there, and changes no peer, upload or parcel. Trading, the tools, removing the sources and Start over leave the star where it is.
- A peer asks for the starred tile whenever that's one of its rarest and the sender holds it. Every other rule here holds with a star too.
- The list of peers to ring has exactly those that hold the starred tile.

**The timeline**
- The clock is stopped exactly when it's on a whole second, no tile is being sent or crossing, and no peer holds one that its neighbor doesn't.
- Otherwise each tick keeps the rules above. What it does depends only on the world on show, which includes the peers' luck.
- Each second's moment is the world as the clock reached it, star included, and nothing alters it later. It stays in reach until the try is over 300 seconds past it, or a new try begins before it.
- Going to a second shows exactly that moment. Too early a second gives the earliest in reach, and too late a one gives the latest state. Looking back loses nothing.
- A moment's two figures are true of its world. A result is the first moment that meets its goal, and there's none only if no moment does.
- Playing or changing the world begins a new try exactly when the past is on show. The old try turns faint, and the new one keeps just the moments and the marks that led there.
- A change marks its second on the chart. A gesture that changes nothing leaves no mark, and begins no try.
- Start over keeps the peers, links, throttles and sources that are on show, and clears every other peer's tiles, and every upload, parcel, gift and turn. That's moment 0 of a new try, and the old one turns faint. That it resets the luck is only tested.
- Going to another moment keeps the tool, and drops a half-drawn link. A marked peer stays marked exactly if it's there.

The proofs don't rule out a panic or a hang. Indexes and sums that aren't proved safe are checked as the page runs.

## What's only tested
Besides what's named above: that a whole try repeats tick for tick, which is compared with a model that replays what the viewer did, that a sea with no star trades as it did before, which is compared with a recording, that a star hurries its tile, that everyone gets the picture in the end, and that waiting for a rare tile never leaves a peer stuck, how long a parcel takes to cross, the number of peers and their spacing, the camera and keeping every peer in sight, where a newcomer stands, that a swipe does the same at any speed, the keyboard and that it only taps at a cursor that's on show, touch and pinching, the layout in windows from 320x320, marking a peer, Pause, the pace of 30 ticks a second or 120 in a hurry, new islands, losing the GPU and getting it back, and all that's drawn. The page's tests read pixels from a GPU that's run in software, so they say nothing of its frame rate. Nothing has been tried on a real phone or GPU.

## The code
In site/src, rules/ has the swarm in whole numbers, and rules/fair_play.stet states what a tick may do. world.stet gives the peers places, hand.stet has the tools, and camera.stet says which part of the sea the stage shows. readout.stet works out what the page says, and watch.stet keeps that true of the world. timeline.stet keeps the moments and the tries, course.stet has a try's figures and results, and scales.stet places them on the chart. session.stet holds the page's state and runs each frame, draw/ has the shaders, and views/ has the markup.

The page uses Stet's look, icons, tooltips and extra/gestures, and extra/data_table's cells for the arrows in the panel's picture. It leaves out that package's table and grid, since the picture has no records to sort or edit, and widgets/list_keys, which moves along one axis. It leaves out extra/zoomable, which scales markup, since the GPU has to draw the sea afresh at each zoom. It leaves out widgets/shortcuts too, which is for a whole page's commands, since these keys only act on the part that has the focus. The timeline leaves out extra/undo, which steps through edits one at a time, since a moment is reached by its second. Stet has no part for charts, and widgets/range_slider has two thumbs and a track of its own, so the chart is plain SVG.
