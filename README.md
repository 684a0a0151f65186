# One Picture for Everyone

This page shows how sharing can keep a picture alive after its owner leaves. A few hundred *peers* live on islands, and trade the picture's 36 *tiles* with the neighbors that they're linked to. A peer that was handed the whole picture is a *source*, and has a gold halo. A tile with no copy left is *extinct*, and is crossed out in every peer's mosaic.

The sea is drawn on the *stage*. The *panel* counts each tile's copies, dims those that only the sources have, and gives a *verdict*. The *chart* takes you back to a *moment*, which is the world as the clock reached a whole second. A *try* is one run of moments, and playing on from the past begins another.

    stet run     # serves the page at http://127.0.0.1:8080, for a browser that has WebGPU
    stet prove
    stet test    # needs Chromium, and takes about half an hour

## An example
The islands depend on the window's shape, so for these figures, load the page with 1280x800 pixels inside the window. To go back to a second, click the chart, press Home, and press Right once for each second. That pauses the page, and the Pause button unpauses it.

1. **Remove the source too early.** Go back to 3 s, press "Remove the source", and unpause. The verdict says that 31 tiles are extinct, and the clock stops at 25 s with "0 of 266 peers complete".
2. **See how long it has to stay.** Go back to 3 s, where the source is still there, and unpause. This try ends with "Source free at 31 s" and "All complete at 53 s".
3. **Remove it late enough.** Go back to 31 s, press "Remove the source", and unpause. The verdict is "The source has gone, and the picture lives on." The try ends with "All complete at 54 s", beside "last try: 53 s".

Then try the tools. **Look** marks a peer. **Link** joins two peers, or makes a newcomer out at sea. **Throttle** and **Cut** matter most on the bridges between islands. **Drop** makes a peer a source, which brings extinct tiles back, and **Remove** takes any peer away. You can also **star** a tile by tapping it in the panel, hurry, zoom, and pan once you've zoomed in.

## The rules
The proofs cover the rules and the figures, and not the page around them. It's only tested that a button, key or gesture applies the right rule to the right thing, and that the page shows what the rules worked out. The proofs don't rule out a panic or a hang.

Time passes in *ticks*, 30 to a second, and a tile is sent in 120 *blocks*. A tick after the last block, the link has a whole copy, called a *parcel*. A tile that's only partly sent isn't a copy.

### The brief's three rules
All three are proved.
1. **A peer sends only tiles that it fully holds, within its upload limit.** The limit is for one tick, over all of its links.
2. **Each request is for a rarest missing tile that a neighbor can offer.** Of the tiles that the asker could ask any neighbor for, none is held by fewer of its neighbors. A tile that's on its way isn't missing, and no upload starts without a request.
3. **A tile is declared extinct exactly when no peer or link has a copy.** Its count is then 0, and the verdict says how many are extinct. That holds after every tick and change, in every moment and try.

So a peer passes over common tiles while it waits for a rarer one. Many links to the source slow everyone down, since its neighbors take nothing else while there's a tile that only it offers.

### Trading
These are proved.
- When a tick comes to a peer, it takes a request exactly if it has some limit to spare and a neighbor is *waiting*. That means that the peer is sending it nothing, and holds one of its rarest tiles.
- A peer serves the waiting neighbor that has given it most, but every fourth turn goes to the one that it has left longest. Each parcel that lands is one gift, and trading changes gifts in no other way.
- A peer sends no more than a throttle allows, and leaves some limit unused only if each upload is finished or throttled.
- Trading never drops an upload or sets it back. Each tile that's sent in full becomes one parcel, which trading never loses, and a peer gains just the tiles whose parcels land.
- Trading never loses a tile's last copy, or brings an extinct tile back.
- The panel's figures are right when they're counted, which is about six times a second.

These are only tested.
- The limit is 8 blocks, a throttle allows 1, and a parcel takes a fixed time to cross.
- Every tick comes to every peer. None is stuck waiting for a rare tile, and if they're left alone, all get the picture.

### Links and tools
These are proved.
- A link joins two different peers that are present, and goes both ways with the same throttle. No two peers are linked twice, and a new sea's links connect all of its peers.
- Linking, cutting, throttling, dropping, removing and adding a peer each do what they say, and leave the rest alone. A cut destroys just the parcels on that link. A peer leaves with its links and the parcels that are bound for it, but not those that it has sent.
- Whatever the gesture, Look changes no peer or link, only Drop gives a tile, and only Cut and Remove destroy a parcel or a link. Only Remove takes a held tile, or loses a last copy.
- "Remove the source" removes every source and nobody else, and loses just the tiles that a count would then warn of.

These are only tested.
- A new sea has between 200 and 350 peers, which stand apart. A newcomer takes the nearest empty place, if any is close.
- A parcel can't be cut once its sender has left.
- A swipe runs straight between the pointer's reports, and acts along just the part that's on the stage, however fast it is.
- Link makes nothing if it's let go off the stage, or over 100,000 peers' spacings out, where a peer soon couldn't be drawn or tapped.

### The star
These are proved.
- At most one tile is starred, and a new sea has none. Starring any tile, even an extinct one, moves the star there, or takes it off if it was there. That changes no peer, upload or parcel.
- Trading, the tools, removing the sources and Start over leave the star alone.
- A peer asks for the starred tile whenever that's one of its rarest and the sender holds it. The other rules still hold, so a star never beats a rarer tile, or changes whom a sender serves.
- The peers to be ringed are exactly those that hold the starred tile.

These are only tested.
- Starring works with any tool, and is a change like any other.
- A star hurries its tile, and luck settles the ties that it doesn't.
- The rings are green, and lie under the links and the mosaics.

### Moments and tries
The chart draws all copies, and those of the rarest tile, at each moment. The last try is drawn *faint*, and can't be visited. A try has two *results*. "Source free" needs a source, and a copy of every tile that's neither in a source nor bound for one. "All complete" needs some peers, and every tile in each.

These are proved.
- The clock counts from when the picture came. It's stopped exactly when it's on a whole second, no tile is being sent or crossing, and no peer holds one that its neighbor doesn't.
- What a tick does depends only on the world on show, which includes the peers' luck.
- A moment includes the star, comes before any change in its second, and is never altered. It stays in reach until the try is over 300 seconds past it, or a new try begins before it, and is then gone for good.
- Going to a second shows exactly that moment, and loses nothing. Too early a second gives the earliest in reach, and too late a one gives the latest state.
- Going there keeps the tool, and drops a half-drawn link. A marked peer stays marked exactly if it's there.
- A moment's two figures are true of it. A result is the first moment that meets its goal, and there's none only if no moment does. So a Drop that leaves the clock stopped brings no result.
- Unpausing or changing the world begins a new try exactly when the past is on show. The old try replaces the faint one, and the new one keeps just the moments and marks that led there.
- A change marks its second on the chart. A gesture that changes nothing leaves no mark, and begins no try.
- **Start over** keeps the peers, links, throttles and sources that are on show. It clears every other peer's tiles, and every upload, parcel, gift and turn, so with no source, all tiles are lost. That's moment 0 of a new try, so a second Start over replaces the faint try.

These are only tested.
- Pause stops the ticks, and Hurry runs 120 a second.
- The chart's text gives the figures of the second on the clock. While the page is paused, or once that second has a change, it gives those of the world on show.
- A tap or a drag on the chart goes back. That pauses, as Start over does, keeps the view, and drops any gesture on the stage.
- A new try repeats the old one tick for tick until the first change in either. Start over resets the luck, so on unchanged islands with no star, the first try repeats exactly.
- **New islands** forgets all tries and the star.

### The keyboard
These are only tested.
- Tabbing to the stage shows a cursor and a line of help, in the past too. The arrows move it, faster with Shift, + and - zoom, and Enter or Space taps. A link takes a press at each end, and Escape gives it up.
- If the cursor and its help aren't on show, as after a click or a scroll, Enter or Space only brings them up.
- The panel's picture is one Tab stop, where the arrows move and Enter or Space taps.
- On the chart, the arrows step a second, Home goes to the earliest moment, and End to the latest state.

### The view and the window
These are only tested, as are touch, pinching, losing the GPU and getting it back, and all that's drawn.
- The widest view is centered on the sea, and shows every peer of every moment. Once it has grown for a newcomer, it stays that wide until New islands.
- Zooming in can reach each peer. A view that isn't zoomed in keeps them all in sight when the window changes. Placing or removing one doesn't move the view.
- "Looking back" and the keyboard's help lie over the stage's edges, and taps go through them.
- The page fits any window from 320x320. No part covers another, every control takes its own taps, the verdict can be read whole, and the sea is the largest part. A window that holds neither 320x480 nor 480x320 scrolls, which a finger does by the panel, the tools or the chart's text.

High contrast mode isn't supported. A full sea's 300 seconds take about 20 MB. The tests' GPU is run in software, so they say nothing of the frame rate, and nothing has been tried on a real phone or GPU.

## The code
The code is in site/src. Start with rules/fair_play.stet, which states the brief's rules and what a tick may do.
- In rules/, asking.stet chooses a tile, and trading.stet runs a tick. world.stet gives the peers places.
- readout.stet works out what the panel says, and timeline.stet keeps the moments and tries.
- gesture.stet turns the pointer and the keys into work for hand.stet's tools, or for camera.stet.
- session.stet holds the page's state, playback.stet has the time controls, and frames.stet runs each frame.
- views/ has the markup, draw/ has the shaders, and site/style.css names the five layouts.
- Tests stand beside their code. viewer.tests has the helpers that open the page, and layout.tests tries the layouts.

The page uses Stet's look, icons, tooltips, extra/gestures and extra/data_table's cells, and leaves out these parts.
- The picture has no records for a data table, and widgets/list_keys only moves along one axis.
- extra/zoomable scales markup, but the GPU draws the sea afresh at each zoom.
- widgets/shortcuts is for a whole page, but these keys act on the part that has the focus.
- extra/undo steps through edits, but a moment is reached by its second.
- widgets/range_slider has two thumbs and its own track, and Stet has no charts, so the chart is plain SVG.
