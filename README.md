# One Picture for Everyone

Between 200 and 350 peers live on islands, and trade the 36 tiles of one picture. Each asks for the tile that's rarest among its neighbors, and favors those who have given it most. The peer with the gold halo is the source. Remove it too soon, and the tiles that it never passed on are crossed out in every mosaic.

    stet run     # serves it at http://127.0.0.1:8080, for a browser that has WebGPU
    stet prove
    stet test

## What you can do
- **Remove the source,** or any other peer. The panel counts each tile's copies, and dims those that only the source has.
- **Link** any two peers, or drag out to sea for a new one. **Throttle** or **cut** links. The bridges matter most.
- **Drop** the picture on another peer, which brings extinct tiles back.
- Pan, zoom, pause, hurry, or ask for new islands.

## The rules
A tile is sent in 120 blocks. When the last is sent, the link has a whole copy, which arrives even if its sender leaves. Cutting the link destroys it. A tile that's only partly sent isn't a copy.

The brief says that a request is for "a rarest missing tile that a neighbor can offer". Here, as in BitTorrent, that's the neighbor who is asked, and a tile that's already on its way doesn't count as missing.

These are **proved**:
- A peer only ever uploads a tile that it holds, and an upload only finishes when all of its blocks are sent.
- A peer's sending step sends as much as it can, but no more than its limit over all of its links, and at most one block on a throttled link. That a tick has just one such step for each peer is only tested.
- Each request that trading grants is for a tile that the sender holds and the asker is missing, and no other such tile is held by fewer of the asker's neighbors.
- The census lists a tile as extinct exactly when no peer holds it and no link has a whole copy.
- Trading never loses a tile's last copy, and never brings an extinct tile back.
- Of the neighbors who are waiting, a peer picks one that has given it most, except on every fourth turn, which goes to one that it has left longest. Finding who is waiting, and counting their gifts, are only tested.
- The links of a new layout connect all of its peers.

These are only **tested**: that everyone gets the picture in the end, that links go both ways, the number of peers, the panel's other figures, what each tool does, and all that's drawn. The page's tests read pixels from a GPU that's run in software, so they say nothing of its frame rate.

## The code
In site/src, rules/ has the swarm in whole numbers, world.stet gives its peers places, and hand.stet has the tools. session.stet holds the page's state and runs each frame, draw/ has the shaders, and views/ has the markup.

The page uses Stet's look, icons, tooltips and extra/gestures. It leaves out extra/zoomable, which scales markup, since the GPU has to draw the sea afresh at each zoom.
