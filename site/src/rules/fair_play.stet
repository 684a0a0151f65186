// What a tick may do, as the claims state it. `before` and `after` are from either side of the
// tick.
import ./lane { Lane, PeerId, Upload, blocks_per_tile, throttled_blocks_per_tick }
import ./peer { Peer, blocks_in }
import ./tiles { Tile }

pub spec fn is_fair_tick(before: [Peer], after: [Peer]) -> Bool {
  after.size == before.size and every id, was in before {
    keeps_settings(was, after[id])
      and keeps_limit(was, after[id])
      and keeps_lanes(was, after[id])
      and gains_what_landed(was, after[id])
      // Its parcels are those that were still crossing, and those that a neighbor had sent in full.
      and every from: PeerId {
        every tile: Tile {
          expects(after[id], from, tile) == is_on_its_way(before, before.size, from, id, tile)
        }
      }
  }
}

// The viewer's choices stay as they were.
pub spec fn keeps_settings(before: Peer, after: Peer) -> Bool {
  after.is_present == before.is_present
    and after.is_source == before.is_source
    and after.limit == before.limit
}

// ## Sending

// A tile whose last block has been sent leaves its lane before any more are sent.
pub spec fn freed(lane: Lane) -> Lane {
  if lane.sent() == blocks_per_tile { Lane { ..lane, upload: none } } else { lane }
}

// It sends no more than its limit, and no less than its uploads could take of that.
pub spec fn keeps_limit(before: Peer, after: Peer) -> Bool {
  sent = blocks_in(after.lanes) - before.lanes.sum(lane => freed(lane).sent())
  min(before.limit, before.lanes.sum(lane => lane.demand())) <= sent <= before.limit
}

// It has the same links, and no upload goes backward to make room for another.
pub spec fn keeps_lanes(before: Peer, after: Peer) -> Bool {
  after.lanes.size == before.lanes.size
    and every was in before.lanes {
      any lane in after.lanes { carries_on(freed(was), lane) }
    }
    and every lane in after.lanes {
      any was in before.lanes { carries_on(freed(was), lane) }
    }
}

// It's the same lane, with any upload that it had, and at most a trickle more if it's throttled.
pub spec fn carries_on(was: Lane, lane: Lane) -> Bool {
  lane.to == was.to
    and lane.is_throttled == was.is_throttled
    and if was.is_throttled { lane.sent() <= was.sent() + throttled_blocks_per_tick }
    and if was.upload is some(begun) {
      lane.upload is some(upload) and upload.tile == begun.tile and upload.sent >= begun.sent
    }
}

pub spec fn has_sent_in_full(lanes: [Lane], to: Int, tile: Tile) -> Bool {
  any lane in lanes {
    lane.to == to and lane.upload == some(Upload { tile, sent: blocks_per_tile })
  }
}

// ## Receiving

// It keeps its tiles, and gains just those whose parcels had crossed their links.
pub spec fn gains_what_landed(before: Peer, after: Peer) -> Bool {
  every tile: Tile {
    after.holds[tile] == (before.holds[tile] or is_landing(before, tile))
  }
}

pub spec fn is_landing(member: Peer, tile: Tile) -> Bool {
  any parcel in member.arriving { parcel.tile == tile and parcel.ticks_left == 0 }
}

pub spec fn landings_from(member: Peer, from: PeerId) -> Int {
  member.arriving.count(parcel => parcel.from == from and parcel.ticks_left == 0)
}

pub spec fn is_crossing(member: Peer, from: PeerId, tile: Tile) -> Bool {
  any parcel in member.arriving {
    parcel.from == from and parcel.tile == tile and parcel.ticks_left > 0
  }
}

pub spec fn expects(member: Peer, from: PeerId, tile: Tile) -> Bool {
  any parcel in member.arriving { parcel.from == from and parcel.tile == tile }
}

// The tile was crossing toward `to`, or else `from` had sent its last block. Only the senders whose
// ids are below `end` count.
pub spec fn is_on_its_way(peers: [Peer], end: Int, from: PeerId, to: Int, tile: Tile) -> Bool {
  0 <= to < peers.size
    and (is_crossing(peers[to], from, tile)
      or (from < min(end, peers.size) and has_sent_in_full(peers[from].lanes, to, tile)))
}
