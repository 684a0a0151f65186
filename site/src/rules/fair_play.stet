// What a tick may do, as the claims state it. These are the brief's three rules:
//
// 1. A peer sends only tiles that it fully holds, within its upload limit. The first part is a
//    claim on `Peer`, and the second is `keeps_limit`.
// 2. Each request is for a rarest missing tile that a neighbor can offer. That's
//    `is_rarest_on_offer`, which `trading.grant` requires of every upload.
// 3. A tile is declared extinct exactly when no peer or link has a copy. That's `census.survives`,
//    which no tick changes, and a claim on `Watch` holds the page to it.
//
// Some of these functions look like the code that they check, as `lacks` does `is_missing`. Keep
// them apart, or one slip would change both. `before` and `after` are from either side of a tick.
import ./lane { Lane, PeerId, Upload, blocks_per_tile, throttled_blocks_per_tick }
import ./peer { Peer, blocks_in }
import ./tiles { Tile }

// ## Asking

// The asker could ask this sender for the tile, and couldn't ask any neighbor for a rarer one.
pub spec fn is_rarest_on_offer(peers: [Peer], asker: PeerId, sender: PeerId, tile: Tile) -> Bool {
  could_ask_for(peers, asker, sender, tile) and every other: Tile {
    if is_offered_nearby(peers, asker, other) {
      holders_near(peers, asker, tile) <= holders_near(peers, asker, other)
    }
  }
}

pub spec fn could_ask_for(peers: [Peer], asker: PeerId, sender: PeerId, tile: Tile) -> Bool {
  peers[sender].holds[tile] and lacks(peers, asker, tile)
}

// The asker neither has the tile nor has it on the way from anyone.
pub spec fn lacks(peers: [Peer], asker: PeerId, tile: Tile) -> Bool {
  not peers[asker].holds[tile]
    and every parcel in peers[asker].arriving { parcel.tile != tile }
    and every member in peers {
      every lane in member.lanes {
        if lane.to == asker and lane.upload is some(upload) { upload.tile != tile }
      }
    }
}

pub spec fn is_offered_nearby(peers: [Peer], asker: PeerId, tile: Tile) -> Bool {
  any lane in peers[asker].lanes { could_ask_for(peers, asker, lane.to, tile) }
}

pub spec fn holders_near(peers: [Peer], id: PeerId, tile: Tile) -> Int {
  peers[id].lanes.count(lane => peers[lane.to].holds[tile])
}

// If the neighbor on the sender's lane `k` could have asked it for the starred tile, it has.
pub spec fn heeds_star(peers: [Peer], sender: PeerId, k: Size, asked: Tile, star: Tile?) -> Bool {
  if star is some(starred)
      and is_rarest_on_offer(peers, peers[sender].lanes[k].to, sender, starred) {
    asked == starred
  }
}

// ## Whom a sender serves

// The lane is idle, and the sender has one of the tiles that its neighbor wants most.
pub spec fn is_waiting(peers: [Peer], sender: PeerId, lane: Lane) -> Bool {
  lane.upload is none and any tile: Tile { is_rarest_on_offer(peers, lane.to, sender, tile) }
}

// Nobody who's waiting has given more, or on every fourth turn, has been left longer. The 4
// is spelled out to pin `turns_per_kindness`, so that changing that fails the proof.
pub spec fn is_favored(peers: [Peer], sender: PeerId, chosen: Lane) -> Bool {
  is_waiting(peers, sender, chosen) and every lane in peers[sender].lanes {
    if is_waiting(peers, sender, lane) {
      if peers[sender].turns % 4 == 3 {
        chosen.last_turn <= lane.last_turn
      } else {
        chosen.gifts >= lane.gifts
      }
    }
  }
}

// ## Sending

// A tile whose last block has been sent leaves its lane before any more are sent.
pub spec fn freed(lane: Lane) -> Lane {
  if lane.sent() == blocks_per_tile { Lane { ..lane, upload: none } } else { lane }
}

// It sends no more than its limit, and no less than its uploads could take of that.
pub spec fn keeps_limit(before: Peer, after: Peer) -> Bool {
  sent = blocks_in(after.lanes) - before.lanes.sum(lane => freed(lane).sent())
  min(before.limit, before.lanes.sum(lane => lane.demand())) <= sent <= before.limit
}

// It has the same links, and no upload goes backward to make room for another.
pub spec fn keeps_lanes(before: Peer, after: Peer) -> Bool {
  after.lanes.size == before.lanes.size
    and every was in before.lanes {
      any lane in after.lanes { carries_on(freed(was), lane) }
    }
    and every lane in after.lanes {
      any was in before.lanes { carries_on(freed(was), lane) }
    }
}

// It's the same lane, with any upload that it had, and at most a trickle more if it's throttled.
pub spec fn carries_on(was: Lane, lane: Lane) -> Bool {
  lane.to == was.to
    and lane.is_throttled == was.is_throttled
    and if was.is_throttled { lane.sent() <= was.sent() + throttled_blocks_per_tick }
    and if was.upload is some(begun) {
      lane.upload is some(upload) and upload.tile == begun.tile and upload.sent >= begun.sent
    }
}

pub spec fn has_sent_in_full(lanes: [Lane], to: Int, tile: Tile) -> Bool {
  any lane in lanes {
    lane.to == to and lane.upload == some(Upload { tile, sent: blocks_per_tile })
  }
}

// ## Receiving

// It keeps its tiles, and gains just those whose parcels had crossed their links.
pub spec fn gains_what_landed(before: Peer, after: Peer) -> Bool {
  every tile: Tile {
    after.holds[tile] == (before.holds[tile] or is_landing(before, tile))
  }
}

pub spec fn is_landing(member: Peer, tile: Tile) -> Bool {
  any parcel in member.arriving { parcel.tile == tile and parcel.ticks_left == 0 }
}

pub spec fn landings_from(member: Peer, from: PeerId) -> Int {
  member.arriving.count(parcel => parcel.from == from and parcel.ticks_left == 0)
}

pub spec fn is_crossing(member: Peer, from: PeerId, tile: Tile) -> Bool {
  any parcel in member.arriving {
    parcel.from == from and parcel.tile == tile and parcel.ticks_left > 0
  }
}

pub spec fn expects(member: Peer, from: PeerId, tile: Tile) -> Bool {
  any parcel in member.arriving { parcel.from == from and parcel.tile == tile }
}

// The tile was crossing toward `to`, or else `from` had sent its last block. Only the senders whose
// ids are below `end` count.
pub spec fn is_on_its_way(peers: [Peer], end: Int, from: PeerId, to: Int, tile: Tile) -> Bool {
  0 <= to < peers.size
    and (is_crossing(peers[to], from, tile)
      or (from < min(end, peers.size) and has_sent_in_full(peers[from].lanes, to, tile)))
}

// ## A whole tick

pub spec fn is_fair_tick(before: [Peer], after: [Peer]) -> Bool {
  after.size == before.size and every id, was in before {
    keeps_settings(was, after[id])
      and keeps_limit(was, after[id])
      and keeps_lanes(was, after[id])
      and gains_what_landed(was, after[id])
      // Its parcels are those that were still crossing, and those that a neighbor had sent in full.
      and every from: PeerId {
        every tile: Tile {
          expects(after[id], from, tile) == is_on_its_way(before, before.size, from, id, tile)
        }
      }
  }
}

// The viewer's choices stay as they were.
pub spec fn keeps_settings(before: Peer, after: Peer) -> Bool {
  after.is_present == before.is_present
    and after.is_source == before.is_source
    and after.limit == before.limit
}

// No tile is on its way, and no peer holds one that its neighbor doesn't.
pub spec fn has_nothing_to_trade(peers: [Peer]) -> Bool {
  every member in peers {
    member.arriving.is_empty() and every lane in member.lanes {
      lane.upload is none
        and every tile: Tile { peers[lane.to].holds[tile] or not member.holds[tile] }
    }
  }
}
