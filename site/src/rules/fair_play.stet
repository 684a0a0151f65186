// What a tick may do to one peer, as the claims state it. `before` and `after` are the peer on
// either side of the tick.
import ./lane { Lane, blocks_per_tile, throttled_blocks_per_tick }
import ./peer { Peer, blocks_in }

// A tile whose last block has been sent leaves its lane before any more are sent.
pub spec fn freed(lane: Lane) -> Lane {
  if lane.sent() == blocks_per_tile { Lane { ..lane, upload: none } } else { lane }
}

// It sends no more than its limit, and no less than its uploads could take of that.
pub spec fn keeps_limit(before: Peer, after: Peer) -> Bool {
  sent = blocks_in(after.lanes) - before.lanes.sum(lane => freed(lane).sent())
  min(before.limit, before.lanes.sum(lane => lane.demand())) <= sent <= before.limit
}

// It has the same links, and no upload goes backward to make room for another.
pub spec fn keeps_lanes(before: Peer, after: Peer) -> Bool {
  after.lanes.size == before.lanes.size
    and every was in before.lanes {
      any lane in after.lanes { carries_on(freed(was), lane) }
    }
    and every lane in after.lanes {
      any was in before.lanes { carries_on(freed(was), lane) }
    }
}

// It's the same lane, with any upload that it had, and at most a trickle more if it's throttled.
pub spec fn carries_on(was: Lane, lane: Lane) -> Bool {
  lane.to == was.to
    and lane.is_throttled == was.is_throttled
    and if was.is_throttled { lane.sent() <= was.sent() + throttled_blocks_per_tick }
    and if was.upload is some(begun) {
      lane.upload is some(upload) and upload.tile == begun.tile and upload.sent >= begun.sent
    }
}

// The viewer's choices stay as they were.
pub spec fn keeps_settings(before: Peer, after: Peer) -> Bool {
  after.is_present == before.is_present
    and after.is_source == before.is_source
    and after.limit == before.limit
}
