// What the claims say about the links between peers.
import ./peer { Peer }

// Every link joins two different peers, and has a lane each way with the same throttle.
pub spec fn is_wired(peers: [Peer]) -> Bool {
  every id, member in peers {
    every lane in member.lanes {
      lane.to < peers.size and lane.to != id and peers[lane.to].has_link(id, lane.is_throttled)
    }
  }
}

// A parcel's sender still holds that tile, unless it has left.
pub spec fn parcels_match_senders(peers: [Peer]) -> Bool {
  every member in peers {
    every parcel in member.arriving {
      parcel.from < peers.size
        and (peers[parcel.from].holds[parcel.tile] or not peers[parcel.from].is_present)
    }
  }
}
