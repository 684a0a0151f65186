// What the claims say about the links between peers.
import ./peer { Peer }

// Every link joins two different peers, and has a lane each way with the same throttle.
pub spec fn is_wired(peers: [Peer]) -> Bool {
  every id, member in peers {
    every lane in member.lanes {
      lane.to < peers.size and lane.to != id and peers[lane.to].has_link(id, lane.is_throttled)
    }
  }
}
