// Which tile a peer asks for. It's a rarest missing tile that a neighbor can offer.
import ./fair_play { could_ask_for, holders_near, is_offered_nearby, is_rarest_on_offer, lacks }
import ./lane { PeerId }
import ./peer { Peer }
import ./tiles { Tile }
import ./wiring { is_wired }

// The tiles that a peer would ask of this neighbor. It has none to ask for while another neighbor
// can offer something rarer.
pub fn wishes(peers: [Peer], asker: PeerId, sender: PeerId) -> List<Tile> {
  proved require is_wired(peers) and asker < peers.size
  proved require any lane in peers[asker].lanes { lane.to == sender }
  claim every tile: Tile {
    result.has(tile) == is_rarest_on_offer(peers, asker, sender, tile)
  }

  // Most neighbors have nothing to offer, and that's much quicker to see than what's rarest.
  if not can_help(peers, asker, sender) { return [] }

  var offers = List<Tile>(), copies = [0; tiles.count]
  for tile in 0..tiles.count {
    invariant every seen: Tile {
      offers.has(seen) == (seen < tile and is_offered_nearby(peers, asker, seen))
    }

    invariant every seen in 0..tile { copies[seen] == holders_near(peers, asker, seen) }

    copies[tile] = copies_near(peers, asker, tile)
    if copies[tile] > 0 and is_missing(peers, asker, tile) { offers.push(tile) }
  }

  tiles.rarest(offers, tile => copies[tile]).filter(tile => peers[sender].holds[tile])
}

// The star only settles a tie, so a rarer tile still comes first. Luck settles any other, since
// peers that all settled it the same way would all fetch the same tile, and have nothing to trade.
pub fn settle_tie(tied: [Tile], star: Tile?, luck: Int) -> Tile {
  if star is some(starred) and tied.has(starred) { starred } else { tied[luck % tied.size] }
}

pub fn can_help(peers: [Peer], asker: PeerId, sender: PeerId) -> Bool {
  proved require is_wired(peers) and asker < peers.size and sender < peers.size
  claim result == any tile: Tile { could_ask_for(peers, asker, sender, tile) }

  for tile in 0..tiles.count {
    if peers[sender].holds[tile] and is_missing(peers, asker, tile) { return true }
  }

  false
}

fn is_missing(peers: [Peer], asker: PeerId, tile: Tile) -> Bool {
  claim if is_wired(peers) and asker < peers.size { result == lacks(peers, asker, tile) }

  not peers[asker].has_copy(tile) and not is_promised(peers, asker, tile)
}

// Whether a neighbor is already sending this tile to the asker.
fn is_promised(peers: [Peer], asker: PeerId, tile: Tile) -> Bool {
  peers[asker].lanes.any(
    lane => peers[lane.to].lanes.any(back => back.to == asker and back.is_sending(tile))
  )
}

// How many of a peer's neighbors hold the tile.
fn copies_near(peers: [Peer], id: PeerId, tile: Tile) -> Int {
  claim if is_wired(peers) { result == holders_near(peers, id, tile) }

  peers[id].lanes.count(lane => peers[lane.to].holds[tile])
}
