// Counts the copies of each tile, and declares which tiles are extinct.
import ./peer { Peer }
import ./tiles { Tile }

// A peer holds the tile, or a link is carrying a whole copy of it.
pub spec fn survives(peers: [Peer], tile: Tile) -> Bool {
  any member in peers {
    member.holds[tile] or any parcel in member.arriving { parcel.tile == tile }
  }
}

// A tile is endangered if it would be lost with the sources.
pub data Census {
  copies: List<Int>,
  extinct: List<Tile>,
  endangered: List<Tile>,
  peers: Int,
  complete: Int,
  sources: Int,
}

pub fn Census.of(peers: [Peer]) -> Census {
  claim every tile: Tile { result.extinct.has(tile) == not survives(peers, tile) }

  Census {
    copies: List.filled_by(tiles.count, tile => peers.count(member => member.has_copy(tile))),
    extinct: tiles.matching(tile => is_extinct(peers, tile)),
    endangered: tiles.matching(tile => is_endangered(peers, tile)),
    peers: peers.count(member => member.is_present),
    complete: peers.count(member => member.tile_count() == tiles.count),
    sources: peers.count(member => member.is_source),
  }
}

fn is_extinct(peers: [Peer], tile: Tile) -> Bool { not peers.any(member => member.has_copy(tile)) }

fn is_endangered(peers: [Peer], tile: Tile) -> Bool {
  peers.all(member => member.is_source or not member.has_copy(tile)) and not is_extinct(peers, tile)
}
