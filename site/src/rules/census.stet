// Counts the copies of each tile, and declares which tiles are extinct.
import ./peer { Peer }
import ./tiles { Tile }

// A tile is endangered if it would be lost with the sources.
pub data Census {
  copies: List<Int>,
  extinct: List<Tile>,
  endangered: List<Tile>,
  peers: Int,
  complete: Int,
  sources: Int,
}

pub fn Census.of(peers: [Peer]) -> Census {
  claim every tile: Tile { result.extinct.has(tile) == not survives(peers, tile) }
  claim every tile: Tile { result.endangered.has(tile) == needs_sources(peers, tile) }
  claim tiles.is_in_order(result.extinct) and tiles.is_in_order(result.endangered)
  claim result.copies.size == tiles.count
  claim every tile: Tile { result.copies[tile] == copies_in(peers, tile) }
  claim every tile: Tile { (result.copies[tile] == 0) == result.extinct.has(tile) }
  claim result.peers == peers.count(member => member.is_present)
  claim result.complete == peers.count(member => every is_held in member.holds { is_held })
  claim result.sources == peers.count(member => member.is_source)

  Census {
    copies: List.filled_by(tiles.count, tile => peers.sum(member => member.copies_of(tile))),
    extinct: tiles.matching(tile => is_extinct(peers, tile)),
    endangered: tiles.matching(tile => is_endangered(peers, tile)),
    peers: peers.count(member => member.is_present),
    complete: peers.count(member => member.tile_count() == tiles.count),
    sources: peers.count(member => member.is_source),
  }
}

fn is_extinct(peers: [Peer], tile: Tile) -> Bool { not peers.any(member => member.has_copy(tile)) }

fn is_endangered(peers: [Peer], tile: Tile) -> Bool {
  peers.all(member => member.is_source or not member.has_copy(tile)) and not is_extinct(peers, tile)
}

// ## How a tile is doing, as the claims state it

// A peer holds the tile, or a link is carrying a whole copy of it.
pub spec fn survives(peers: [Peer], tile: Tile) -> Bool {
  any member in peers {
    member.holds[tile] or any parcel in member.arriving { parcel.tile == tile }
  }
}

pub spec fn loses_no_tile(before: [Peer], after: [Peer]) -> Bool {
  every tile: Tile { survives(after, tile) or not survives(before, tile) }
}

// The tile survives, but only in the sources, or on its way to one.
pub spec fn needs_sources(peers: [Peer], tile: Tile) -> Bool {
  survives(peers, tile) and every member in peers {
    member.is_source
      or (not member.holds[tile] and every parcel in member.arriving { parcel.tile != tile })
  }
}

// The peers that hold the tile, and the whole copies of it on links.
pub spec fn copies_in(peers: [Peer], tile: Tile) -> Int {
  peers.count(member => member.holds[tile])
    + peers.sum(member => member.arriving.count(parcel => parcel.tile == tile))
}
