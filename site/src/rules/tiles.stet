// The tiles that a picture is cut into, and how the rarest of them is chosen.

pub const per_side = 6
pub const count = per_side * per_side

// Tiles are numbered in rows, from the top left.
pub type Tile = Int where 0 <= it < count

// No tile is listed twice, so the list's size is a number of tiles.
pub spec fn is_in_order(listed: [Tile]) -> Bool {
  every i in 1..listed.size { listed[i - 1] < listed[i] }
}

// The tiles that pass a test, in order.
pub fn matching(passes: pure fn(Tile) -> Bool) -> List<Tile> {
  claim every tile: Tile { result.has(tile) == passes(tile) }
  claim is_in_order(result)

  var found = List<Tile>()
  for tile in 0..count {
    if passes(tile) { found.push(tile) }
  }

  found
}

// One of the candidates that have the fewest copies. `luck` settles a tie, since peers that all
// settled it the same way would all fetch the same tile, and have nothing to trade.
pub fn rarest(candidates: [Tile], luck: Size, copies: pure fn(Tile) -> Int) -> Tile? {
  claim (result is none) == candidates.is_empty()
  claim if result is some(tile) {
    candidates.has(tile) and every other in candidates { copies(tile) <= copies(other) }
  }

  fewest = copies(try candidates.min_by(copies))
  tied = candidates.filter(tile => copies(tile) == fewest)
  tied[luck % tied.size]
}
