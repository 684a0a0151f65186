// The tiles that a picture is cut into, and how the rarest of them are found.

pub const per_side = 6
pub const count = per_side * per_side

// Tiles are numbered in rows, from the top left.
pub type Tile = Int where 0 <= it < count

// No tile is listed twice, so the list's size is a number of tiles.
pub spec fn is_in_order(listed: [Tile]) -> Bool {
  every i in 1..listed.size { listed[i - 1] < listed[i] }
}

// The tiles that pass a test, in order.
pub fn matching(passes: pure fn(Tile) -> Bool) -> List<Tile> {
  claim every tile: Tile { result.has(tile) == passes(tile) }
  claim is_in_order(result)

  var found = List<Tile>()
  for tile in 0..count {
    if passes(tile) { found.push(tile) }
  }

  found
}

// The candidates that have the fewest copies.
pub fn rarest(candidates: [Tile], copies: pure fn(Tile) -> Int) -> List<Tile> {
  claim every tile: Tile {
    result.has(tile)
      == (candidates.has(tile) and every other in candidates { copies(tile) <= copies(other) })
  }

  fewest = copies(candidates.min_by(copies) else return [])
  candidates.filter(tile => copies(tile) == fewest)
}
