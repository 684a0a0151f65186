// A set of tiles that a shader can read. WebGPU has no 64-bit numbers, so it takes two words.
import ./tiles { Tile }

pub data TileBits { low: u32 = 0, high: u32 = 0 }

pub fn TileBits.of(passes: pure fn(Tile) -> Bool) -> TileBits {
  claim every tile: Tile { result.has(tile) == passes(tile) }

  var bits = TileBits {}
  for tile in 0..tiles.count {
    if not passes(tile) { continue }
    if tile < 32 { bits.low |= u32(1) << tile } else { bits.high |= u32(1) << (tile - 32) }
  }

  bits
}

pub fn TileBits.has(self, tile: Tile) -> Bool {
  word = if tile < 32 { @low } else { @high }
  ((word >> (u32(tile) % 32)) & 1) == 1
}
