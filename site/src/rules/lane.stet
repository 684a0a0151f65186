// A link between two peers has a lane each way. A tile is sent into a lane a few blocks at a time.
// Once it's all there it's a parcel: a whole copy, which no longer needs its sender.
import ./tiles { Tile }

pub const ticks_per_second = 30
pub const blocks_per_tile = 120
pub const throttled_blocks_per_tick = 1
pub const crossing_ticks = 18

// A peer's position in the swarm's list.
pub type PeerId = Size

pub type Blocks = Int where 0 <= it <= blocks_per_tile

// A tile that has been asked for, and how much of it has been sent.
pub data Upload { tile: Tile, sent: Blocks = 0 }

pub data Parcel { from: PeerId, tile: Tile, ticks_left: Size = crossing_ticks }

// A lane belongs to the peer that sends on it. `gifts` counts the tiles that have come the other
// way, and `last_turn` is the sender's turn on which it last served this neighbor. `rank` is
// how many lanes the sender had when it opened this one.
pub data Lane {
  to: PeerId,
  rank: Int = 0,
  upload: Upload? = none,
  is_throttled: Bool = false,
  gifts: Int = 0,
  last_turn: Int = 0,
}

pub fn Lane.is_sending(self, tile: Tile) -> Bool { @upload is some(upload) and upload.tile == tile }

pub fn Lane.sent(self) -> Int { @upload?.sent else 0 }

// How many blocks the lane could take in this tick, if its sender had no limit.
pub fn Lane.demand(self) -> Int {
  upload = @upload else return 0
  left = blocks_per_tile - upload.sent
  if @is_throttled { min(left, throttled_blocks_per_tick) } else { left }
}
