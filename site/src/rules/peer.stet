// One peer: the tiles that it holds, whom it favors, and how fast it sends.
import ./fair_play { carries_on, expects, gains_what_landed, is_crossing, landings_from }
import ./lane { Lane, Parcel, PeerId, Upload, blocks_per_tile, throttled_blocks_per_tick }
import ./tiles { Tile }

pub const usual_limit = 8
pub const highest_limit = 24

// One turn in this many ignores gifts, or a newcomer with nothing to give might never be served.
pub const turns_per_kindness = 4

// The most blocks that a peer may send in one tick, over all of its lanes.
pub type Limit = Int where 0 <= it <= highest_limit

// `arriving` has the parcels that are crossing a link toward this peer. A source is a peer that the
// picture was dropped on.
pub type Peer {
  pub readonly is_present: Bool = true,
  pub readonly is_source: Bool = false,
  pub limit: Limit = usual_limit,
  pub readonly holds: [Bool; tiles.count] = [false; tiles.count],
  pub readonly lanes: List<Lane> = [],
  pub readonly arriving: List<Parcel> = [],
  pub readonly turns: Int = 0,
}
  // A peer only ever sends tiles that it holds in full.
  claim every lane in @lanes {
    if lane.upload is some(upload) { @holds[upload.tile] }
  }
  // It has one lane to each neighbor, so none is counted twice.
  claim every j, one in @lanes {
    every k, other in @lanes { j == k or one.to != other.to }
  }
  // A source has the whole picture.
  claim every is_held in @holds { is_held or not @is_source }
  // A peer that has left has no links and no tiles.
  claim @is_present or (@lanes.is_empty() and @arriving.is_empty() and not @is_source)
  claim every is_held in @holds { @is_present or not is_held }

pub spec fn Peer.has_link(self, neighbor: Int, is_throttled: Bool) -> Bool {
  any lane in @lanes { lane.to == neighbor and lane.is_throttled == is_throttled }
}

pub fn Peer.new() -> Peer { Peer {} }

pub fn Peer.tile_count(self) -> Int { @holds.count(is_held => is_held) }

pub fn Peer.holds_star(self, star: Tile?) -> Bool { star is some(tile) and @holds[tile] }

pub fn Peer.lane_to(self, neighbor: PeerId) -> Size? {
  @lanes.find_where(lane => lane.to == neighbor)
}

// Whether its uploads leave some of its limit unused, as one on a throttled link does.
pub fn Peer.has_room(self) -> Bool { @lanes.sum(lane => lane.demand()) < @limit }

// Whether it's sending a tile, or has one crossing toward it.
pub fn Peer.is_busy(self) -> Bool {
  not @arriving.is_empty() or @lanes.any(lane => lane.upload is not none)
}

pub fn Peer.is_kind_turn(self) -> Bool { @turns % turns_per_kindness == turns_per_kindness - 1 }

// Which of these lanes to serve next. It's the one whose neighbor has given most, and among equals
// or on a kind turn, the one that has waited longest.
pub fn Peer.favorite(self, waiting: [Size]) -> Size? {
  require every k in waiting { k < @lanes.size }
  claim (result is none) == waiting.is_empty()
  claim if result is some(chosen) {
    waiting.has(chosen) and every k in waiting {
      if @is_kind_turn() {
        @lanes[chosen].last_turn <= @lanes[k].last_turn
      } else {
        @lanes[chosen].gifts >= @lanes[k].gifts
      }
    }
  }

  most = @lanes[try waiting.max_by(k => @lanes[k].gifts)].gifts
  deserving = waiting.filter(k => @is_kind_turn() or @lanes[k].gifts == most)
  deserving.min_by(k => @lanes[k].last_turn)
}

pub fn Peer.start_upload(edit self, k: Size, tile: Tile) {
  proved require @holds[tile]

  @turns += 1
  served = @lanes.remove(k)
  @lanes.push(Lane { ..served, upload: Upload { tile }, last_turn: @turns })
}

// The blocks that have been sent of the uploads on these lanes.
pub spec fn blocks_in(lanes: [Lane]) -> Int { lanes.sum(lane => lane.sent()) }

// Sends one tick's blocks.
pub fn Peer.send_blocks(edit self) {
  // It sends all that it can, and never more than its limit or a throttle allows.
  claim blocks_in(@lanes) <= blocks_in(old @lanes) + @limit
  claim blocks_in(@lanes)
    == blocks_in(old @lanes) + min(@limit, (old @lanes).sum(lane => lane.demand()))
  claim @lanes.size == old @lanes.size
  claim every k, lane in old @lanes {
    if lane.is_throttled { @lanes[k].sent() <= lane.sent() + throttled_blocks_per_tick }
  }

  claim every k, was in old @lanes { carries_on(was, @lanes[k]) }
  claim every k, was in old @lanes { (was.upload is none) == (@lanes[k].upload is none) }
  claim every k, was in old @lanes { @lanes[k] == Lane { ..was, upload: @lanes[k].upload } }
  claim identical(self, Peer { ..old self, lanes: @lanes })

  // None of the limit goes to waste while an upload is unfinished, unless a throttle holds it back.
  claim if blocks_in(@lanes) < blocks_in(old @lanes) + @limit {
    every k, was in old @lanes {
      was.upload is none
        or @lanes[k].sent() == blocks_per_tile
        or (was.is_throttled and @lanes[k].sent() > was.sent())
    }
  }

  // The lanes are in the order of their last turns, so a new upload can't hold up an older one.
  var unspent: Int = @limit
  for k, edit lane in @lanes {
    invariant unspent == max(0, @limit - (old @lanes)[..k].sum(earlier => earlier.demand()))
    invariant blocks_in(@lanes) + unspent == blocks_in(old @lanes) + @limit

    blocks = min(unspent, lane.demand())
    if edit lane.upload is some(upload) { upload.sent += blocks }
    unspent -= blocks
  }
}

// Frees a lane whose tile has been sent in full, and returns that tile.
pub fn Peer.finish_upload(edit self, k: Size) -> Tile? {
  claim if result is some(tile) {
    @holds[tile] and old @lanes[k].upload == some(Upload { tile, sent: blocks_per_tile })
  }

  upload = try @lanes[k].upload
  if upload.sent < blocks_per_tile { return none }
  @lanes[k].upload = none
  upload.tile
}

// Whether it holds the tile, or a whole copy is crossing one of its links toward it.
pub fn Peer.has_copy(self, tile: Tile) -> Bool {
  @holds[tile] or @arriving.any(parcel => parcel.tile == tile)
}

// There can be two, if the picture was dropped on it while the tile was crossing.
pub fn Peer.copies_of(self, tile: Tile) -> Int {
  (if @holds[tile] { 1 } else { 0 }) + @arriving.count(parcel => parcel.tile == tile)
}

pub fn Peer.expect_parcel(edit self, parcel: Parcel) {
  proved require @is_present

  @arriving.push(parcel)
}

// Takes in the parcels that have crossed their links, and brings the others a tick closer.
pub fn Peer.receive(edit self) {
  claim every tile: Tile { @has_copy(tile) == old @has_copy(tile) }
  claim gains_what_landed(old self, self)
  claim every from: PeerId {
    every tile: Tile {
      expects(self, from, tile) == is_crossing(old self, from, tile)
    }
  }

  claim @lanes.size == old @lanes.size
  claim every k, was in old @lanes { @lanes[k] == Lane { ..was, gifts: @lanes[k].gifts } }

  // Each parcel that lands is one gift from its sender.
  claim every k, was in old @lanes {
    @lanes[k].gifts == was.gifts + landings_from(old self, was.to)
  }

  var crossing = List<Parcel>()
  for at, parcel in copy @arriving {
    invariant crossing == @arriving[..at]
      .filter(done => done.ticks_left > 0)
      .map(done => Parcel { ..done, ticks_left: max(done.ticks_left - 1, 0) })

    if parcel.ticks_left > 0 {
      crossing.push(Parcel { ..parcel, ticks_left: parcel.ticks_left - 1 })
    } else {
      @holds[parcel.tile] = true
      if @lane_to(parcel.from) is some(k) { @lanes[k].gifts += 1 }
    }
  }

  @arriving = crossing
}

// ## What the viewer can do to a peer

pub fn Peer.become_source(edit self) {
  proved require @is_present

  @is_source = true
  @holds = [true; tiles.count]
}

// Keeps only its links, its settings, and the picture if it's a source.
pub fn Peer.start_over(edit self) {
  claim @has_started_over(old self)

  // Its turns have shuffled the lanes, and their order settles ties, so that has to go back too.
  lanes = @lanes
    .map(lane => Lane { to: lane.to, rank: lane.rank, is_throttled: lane.is_throttled })
    .sorted_by(lane => (lane.rank, lane.to))
  holds = [@is_source; tiles.count]
  self = Peer { is_present: @is_present, is_source: @is_source, limit: @limit, holds, lanes }
}

pub fn Peer.leave(edit self) { self = Peer { is_present: false } }

pub fn Peer.open_lane(edit self, neighbor: PeerId) {
  proved require @is_present

  if @lane_to(neighbor) is none { @lanes.push(Lane { to: neighbor, rank: @lanes.size }) }
}

pub fn Peer.close_lane(edit self, neighbor: PeerId) {
  claim @has_dropped(neighbor, old self)

  @lanes.retain(lane => lane.to != neighbor)
}

pub fn Peer.lose_parcels_from(edit self, neighbor: PeerId) {
  @arriving.retain(parcel => parcel.from != neighbor)
}

pub fn Peer.set_throttle(edit self, neighbor: PeerId, is_throttled: Bool) {
  if @lane_to(neighbor) is some(k) { @lanes[k].is_throttled = is_throttled }
}

// ## What each of those changes, as the claims state it

// Whatever has happened to its links, the peer itself is as it was before.
pub spec fn Peer.is_still(self, before: Peer) -> Bool {
  @is_present == before.is_present
    and @is_source == before.is_source
    and @limit == before.limit
    and @holds == before.holds
    and @turns == before.turns
}

pub spec fn Peer.has_become_source(self, before: Peer) -> Bool {
  @is_source
    and @limit == before.limit
    and @turns == before.turns
    and @lanes == before.lanes
    and @arriving == before.arriving
}

// It has the same links and throttles, no tiles unless it's a source, and no upload, parcel, gift
// or turn.
pub spec fn Peer.has_started_over(self, before: Peer) -> Bool {
  @is_present == before.is_present
    and @is_source == before.is_source
    and @limit == before.limit
    and every tile: Tile { @holds[tile] == before.is_source }
    and @arriving.is_empty()
    and @turns == 0
    and @lanes.size == before.lanes.size
    and every lane in before.lanes { @has_link(lane.to, lane.is_throttled) }
    and every lane in @lanes {
      before.has_link(lane.to, lane.is_throttled)
        and lane.upload is none
        and lane.gifts == 0
        and lane.last_turn == 0
    }
}

// It has gained an idle lane to this neighbor, unless it had one already.
pub spec fn Peer.has_opened(self, neighbor: PeerId, before: Peer) -> Bool {
  was_linked = any lane in before.lanes { lane.to == neighbor }
  @is_still(before)
    and @arriving == before.arriving
    and if was_linked {
      @lanes == before.lanes
    } else {
      @lanes == before.lanes + [Lane { to: neighbor, rank: before.lanes.size }]
    }
}

// It has lost any lane to this neighbor, and kept its other uploads and all of its parcels.
pub spec fn Peer.has_dropped(self, neighbor: PeerId, before: Peer) -> Bool {
  @is_still(before)
    and @lanes == before.lanes.filter(lane => lane.to != neighbor)
    and @arriving == before.arriving
}

// It has lost the lane to this neighbor and the parcels from it, and no others.
pub spec fn Peer.is_cut_from(self, neighbor: PeerId, before: Peer) -> Bool {
  @is_still(before)
    and @lanes == before.lanes.filter(lane => lane.to != neighbor)
    and @arriving == before.arriving.filter(parcel => parcel.from != neighbor)
}

pub spec fn Peer.has_set_throttle(
  self,
  neighbor: PeerId,
  is_throttled: Bool,
  before: Peer,
) -> Bool {
  @is_still(before)
    and @arriving == before.arriving
    and @lanes.size == before.lanes.size
    and every k, lane in before.lanes {
      @lanes[k] == if lane.to == neighbor { Lane { ..lane, is_throttled } } else { lane }
    }
}

// Only the tests set a limit.
pub spec fn Peer.has_set_limit(self, limit: Limit, before: Peer) -> Bool {
  self == Peer { ..before, limit }
}
