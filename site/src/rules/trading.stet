// The steps of one tick of trading. asking.stet chooses each tile, and fair_play.stet states the
// rules that these steps are proved to keep.
import random { Rng }
import ./asking { can_help, settle_tie, wishes }
import ./census { survives }
import ./fair_play {
  carries_on, expects, freed, gains_what_landed, has_nothing_to_trade, has_sent_in_full, heeds_star,
  is_crossing, is_fair_tick, is_favored, is_landing, is_on_its_way, is_rarest_on_offer, is_waiting,
  keeps_lanes, keeps_limit, keeps_settings, landings_from,
}
import ./lane { Lane, Parcel, PeerId, Upload, blocks_per_tile }
import ./peer { Peer, blocks_in }
import ./tiles { Tile }
import ./wiring { is_wired }

pub fn tick(edit peers: [Peer], star: Tile?, edit rng: Rng) {
  proved require is_wired(peers)
  claim is_wired(peers)

  // Trading never loses a tile, and never brings an extinct one back.
  claim every tile: Tile { survives(peers, tile) == survives(old peers, tile) }

  claim is_fair_tick(old peers, peers)

  // No upload starts without a request for a rarest tile.
  claim never uses Peer.start_upload except [grant]

  // Each request is for the starred tile, if that's one of the asker's choices.
  claim before grant(now, sender, k, tile) { heeds_star(now, sender, k, tile, star) }

  for id in 0..peers.size {
    invariant every other, was in old peers {
      if other < id {
        keeps_limit(was, peers[other]) and keeps_lanes(was, peers[other])
      } else {
        peers[other].lanes == was.lanes
      }
    }

    invariant every other, was in old peers {
      if other < id {
        gains_what_landed(was, peers[other])
      } else {
        peers[other].holds == was.holds
          and every tile: Tile { is_landing(peers[other], tile) == is_landing(was, tile) }
      }
    }

    invariant every other, member in peers {
      every from: PeerId {
        every tile: Tile {
          is_on_its_way(old peers, id, from, other, tile)
            == if other < id {
              expects(member, from, tile)
            } else {
              is_crossing(member, from, tile)
            }
        }
      }
    }

    take_turn(edit peers, id, star, edit rng)
  }
}

// One peer's part of a tick. It changes no other peer, except to send it parcels.
fn take_turn(edit peers: [Peer], id: PeerId, star: Tile?, edit rng: Rng) {
  proved require is_wired(peers) and id < peers.size
  claim is_wired(peers)
  claim every tile: Tile { survives(peers, tile) == survives(old peers, tile) }
  claim every other, was in old peers { keeps_settings(was, peers[other]) }
  claim every other, was in old peers { other == id or peers[other].lanes == was.lanes }
  claim keeps_limit(old peers[id], peers[id])
  claim keeps_lanes(old peers[id], peers[id])
  claim gains_what_landed(old peers[id], peers[id])
  claim every from: PeerId {
    every tile: Tile {
      expects(peers[id], from, tile) == is_crossing(old peers[id], from, tile)
    }
  }

  claim every other, was in old peers {
    other == id or is_posted_to(was, peers[other], other, id, old peers[id].lanes)
  }

  // Each parcel that lands is one gift, and nothing else changes what a neighbor has given.
  claim every lane in peers[id].lanes {
    any was in old peers[id].lanes {
      was.to == lane.to and lane.gifts == was.gifts + landings_from(old peers[id], was.to)
    }
  }

  claim take_request(sender: id) called
  claim before grant(now, sender, k, tile) { heeds_star(now, sender, k, tile, star) }

  // Only the last of these four steps sends any blocks, so that's where the limit is spent.
  spec before = peers[id]
  peers[id].receive()
  spec received = peers[id]

  post_parcels(edit peers, id)
  spec posted = peers[id]
  prove blocks_in(posted.lanes) == received.lanes.sum(lane => freed(lane).sent())
  prove posted.lanes.sum(lane => lane.demand()) == received.lanes.sum(lane => lane.demand())
  prove every k, was in before.lanes {
    posted.lanes[k] == Lane { ..freed(was), gifts: posted.lanes[k].gifts }
  }

  take_request(edit peers, id, star, edit rng)
  spec asked = peers[id]
  prove is_reordered(posted, asked)

  peers[id].send_blocks()
  prove every k, was in asked.lanes { carries_on(was, peers[id].lanes[k]) }
}

// Each tile that the sender has sent in full sets out across its link.
fn post_parcels(edit peers: [Peer], sender: PeerId) {
  proved require is_wired(peers) and sender < peers.size
  claim peers.size == old peers.size and is_wired(peers)
  claim every tile: Tile { survives(peers, tile) == survives(old peers, tile) }
  claim every other, was in old peers { keeps_settings(was, peers[other]) }
  claim every other, was in old peers { other == sender or peers[other].lanes == was.lanes }
  claim every other, was in old peers {
    is_posted_to(was, peers[other], other, sender, old peers[sender].lanes)
  }

  claim peers[sender].arriving == old peers[sender].arriving
  claim peers[sender].lanes == (old peers)[sender].lanes.map(lane => freed(lane))

  for k in 0..peers[sender].lanes.size {
    invariant every other, was in old peers {
      is_posted_to(was, peers[other], other, sender, (old peers)[sender].lanes[..k])
    }

    invariant peers[sender].arriving == old peers[sender].arriving
    invariant every j, lane in (old peers)[sender].lanes {
      peers[sender].lanes[j] == if j < k { freed(lane) } else { lane }
    }

    tile = peers[sender].finish_upload(k) else continue
    asker = peers[sender].lanes[k].to
    peers[asker].expect_parcel(Parcel { from: sender, tile })
  }
}

// The peer has a new parcel for each tile that these lanes had finished for it, and no other news.
spec fn is_posted_to(before: Peer, after: Peer, id: Int, sender: PeerId, lanes: [Lane]) -> Bool {
  posted = lanes.count(lane => lane.to == id and lane.sent() == blocks_per_tile)
  after.arriving.size == before.arriving.size + posted
    and after.holds == before.holds
    and every tile: Tile {
      is_landing(after, tile) == is_landing(before, tile) and every from: PeerId {
        is_new = from == sender and has_sent_in_full(lanes, id, tile)
        expects(after, from, tile) == (expects(before, from, tile) or is_new)
          and is_crossing(after, from, tile) == (is_crossing(before, from, tile) or is_new)
      }
    }
}

// The sender invites its favorite among the neighbors that are waiting, and that one asks for a
// tile. Nobody asks before they're invited, so a request never rests on an old count.
fn take_request(edit peers: [Peer], sender: PeerId, star: Tile?, edit rng: Rng) {
  proved require is_wired(peers) and sender < peers.size
  claim peers.size == old peers.size and is_wired(peers)
  claim every tile: Tile { survives(peers, tile) == survives(old peers, tile) }
  claim every other, was in old peers { other == sender or peers[other] == was }
  claim keeps_settings(old peers[sender], peers[sender])
  claim peers[sender].holds == old peers[sender].holds
  claim peers[sender].arriving == old peers[sender].arriving
  claim blocks_in(peers[sender].lanes) == blocks_in(old peers[sender].lanes)
  claim peers[sender].lanes.sum(lane => lane.demand())
    >= (old peers)[sender].lanes.sum(lane => lane.demand())
  claim is_reordered(old peers[sender], peers[sender])
  claim before grant(now, from, k, tile) { heeds_star(now, from, k, tile, star) }

  // It takes a turn exactly when its uploads leave it room, and somebody is waiting.
  spec before = old peers[sender]
  claim (peers[sender].turns != before.turns)
    == (before.lanes.sum(lane => lane.demand()) < before.limit
      and any lane in before.lanes { is_waiting(old peers, sender, lane) })

  if not peers[sender].has_room() { return }
  luck = rng.below(1_000_000)
  k = peers[sender].favorite(waiting_lanes(peers, sender)) else return
  tile = settle_tie(wishes(peers, peers[sender].lanes[k].to, sender), star, luck)
  grant(edit peers, sender, k, tile)
}

// Starting an upload moves its lane to the back, and sends nothing yet.
spec fn is_reordered(before: Peer, after: Peer) -> Bool {
  after.lanes.size == before.lanes.size
    and every was in before.lanes {
      any lane in after.lanes { is_same_so_far(was, lane) }
    }
    and every lane in after.lanes {
      any was in before.lanes { is_same_so_far(was, lane) }
    }
}

spec fn is_same_so_far(was: Lane, lane: Lane) -> Bool {
  lane.to == was.to
    and lane.is_throttled == was.is_throttled
    and lane.gifts == was.gifts
    and lane.sent() == was.sent()
    and (was.upload is none or lane.upload == was.upload)
}

// This is the only place where an upload starts.
fn grant(edit peers: [Peer], sender: PeerId, k: Size, tile: Tile) {
  proved require is_wired(peers) and sender < peers.size and k < peers[sender].lanes.size
  proved require is_rarest_on_offer(peers, peers[sender].lanes[k].to, sender, tile)
  proved require is_favored(peers, sender, peers[sender].lanes[k])

  // Just that tile starts, to just that neighbor, and this counts as the neighbor's latest turn.
  spec was = old peers[sender]
  claim peers[sender].turns == was.turns + 1
  claim peers[sender].lanes
    == was.lanes[..k]
      + was.lanes[k + 1..]
      + [Lane { ..was.lanes[k], upload: Upload { tile }, last_turn: peers[sender].turns }]

  peers[sender].start_upload(k, tile)
}

// The sender's idle lanes, to neighbors that would ask it for something.
fn waiting_lanes(peers: [Peer], sender: PeerId) -> List<Size> {
  proved require is_wired(peers) and sender < peers.size
  claim every k in result { k < peers[sender].lanes.size }
  claim every k, lane in peers[sender].lanes { result.has(k) == is_waiting(peers, sender, lane) }

  var waiting = List<Size>()
  for k, lane in peers[sender].lanes {
    if lane.upload is none and not wishes(peers, lane.to, sender).is_empty() { waiting.push(k) }
  }

  waiting
}

// Whether nothing is being sent, crossing or able to be asked for.
pub fn is_at_rest(peers: [Peer]) -> Bool {
  proved require is_wired(peers)
  claim result == has_nothing_to_trade(peers)

  if peers.any(member => member.is_busy()) { return false }
  for id, member in peers {
    for lane in member.lanes {
      if can_help(peers, lane.to, id) { return false }
    }
  }

  true
}
