// All of the peers, and the links between them.
import random { Rng }
import ./census { loses_no_tile, needs_sources, survives }
import ./fair_play { expects, is_fair_tick, is_on_its_way }
import ./lane { Lane, PeerId }
import ./peer { Limit, Peer }
import ./tiles { Tile }
import ./trading
import ./wiring { is_wired, parcels_match_senders }

// A peer that has left keeps its position in the list, so that no other's id changes. Its id is
// never used again, since its parcels may still be crossing. `star` is the tile that the viewer
// wants hurried along.
pub type Swarm { pub readonly peers: List<Peer>, pub readonly star: Tile? = none }
  claim is_wired(@peers)
  claim parcels_match_senders(@peers)

pub fn Swarm.new(peer_count: Size) -> Swarm { Swarm { peers: List.filled(peer_count, Peer()) } }

pub fn Swarm.linked(peer_count: Size, links: [(PeerId, PeerId)]) -> Swarm {
  claim result.peers.size == peer_count
  claim every link in links { link.0 == link.1 or result.are_linked(link.0, link.1) }

  var swarm = Swarm(peer_count)
  for (a, b) in links {
    invariant swarm.peers.size == peer_count and swarm.peers.all(member => member.is_present)

    swarm.link(a, b)
  }

  swarm
}

pub fn Swarm.tick(edit self, edit rng: Rng) {
  claim is_fair_tick(old @peers, @peers)
  claim @star == old @star
  claim before trading.tick(star: heeded) { heeded == old @star }

  spec before = @peers
  trading.tick(edit @peers, @star, edit rng)
  prove every id, member in @peers {
    every parcel in member.arriving {
      expects(member, parcel.from, parcel.tile)
        and is_on_its_way(before, before.size, parcel.from, id, parcel.tile)
    }
  }
}

// ## What the viewer can do. Each claim says all that changes, and so what's left alone.

pub fn Swarm.add_peer(edit self) -> PeerId {
  claim @peers == old @peers + [Peer()] and result == old @peers.size
  claim @star == old @star

  @peers.push(Peer())
  @peers.size - 1
}

// The parcels that it has already sent still arrive, but a tile that it had only begun is lost.
pub fn Swarm.remove_peer(edit self, id: PeerId) {
  claim @peers.size == old @peers.size and not @peers[id].is_present
  claim every other, was in old @peers { other == id or @peers[other].has_dropped(id, was) }
  claim @star == old @star

  for edit other in @peers { other.close_lane(id) }

  @peers[id].leave()
}

pub fn Swarm.remove_sources(edit self) {
  spec before = old @peers
  claim has_lost_sources(@peers, before, before.size)
  claim @star == old @star

  // The census's warning comes true: just the tiles that it called endangered are lost.
  claim every tile: Tile {
    survives(@peers, tile) == (survives(before, tile) and not needs_sources(before, tile))
  }

  for id in 0..@peers.size {
    invariant has_lost_sources(@peers, before, id)

    if @peers[id].is_source { @remove_peer(id) }
  }
}

// The sources whose ids are below `end` have left with their links, and all else is as it was.
pub spec fn has_lost_sources(after: [Peer], before: [Peer], end: Int) -> Bool {
  after.size == before.size and every id, was in before {
    if was.is_source and id < end {
      not after[id].is_present
    } else {
      after[id].is_still(was) and after[id].arriving == was.arriving and every lane: Lane {
        after[id].lanes.has(lane)
          == (was.lanes.has(lane)
            and not (lane.to < min(end, before.size) and before[lane.to].is_source))
      }
    }
  }
}

pub fn Swarm.link(edit self, a: PeerId, b: PeerId) {
  spec before = old @peers
  claim changes_only(a, b, before, @peers)
  claim @star == old @star
  claim if a != b and before[a].is_present and before[b].is_present {
    @peers[a].has_opened(b, before[a]) and @peers[b].has_opened(a, before[b])
  } else {
    @peers == before
  }

  if a == b or not @peers[a].is_present or not @peers[b].is_present { return }
  @peers[a].open_lane(b)
  @peers[b].open_lane(a)
}

// Whatever was on the link is lost with it.
pub fn Swarm.cut(edit self, a: PeerId, b: PeerId) {
  claim changes_only(a, b, old @peers, @peers)
  claim @peers[a].is_cut_from(b, old @peers[a]) and @peers[b].is_cut_from(a, old @peers[b])
  claim @star == old @star
  claim if old @peers[a].is_present and old @peers[b].is_present {
    loses_no_tile(old @peers, @peers)
  }

  for (end, other) in [(a, b), (b, a)] {
    @peers[end].close_lane(other)
    @peers[end].lose_parcels_from(other)
  }
}

pub fn Swarm.set_throttle(edit self, a: PeerId, b: PeerId, is_throttled: Bool) {
  claim changes_only(a, b, old @peers, @peers)
  claim @peers[a].has_set_throttle(b, is_throttled, old @peers[a])
  claim @peers[b].has_set_throttle(a, is_throttled, old @peers[b])
  claim @star == old @star

  @peers[a].set_throttle(b, is_throttled)
  @peers[b].set_throttle(a, is_throttled)
}

pub fn Swarm.drop_picture(edit self, id: PeerId) {
  spec was = old @peers[id]
  claim changes_only(id, id, old @peers, @peers)
  claim if was.is_present { @peers[id].has_become_source(was) } else { @peers[id] == was }
  claim @star == old @star

  if @peers[id].is_present { @peers[id].become_source() }
}

// Stars the tile in place of any other, or takes the star off if it has it already.
pub fn Swarm.toggle_star(edit self, tile: Tile) {
  claim @star == if old @star == some(tile) { none } else { some(tile) }
  claim identical(@peers, old @peers)

  @star = if @star == tile { none } else { tile }
}

pub fn Swarm.start_over(edit self) {
  claim have_started_over(old @peers, @peers)
  claim @star == old @star

  for edit member in @peers { member.start_over() }
}

pub spec fn have_started_over(before: [Peer], after: [Peer]) -> Bool {
  after.size == before.size and every id, was in before { after[id].has_started_over(was) }
}

// Every peer but these two is just as it was.
pub spec fn changes_only(a: PeerId, b: PeerId, before: [Peer], after: [Peer]) -> Bool {
  after.size == before.size and every id, was in before { id == a or id == b or after[id] == was }
}

// ## Looking at it

pub fn Swarm.is_at_rest(self) -> Bool { trading.is_at_rest(@peers) }

// The peers that hold the starred tile. One that's only expecting it isn't among them.
pub fn Swarm.star_holders(self) -> List<PeerId> {
  claim every id: PeerId {
    result.has(id) == (id < @peers.size and @star is some(starred) and @peers[id].holds[starred])
  }

  @ids_where(member => member.holds_star(@star))
}

pub data Link { a: PeerId, b: PeerId, is_throttled: Bool }

pub spec fn Swarm.has(self, link: Link) -> Bool {
  link.a < link.b < @peers.size and @peers[link.a].has_link(link.b, link.is_throttled)
}

pub spec fn Swarm.are_linked(self, a: Int, b: Int) -> Bool {
  0 <= a < @peers.size and any lane in @peers[a].lanes { lane.to == b }
}

// However the peers are split between two sides, some link joins the sides.
pub spec fn Swarm.is_connected(self) -> Bool {
  every sides: List<Bool> {
    if sides.size == @peers.size and every a, member in @peers {
      every lane in member.lanes { lane.to < sides.size and sides[a] == sides[lane.to] }
    } {
      every side in sides { side == sides[0] }
    }
  }
}

// Each link once, with its lower id first.
pub fn Swarm.links(self) -> List<Link> {
  claim every link: Link { result.has(link) == @has(link) }

  var links = List<Link>()
  for a, member in @peers {
    for k, lane in member.lanes {
      invariant every link: Link {
        is_listed = link.a < a or (link.a == a and member.lanes[..k].any(done => done.to == link.b))
        links.has(link) == (is_listed and @has(link))
      }

      if a < lane.to {
        links.push(Link { a, b: lane.to, is_throttled: lane.is_throttled })
      }
    }
  }

  links
}

pub fn Swarm.present_ids(self) -> List<PeerId> { @ids_where(_ => true) }

// The ids of the peers that are present and pass a test.
pub fn Swarm.ids_where(self, passes: fn(Peer) -> Bool) -> List<PeerId> {
  var ids = List<PeerId>()
  for id, member in @peers {
    if member.is_present and passes(member) { ids.push(id) }
  }

  ids
}

// ## For the tests

// On the page every peer has the usual limit. The rules hold for any, so the tests try others.
pub fn Swarm.set_limit(edit self, id: PeerId, limit: Limit) {
  claim changes_only(id, id, old @peers, @peers)
  claim @peers[id].has_set_limit(limit, old @peers[id])
  claim @star == old @star

  @peers[id].limit = limit
}
