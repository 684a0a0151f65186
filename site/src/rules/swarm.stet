// All of the peers, and the links between them.
import random { Rng }
import ./lane { PeerId }
import ./peer { Limit, Peer }
import ./trading
import ./wiring { is_wired }

// A peer that has left keeps its position in the list, so that no other's id changes.
pub type Swarm { pub readonly peers: List<Peer> }
  claim is_wired(@peers)

pub fn Swarm.new(peer_count: Size) -> Swarm { Swarm { peers: List.filled(peer_count, Peer()) } }

pub fn Swarm.tick(edit self, edit rng: Rng) { trading.tick(edit @peers, edit rng) }

pub fn Swarm.add_peer(edit self) -> PeerId {
  @peers.push(Peer())
  @peers.size - 1
}

// A newcomer with no tiles takes the place of a peer that has left.
pub fn Swarm.fill_vacancy(edit self, id: PeerId) {
  if not @peers[id].is_present { @peers[id] = Peer() }
}

// The parcels that it has already sent still arrive, but a tile that it had only begun is lost.
pub fn Swarm.remove_peer(edit self, id: PeerId) {
  for at, edit other in @peers {
    invariant every done in 0..at { @peers[done].has_dropped(id, (old @peers)[done]) }

    other.close_lane(id)
  }

  @peers[id].leave()
}

pub fn Swarm.link(edit self, a: PeerId, b: PeerId) {
  if a == b or not @peers[a].is_present or not @peers[b].is_present { return }
  @peers[a].open_lane(b)
  @peers[b].open_lane(a)
}

// Whatever was on the link is lost with it.
pub fn Swarm.cut(edit self, a: PeerId, b: PeerId) {
  for (end, other) in [(a, b), (b, a)] {
    @peers[end].close_lane(other)
    @peers[end].lose_parcels_from(other)
  }
}

pub fn Swarm.set_throttle(edit self, a: PeerId, b: PeerId, is_throttled: Bool) {
  @peers[a].set_throttle(b, is_throttled)
  @peers[b].set_throttle(a, is_throttled)
}

pub fn Swarm.set_limit(edit self, id: PeerId, limit: Limit) { @peers[id].limit = limit }

pub fn Swarm.drop_picture(edit self, id: PeerId) {
  if @peers[id].is_present { @peers[id].become_source() }
}

pub fn Swarm.forget_picture(edit self) {
  for edit member in @peers { member.forget_picture() }
}

pub data Link { a: PeerId, b: PeerId, is_throttled: Bool }

// Each link once, with its lower id first.
pub fn Swarm.links(self) -> List<Link> {
  var links = List<Link>()
  for a, member in @peers {
    for lane in member.lanes {
      if a < lane.to {
        links.push(Link { a, b: lane.to, is_throttled: lane.is_throttled })
      }
    }
  }

  links
}

// The ids of the peers that are present and pass a test.
pub fn Swarm.ids_where(self, passes: fn(Peer) -> Bool) -> List<PeerId> {
  var ids = List<PeerId>()
  for id, member in @peers {
    if member.is_present and passes(member) { ids.push(id) }
  }

  ids
}
