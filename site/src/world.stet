// The swarm, with a place on the sea for each of its peers.
import random { Rng }
import shading { Vec2 }
import ./draw/shapes { segment }
import ./islands
import ./rules/fair_play { has_nothing_to_trade, is_fair_tick }
import ./rules/lane { PeerId, ticks_per_second }
import ./rules/swarm { Link, Swarm }
import ./rules/tiles { Tile }

// Peers that stood any closer than this would overlap.
const elbow_room = 0.85

// An F32 has seven digits, so a peer that stood much farther out couldn't be drawn or tapped.
const horizon = 100_000.0

// `age` is in ticks since the picture came.
pub type World {
  pub readonly swarm: Swarm,
  pub readonly places: List<Vec2>,
  pub readonly size: Vec2,
  pub readonly age: Int = 0,
  rng: Rng,
  first_rng: Rng,
}
  claim @places.size == @swarm.peers.size

// The picture starts on the peer that's nearest the middle.
pub fn World.new(seed: Int, aspect: F32) -> World {
  claim result.swarm.is_connected()
  claim result.swarm.star is none

  var rng = random.new(seed)
  layout = islands.lay_out(aspect, edit rng)
  swarm = Swarm.linked(layout.places.size, layout.links)
  var world = World { swarm, places: layout.places, size: layout.size, rng, first_rng: rng }
  if world.peer_near(layout.size / 2, layout.size.x) is some(id) { world.drop_picture(id) }
  world
}

pub fn World.tick(edit self) {
  claim is_fair_tick(old @swarm.peers, @swarm.peers)
  claim @age == old @age + 1
  claim @swarm.star == old @swarm.star

  @swarm.tick(edit @rng)
  @age += 1
}

// ## The clock

pub fn World.second(self) -> Int { @age / ticks_per_second }

pub fn World.is_on_the_second(self) -> Bool { @age % ticks_per_second == 0 }

pub fn World.is_stopped(self) -> Bool {
  // The 30 is spelled out to pin `ticks_per_second`, so that changing that fails the proof.
  claim result == (@age % 30 == 0 and has_nothing_to_trade(@swarm.peers))

  @is_on_the_second() and @swarm.is_at_rest()
}

// ## Finding things

pub fn is_within_horizon(place: Vec2) -> Bool { place.max_abs_component() <= horizon }

// The nearest peer that's present, if it's within reach.
pub fn World.peer_near(self, at: Vec2, reach: F32) -> PeerId? {
  nearest = try @swarm.present_ids().min_by(id => (@places[id] - at).length())
  if (@places[nearest] - at).length() <= reach { nearest } else { none }
}

pub fn World.peers_along(self, from: Vec2, to: Vec2, reach: F32) -> List<PeerId> {
  @swarm.present_ids().filter(id => segment(@places[id], from, to) <= reach)
}

pub fn World.link_near(self, at: Vec2, reach: F32) -> Link? {
  nearest = try @swarm.links().min_by(link => segment(at, @places[link.a], @places[link.b]))
  if segment(at, @places[nearest.a], @places[nearest.b]) <= reach { nearest } else { none }
}

pub fn World.links_across(self, from: Vec2, to: Vec2) -> List<Link> {
  @swarm.links().filter(link => {
    (a, b) = (@places[link.a], @places[link.b])
    separates(from, to, a, b) and separates(a, b, from, to)
  })
}

// Whether a and b are on opposite sides of the line through `from` and `to`.
fn separates(from: Vec2, to: Vec2, a: Vec2, b: Vec2) -> Bool {
  ((to - from).cross(a - from) > 0) != ((to - from).cross(b - from) > 0)
}

// ## Changing things

pub fn World.find_or_add_peer(edit self, at: Vec2) -> PeerId {
  if @peer_near(at, elbow_room) is some(id) { return id }

  // A newcomer stands where a peer has left, if that's close, so that it lines up with the others.
  vacated = @places.filter(place => (place - at).length() <= elbow_room)
  @places.push(vacated.min_by(place => (place - at).length()) else at)
  @swarm.add_peer()
}

pub fn World.link(edit self, a: PeerId, b: PeerId) { @swarm.link(a, b) }

pub fn World.cut(edit self, link: Link) { @swarm.cut(link.a, link.b) }

pub fn World.set_throttle(edit self, link: Link, is_throttled: Bool) {
  @swarm.set_throttle(link.a, link.b, is_throttled)
}

pub fn World.drop_picture(edit self, id: PeerId) { @swarm.drop_picture(id) }

pub fn World.remove_peer(edit self, id: PeerId) { @swarm.remove_peer(id) }

pub fn World.remove_sources(edit self) { @swarm.remove_sources() }

pub fn World.toggle_star(edit self, tile: Tile) { @swarm.toggle_star(tile) }

// The luck starts over too, so that two tries differ only by what the viewer has changed.
pub fn World.start_over(edit self) {
  @swarm.start_over()
  @rng = @first_rng
  @age = 0
}
