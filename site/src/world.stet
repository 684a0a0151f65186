// The swarm, with a place on the sea for each of its peers.
import random { Rng }
import shading { Vec2 }
import ./islands
import ./rules/lane { PeerId }
import ./rules/swarm { Swarm }

// `places` has an item for each of the swarm's peers. `age` is in ticks since the picture came.
pub type World {
  pub readonly swarm: Swarm,
  pub readonly places: List<Vec2>,
  pub readonly size: Vec2,
  pub readonly age: Int = 0,
  rng: Rng,
}

// The picture starts on the peer that's nearest the middle.
pub fn World.new(seed: Int, aspect: F32) -> World {
  var rng = random.new(seed)
  layout = islands.lay_out(aspect, edit rng)
  var swarm = Swarm(layout.places.size)
  for (a, b) in layout.links { swarm.link(a, b) }

  var world = World { swarm, places: layout.places, size: layout.size, rng }
  if world.peer_near(layout.size / 2, layout.size.x) is some(id) { world.drop_picture(id) }
  world
}

pub fn World.tick(edit self) {
  @swarm.tick(edit @rng)
  @age += 1
}

// The nearest peer that's present, if it's within reach.
pub fn World.peer_near(self, at: Vec2, reach: F32) -> PeerId? {
  nearest = try @swarm.ids_where(_ => true).min_by(id => (@places[id] - at).length())
  if (@places[nearest] - at).length() <= reach { nearest } else { none }
}

pub fn World.drop_picture(edit self, id: PeerId) { @swarm.drop_picture(id) }

pub fn World.remove_peer(edit self, id: PeerId) { @swarm.remove_peer(id) }

pub fn World.remove_sources(edit self) {
  for id in @swarm.ids_where(member => member.is_source) { @remove_peer(id) }
}
