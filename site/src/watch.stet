// The world, together with what the page says about it.
import ./readout { Readout }
import ./rules/fair_play { is_fair_tick }
import ./world { World }

// Counting takes time, so the readout's other figures may be a few ticks old. What it says about
// extinction never is, since trading can't change that, and every other change counts again.
pub type Watch { pub readonly world: World, pub readonly readout: Readout }
  claim @readout.declares_extinction_in(@world.swarm.peers)

pub fn Watch.new(take world: World) -> Watch {
  claim result.readout.is_count_of(result.world.swarm.peers)

  Watch { readout: Readout.of(world.swarm.peers), world }
}

pub fn Watch.tick(edit self) {
  claim is_fair_tick(old @world.swarm.peers, @world.swarm.peers)

  @world.tick()
}

pub fn Watch.recount(edit self) {
  claim @readout.is_count_of(@world.swarm.peers)

  @readout = Readout.of(@world.swarm.peers)
}

pub fn Watch.change(edit self, apply: fn(edit World)) {
  claim @readout.is_count_of(@world.swarm.peers)

  apply(edit @world)
  @readout = Readout.of(@world.swarm.peers)
}
