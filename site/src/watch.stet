// The world, together with what the page says about it.
import ./readout { Readout }
import ./world { World }

// Counting takes time, so the readout's other figures may be a few ticks old. What it says about
// extinction never is, since trading can't change that, and every other change counts again.
pub type Watch { pub readonly world: World, pub readonly readout: Readout }
  claim @readout.declares_extinction_in(@world.swarm.peers)

pub fn Watch.new(take world: World) -> Watch {
  Watch { readout: Readout.of(world.swarm.peers), world }
}

pub fn Watch.tick(edit self) { @world.tick() }

pub fn Watch.recount(edit self) { @readout = Readout.of(@world.swarm.peers) }

pub fn Watch.change(edit self, apply: fn(edit World)) {
  apply(edit @world)
  @readout = Readout.of(@world.swarm.peers)
}
