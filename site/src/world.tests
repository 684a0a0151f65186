import ./rules/census { Census }
import ./rules/lane { ticks_per_second }

test "left alone, every peer has the whole picture within a minute and a half" {
  set_time_limit(120s)
  var world = World(1, 1.4)
  expect Census.of(world.swarm.peers).complete == 1
  for _ in 0..90 * ticks_per_second { world.tick() }
  expect Census.of(world.swarm.peers).complete == world.places.size
}
