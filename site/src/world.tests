import shading { vec2 }
import ./rules/census { Census }
import ./rules/lane { ticks_per_second }

test "left alone, every peer has the whole picture within a minute and a half" {
  set_time_limit(120s)
  var world = World(1, 1.4)
  expect Census.of(world.swarm.peers).complete == 1
  for _ in 0..90 * ticks_per_second { world.tick() }
  expect Census.of(world.swarm.peers).complete == world.places.size
}

// Just a source and the peers in a row after it, two units apart, with the ids that this returns.
pub fn clear_for_row(edit world: World, size: Size) -> List<PeerId> {
  for id in 0..world.places.size { world.remove_peer(id) }
  row = List.filled_by(size, step => world.find_or_add_peer(vec2(F32(step) * 2, -5)))
  for step in 1..size { world.link(row[step - 1], row[step]) }
  world.drop_picture(row[0])
  row
}

test "the clock stops on the whole second after the last parcel lands, until there's more to do" {
  var world = World(1, 1.4)
  row = clear_for_row(edit world, 2)
  while not world.swarm.is_at_rest() { world.tick() }
  expect world.second() == 18 and not world.is_stopped()
  while not world.is_stopped() { world.tick() }
  expect world.age == 19 * 30

  newcomer = world.find_or_add_peer(vec2(0, -9))
  expect world.is_stopped()
  world.link(newcomer, row[1])
  expect not world.is_stopped()
}

test "starting over on islands that haven't been changed repeats the first try" {
  var world = World(each(1, 2), 1.4)
  var first = copy world
  for _ in 0..12 * ticks_per_second { world.tick() }
  world.start_over()
  for _ in 0..5 * ticks_per_second {
    expect world.swarm == first.swarm and world.age == first.age
    world.tick()
    first.tick()
  }
}
