import shading { vec2 }
import ./rules/census { Census }
import ./rules/lane { ticks_per_second }

test "left alone, every peer has the whole picture within a minute and a half" {
  set_time_limit(120s)
  var world = World(1, 1.4)
  expect Census.of(world.swarm.peers).complete == 1
  for _ in 0..90 * ticks_per_second { world.tick() }
  expect Census.of(world.swarm.peers).complete == world.places.size
}

// A sea with just a row of linked peers, two units apart. The first is the source.
pub fn row_of(size: Size) -> World {
  var swarm = Swarm(size)
  for id in 1..size { swarm.link(id - 1, id) }
  swarm.drop_picture(0)
  places = List.filled_by(size, id => vec2(F32(id) * 2, 0))
  World { swarm, places, size: vec2(20, 20), rng: random.new(1), first_rng: random.new(1) }
}

test "the clock stops on the whole second after the last parcel lands, until there's more to do" {
  var world = row_of(2)
  while not world.swarm.is_at_rest() { world.tick() }
  expect world.second() == 18 and not world.is_stopped()
  while not world.is_stopped() { world.tick() }
  expect world.age == 19 * 30

  newcomer = world.find_or_add_peer(vec2(0, -9))
  expect world.is_stopped()
  world.link(newcomer, 1)
  expect not world.is_stopped()
}

test "starting over on islands that haven't been changed repeats the first try" {
  var world = World(each(1, 2), 1.4)
  var first = copy world
  for _ in 0..12 * ticks_per_second { world.tick() }
  world.start_over()
  for _ in 0..5 * ticks_per_second {
    expect world.swarm == first.swarm and world.age == first.age
    world.tick()
    first.tick()
  }
}

// How many ticks the tile takes to reach every peer.
fn ticks_to_spread(take world: World, tile: Tile) -> Int {
  var sea = world
  while not sea.swarm.peers.all(member => member.holds[tile]) { sea.tick() }
  sea.age
}

test "a star hurries its tile across a full sea" {
  set_time_limit(120s)
  (plain, tile) = (World(each(1, 2), 1.4), each<Tile>(2, 8, 35))
  var starred = copy plain
  starred.toggle_star(tile)
  expect ticks_to_spread(starred, tile) < ticks_to_spread(plain, tile)
}

// One number for who is sending which tile to whom, in every tick.
fn fingerprint(edit world: World, seconds: Int) -> Int {
  var sum = 0
  for _ in 0..seconds * ticks_per_second {
    world.tick()
    for id, member in world.swarm.peers {
      for lane in member.lanes {
        upload = lane.upload else continue
        for part in [Int(id), Int(lane.to), Int(upload.tile), Int(upload.sent)] {
          sum = (sum * 1009 + part) % 1_000_000_007
        }
      }
    }
  }

  sum
}

// These numbers were recorded before tiles could be starred.
test "with no star, a sea trades as it always has, tick for tick" {
  set_time_limit(120s)
  var world = World(1, 1.4)
  expect fingerprint(edit world, 15) == 601_096_416
  for link in world.swarm.links()[..200] { world.set_throttle(link, true) }
  world.drop_picture(0)
  expect fingerprint(edit world, 45) == 982_825_175
}
