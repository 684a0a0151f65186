import random
import ./census { Census }

test "a link joins two different peers that are present, once" {
  var swarm = Swarm(3)
  swarm.remove_peer(2)
  for (a, b) in [(1, 0), (0, 1), (1, 1), (0, 2)] { swarm.link(a, b) }
  expect swarm.links() == [Link { a: 0, b: 1, is_throttled: false }]
  expect swarm.peers.map(member => member.lanes.size) == [1, 1, 0]
}

test "a throttle and a cut act on both ends of a link" {
  var swarm = Swarm(2)
  swarm.link(0, 1)
  swarm.set_throttle(1, 0, true)
  expect swarm.peers.all(member => member.lanes[0].is_throttled)
  swarm.cut(0, 1)
  expect swarm.peers.all(member => member.lanes.is_empty())
}

test "a picture that was never shared is endangered, and leaves with its source" {
  var swarm = Swarm(3)
  swarm.drop_picture(1)
  before = Census.of(swarm.peers)
  expect (before.peers, before.complete, before.sources) == (3, 1, 1)
  expect before.endangered.size == 36 and before.extinct.is_empty()

  swarm.remove_peer(1)
  _ = swarm.add_peer()
  after = Census.of(swarm.peers)
  expect (after.peers, after.complete, after.sources) == (3, 0, 0)
  expect after.endangered.is_empty() and after.extinct.size == 36
}

test "all of several sources are removed together, and nobody else" {
  var swarm = Swarm(5)
  for id in 1..5 { swarm.link(id - 1, id) }
  for id in [0, 1, 4] { swarm.drop_picture(id) }
  swarm.remove_sources()
  expect swarm.present_ids() == [2, 3]
  expect swarm.links() == [Link { a: 2, b: 3, is_throttled: false }]
}

test "starting over keeps the peers, links, throttles and sources, and nothing that was traded" {
  var swarm = Swarm.linked(5, [(0, 1), (1, 2), (2, 0), (2, 3), (3, 4)]), rng = random.new(1)
  for id in [0, 3] { swarm.drop_picture(id) }
  swarm.set_throttle(1, 2, true)
  swarm.remove_peer(4)
  before = copy swarm
  for _ in 0..200 { swarm.tick(edit rng) }
  expect swarm.peers[2].lanes.any(lane => lane.gifts > 0) and swarm.peers[2].arriving.size > 0

  swarm.start_over()
  expect swarm == before
}

test "the star is set, moved and taken off, and no peer gains or loses by it" {
  var swarm = Swarm.linked(3, [(0, 1), (1, 2)]), rng = random.new(1)
  swarm.drop_picture(0)
  for _ in 0..100 { swarm.tick(edit rng) }
  before = copy swarm
  expect swarm.star is none and swarm.star_holders() == []
  for tile in [0, 35] {
    swarm.toggle_star(tile)
    expect swarm.star == some(tile) and swarm.peers == before.peers
  }

  swarm.toggle_star(35)
  expect swarm == before
}
