import shading { vec2 }

fn drag(edit world: World, tool: Tool, from: Vec2, to: Vec2) {
  var hand = Hand { tool }
  hand.press(world, from)
  if from == to { hand.tap(edit world) } else { hand.stroke(edit world, to) }
  hand.lift(edit world)
}

test "a link ends on the peer that it's dragged to, or on a newcomer at sea" {
  var world = World(1, 1.4)
  places = copy world.places
  drag(edit world, :link, places[0], places[99])
  expect world.swarm.peers[0].lane_to(99) is not none and world.places == places
  drag(edit world, :link, places[0], vec2(-2, -2))
  expect world.swarm.peers[0].lane_to(places.size) is not none
  expect world.places[places.size] == vec2(-2, -2)
}

test "a swipe throttles or cuts just the link that it crosses, and a tap frees it" {
  var world = World(1, 1.4)
  links = world.swarm.links()
  (a, b) = (world.places[links[0].a], world.places[links[0].b])
  (middle, across) = (a.mix(b, 0.5), (b - a).perpendicular() * 0.1)
  drag(edit world, :throttle, middle - across, middle + across)
  expect world.swarm.links()[0].is_throttled and world.swarm.links()[1..] == links[1..]
  drag(edit world, :throttle, middle, middle)
  expect world.swarm.links() == links
  drag(edit world, :cut, middle - across, middle + across)
  expect world.swarm.links() == links[1..]
}

test "a tap on the open sea changes nothing" {
  var world = World(1, 1.4)
  before = copy world.swarm
  drag(
    edit world,
    each(Tool.look, Tool.throttle, Tool.cut, Tool.drop, Tool.remove),
    vec2(-2, -2),
    vec2(-2, -2),
  )
  expect world.swarm == before
}
