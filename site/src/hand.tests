import shading { vec2 }
import extra/gestures { Motion }
import ./camera { Camera, Pixel }
import ./rules/census { Census }

fn drag(edit world: World, tool: Tool, from: Vec2, to: Vec2) {
  var hand = Hand { tool }
  anchor = hand.anchor_at(world, from)
  hand.perform(edit world, if from == to { :tap(from) } else { :stroke(from, to) })
  hand.perform(edit world, :link(anchor, to))
}

test "a link ends on the peer that it's dragged to, or on a newcomer at sea" {
  var world = World(1, 1.4)
  places = copy world.places
  drag(edit world, :link, places[0], places[99])
  expect world.swarm.peers[0].lane_to(99) is not none and world.places == places
  drag(edit world, :link, places[0], vec2(-2, -2))
  expect world.swarm.peers[0].lane_to(places.size) is not none
  expect world.places[places.size] == vec2(-2, -2)
}

test "a link makes nothing beyond the horizon, and a newcomer just inside it can be tapped" {
  var world = World(1, 1.4)
  before = copy world.swarm
  drag(edit world, :link, world.places[0], each(vec2(100_001, 5), vec2(5, -100_001)))
  expect world.swarm == before
  drag(edit world, :link, world.places[0], vec2(99_999, -99_999))
  drag(edit world, :drop, vec2(99_999.2, -99_999), vec2(99_999.2, -99_999))
  expect world.swarm.peers[before.peers.size].is_source
}

test "a swipe throttles or cuts just the link that it crosses, and a tap frees it" {
  var world = World(1, 1.4)
  links = world.swarm.links()
  (a, b) = (world.places[links[0].a], world.places[links[0].b])
  (middle, across) = (a.mix(b, 0.5), (b - a).perpendicular() * 0.1)
  drag(edit world, :throttle, middle - across, middle + across)
  expect world.swarm.links()[0].is_throttled and world.swarm.links()[1..] == links[1..]
  drag(edit world, :throttle, middle, middle)
  expect world.swarm.links() == links
  drag(edit world, :cut, middle - across, middle + across)
  expect world.swarm.links() == links[1..]
}

test "a tap on the open sea changes nothing" {
  var world = World(1, 1.4)
  before = copy world.swarm
  drag(
    edit world,
    each(Tool.look, Tool.throttle, Tool.cut, Tool.drop, Tool.remove),
    vec2(-2, -2),
    vec2(-2, -2),
  )
  expect world.swarm == before
}

test "a tap of Drop gives the picture to that peer alone" {
  var world = World(1, 1.4)
  (places, source) = (copy world.places, world.swarm.ids_where(member => member.is_source)[0])
  drag(edit world, :drop, places[7] + 0.2, places[7] + 0.2)
  expect world.swarm.ids_where(member => member.is_source) == [7, source]
  expect world.swarm.ids_where(member => member.tile_count() > 0) == [7, source]
  expect world.swarm.peers[7].tile_count() == 36
}

// Five peers in a row at sea, two units apart, with the ids that this returns.
fn add_row(edit world: World) -> List<PeerId> {
  List.filled_by(5, step => world.find_or_add_peer(vec2(F32(step) * 2, -5)))
}

fn absent(world: World) -> List<PeerId> {
  List
    .filled_by(world.places.size, id => PeerId(id))
    .filter(id => not world.swarm.peers[id].is_present)
}

test "a sweep of Remove takes the peers between its ends, and none that are beyond or beside it" {
  var world = World(1, 1.4)
  row = add_row(edit world)
  _ = world.find_or_add_peer(vec2(4, -6))
  drag(edit world, :remove, vec2(1, -5.2), vec2(7, -5.2))
  expect absent(world) == row[1..4]
}

test "a tap of Remove takes one peer, and a newcomer that's linked there has its place but no tiles" {
  var world = World(1, 1.4)
  (row, size) = (add_row(edit world), world.places.size)
  world.drop_picture(row[1])
  drag(edit world, :remove, vec2(2, -5), vec2(2, -5))
  expect absent(world) == [row[1]]

  drag(edit world, :link, vec2(0, -5), vec2(2.3, -5))
  expect absent(world) == [row[1]] and world.places[size..] == [vec2(2, -5)]
  expect world.swarm.peers[size].lanes.map(lane => lane.to) == [row[0]]
  expect world.swarm.peers[size].tile_count() == 0
}

test "a newcomer where a peer has left has nothing to do with that peer's last parcel" {
  var world = World(1, 1.4)
  world.remove_sources()
  row = add_row(edit world)
  world.link(row[0], row[1])
  world.drop_picture(row[1])
  while world.swarm.peers[row[0]].arriving.is_empty() { world.tick() }
  world.remove_sources()
  drag(edit world, :link, vec2(0, -5), vec2(2, -5))

  var severed = copy world
  drag(edit severed, :cut, vec2(1, -5), vec2(1, -5))
  for _ in 0..30 { world.tick() }
  expect Census.of(severed.swarm.peers).extinct.size == 35
  expect world.swarm.peers[row[0]].lanes.map(lane => lane.gifts) == [0]
}

test "one swipe throttles or cuts all of the links that it crosses" {
  var world = World(1, 1.4)
  (others, row) = (world.swarm.links(), add_row(edit world))
  hub = world.find_or_add_peer(vec2(4, -9))
  for id in row { world.link(hub, id) }

  drag(edit world, :throttle, vec2(2.5, -7), vec2(5.5, -7))
  expect world.swarm.links().filter(link => link.is_throttled).map(link => link.a) == row[1..4]
  drag(edit world, :cut, vec2(2.5, -7), vec2(5.5, -7))
  expect world.swarm.links()[..others.size] == others
  expect world.swarm.peers[hub].lanes.map(lane => lane.to) == [row[0], row[4]]
}

test "a tap of Look marks a peer, and one on the sea clears the mark" {
  var world = World(1, 1.4), hand = Hand { tool: :look }
  hand.perform(edit world, :tap(world.places[7]))
  expect hand.marked == some(7)
  hand.perform(edit world, :tap(vec2(-2, -2)))
  expect hand.marked is none
}

test "in another world, a mark lasts only if its peer is there" {
  var world = World(1, 1.4)
  world.remove_peer(8)
  (marked, expected) = each<(PeerId, PeerId?)>((7, some(7)), (8, none), (world.places.size, none))
  var hand = Hand { tool: :link, marked }
  hand.enter(world)
  expect hand == Hand { tool: :link, marked: expected }
}

type Swiper = Tool where it is :throttle | :cut | :remove

// The path is in the pixels of a zoomed stage, and each of its legs is made in this many moves.
fn swiped(world: World, tool: Tool, path: [Pixel], moves: Int) -> World {
  var camera = Camera(vec2(800, 600), world.size), after = copy world
  camera.follow(Motion { x: 300.0, y: 200.0, scale: 2.0 })
  for k in 1..path.size {
    reports = List.filled_by(moves + 1, move => path[k - 1].mix(path[k], F64(move) / F64(moves)))
    for move in 0..moves {
      (from, to) = camera.path_under(reports[move], reports[move + 1]) else continue
      Hand { tool }.stroke(edit after, from, to)
    }
  }

  after
}

test "a swipe along the same path does the same, however fast it is" (
  tool: Swiper,
  corners: [(u8, u8); 3],
  moves: u8,
) {
  world = World(1, 1.4)
  path = corners.map(((x, y)) => Pixel { x: F64(x) * 5 - 200, y: F64(y) * 4 - 200 })
  expect swiped(world, tool, path, 1).swarm == swiped(world, tool, path, Int(moves % 20) + 2).swarm
}

test "a newcomer takes the nearest empty place that's close, and can be tapped there" (
  taps: List<(u8, u8)>,
) {
  var world = World(1, 1.4)
  for id in 0..world.places.size { world.remove_peer(id) }
  for (x, y) in taps {
    (at, places) = (vec2(F32(x), F32(y)) / 40, copy world.places)
    drag(edit world, :link, at, at)
    stand = world.places.get(places.size) else continue
    close = places.filter(place => (place - at).length() <= 0.85)
    expect if close.is_empty() { stand == at } else { close.has(stand) }
    expect close.all(place => (stand - at).length() <= (place - at).length())
  }

  for id in world.swarm.present_ids() {
    expect Hand {}.peer_under(world, world.places[id]) == some(id)
  }
}
