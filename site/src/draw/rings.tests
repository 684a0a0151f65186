// The rings round the peers that hold the starred tile.
// viewer.tests has the helpers, and says why the time limits are so long.
import shading { direction }
import test_tabs { TestColor, css }
import ../session
import ../viewer { Viewer, cell_at, open_pair }
import ./mosaics { slot_of }

with test_tabs

fn is_lime(color: TestColor) -> Bool { color.g > 200 and color.r < 160 and color.b < 130 }

// A link or a parcel may cross a ring, and a neighbor's may touch it, so this looks all round.
fn Viewer.has_ring(self, place: Vec2) -> Bool {
  spots = List.filled_by(12, k => place + direction(F32(k) * 0.5236 + 0.26) * radius)
  spots.count(spot => is_lime(@color_at(spot))) >= 7
}

fn Viewer.rings_at(self, places: [Vec2]) -> List<Bool> {
  @tab.set_frame_rate(10)
  @look()
  places.map(place => @has_ring(place))
}

fn Viewer.pair_rings(self) -> List<Bool> { @rings_at([@source_place(), @other_place()]) }

test "a ring comes when the starred tile lands, and each moment has the rings that it had" {
  set_time_limit(1920s)
  viewer = open_pair()
  tab = viewer.tab
  tab.click(cell_at(8))
  viewer.play(20s)
  expect viewer.results() == ["Source free at 19 s", "All complete at 19 s"]
  viewer.go_to(0)
  expect viewer.star() is none and viewer.pair_rings() == [false, false]
  viewer.go_to(2)
  expect viewer.star() == some(8) and viewer.pair_rings() == [true, true]
  viewer.go_to(1)
  expect viewer.figures()[1] == "37 copies" and viewer.copies()[8] == "2"
  expect viewer.pair_rings() == [true, false]

  tab.click("Remove the source")
  expect tab.is_visible("35 tiles are extinct. No peer or link has a copy.")
  expect viewer.copies()[8] == "1" and viewer.pair_rings() == [false, false]
  viewer.play(3s)
  expect viewer.figures()[0] == "2 s" and viewer.pair_rings() == [false, true]
}

test "starring in the past marks the chart, and begins a new try" {
  set_time_limit(1920s)
  viewer = open_pair()
  tab = viewer.tab
  viewer.play(20s)
  viewer.go_to(10)
  tile = viewer.copies().find("1") else panic("17 tiles have a single copy")
  tab.tap(cell_at(tile))
  expect viewer.figures()[1] == "55 copies" and not tab.is_visible("Looking back at 10 s.")
  expect tab.attribute(css(".change"), "style") == "left: 50%;"
  expect viewer.results() == ["Source free: not yet", "All complete: not yet"]
  expect viewer.last_results() == ["last try: 19 s", "last try: 19 s"]

  viewer.play(10s)
  viewer.go_to(9)
  expect viewer.star() is none and viewer.pair_rings() == [false, false]
  viewer.go_to(11)
  expect viewer.star() == some(tile) and viewer.pair_rings() == [true, false]
  expect viewer.figures()[1] == "57 copies" and viewer.copies()[tile] == "2"
}

test "a starred tile that's extinct earns no ring until a Drop, and the ring goes with the star" {
  set_time_limit(1920s)
  viewer = open_pair()
  tab = viewer.tab
  tab.click("Remove the source")
  tab.click(cell_at(35))
  viewer.play(2s)
  expect viewer.star() == some(35) and viewer.copies()[35] == "0"
  expect tab.attribute(cell_at(35), "data-standing") == "extinct"
  expect viewer.figures()[0] == "0 s" and viewer.pair_rings() == [false, false]
  viewer.tap("Drop", viewer.other_place())
  expect viewer.pair_rings() == [false, true]
  tab.click(cell_at(35))
  expect viewer.star() is none and viewer.pair_rings() == [false, false]
}

// The source, and then the peers that stand near it.
fn Viewer.neighborhood(self) -> List<Vec2> {
  source = @twin.places[@source()]
  [source] + @twin.places.filter(place => 0 < (place - source).length() < 1.3)
}

test "Start over keeps the star and rings just the source, and New islands takes it off" {
  set_time_limit(1920s)
  var viewer = Viewer()
  tab = viewer.tab
  for key in ["tab", "down", "right", "right", "enter"] { tab.press(key) }
  tab.click("Start over")
  rings = viewer.rings_at(viewer.neighborhood())
  expect viewer.star() == some(8) and rings[0] and rings.size > 2 and not rings[1..].has(true)
  viewer.play(2s)
  viewer.go_to(1)
  expect viewer.copies() == List<Text>.filled_by(36, tile => if tile == 8 { "2" } else { "1" })

  tab.click("New islands")
  viewer.twin = World(session.first_seed + 1, viewer.camera.stage.x / viewer.camera.stage.y)
  expect viewer.star() is none and not viewer.rings_at(viewer.neighborhood()).has(true)
}

test "on a phone, the rings are round just the holders, marked or not, and hide no tile" {
  set_time_limit(1920s)
  var viewer = Viewer(width: 360, height: 640, pixel_ratio: 2.0)
  viewer.pause()
  (places, peers) = (viewer.twin.places, viewer.twin.swarm.peers)
  (source, copies) = (places[viewer.source()], viewer.copies())
  tile = List.filled_by(36, k => k).max_by(k => peers.count(member => member.holds[k]))
    else panic("36 tiles")
  viewer.tap("Look", source)
  viewer.look()
  mosaic = List.filled_by(36, k => viewer.color_at(source + slot_of(k)))

  viewer.tab.tap(cell_at(tile))
  near = viewer.twin.swarm.present_ids().filter(id => (places[id] - source).length() < 3.5)
  expected = near.map(id => peers[id].holds[tile])
  expect expected.count(is_held => is_held) > 5 and expected.has(false)
  expect viewer.rings_at(near.map(id => places[id])) == expected
  expect List.filled_by(36, k => viewer.color_at(source + slot_of(k))) == mosaic
  expect viewer.copies() == copies
}
