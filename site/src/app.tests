// The page as a whole: what it draws, how tiles die, its pace, and its GPU.
// viewer.tests has the helpers, and says why the time limits are so long.
import shading { vec2 }
import test_tabs { css, open_tab, wait }
import ./draw/mosaics { slot_of }
import ./draw/parcels { dock }
import ./rules/census { Census }
import ./session
import ./viewer { Viewer, is_blue, is_dark, is_red, open_first_sea }
import ./world { World }

with test_tabs

test "a browser without WebGPU is told so" {
  expect open_tab("/").is_visible("This page needs WebGPU.")
}

test "the source shows the whole picture, and a far peer's mosaic fills in later" {
  set_time_limit(1920s)
  viewer = Viewer()
  (source, far) = (viewer.twin.places[viewer.source()], viewer.twin.places[0])
  viewer.look()
  expect viewer.shows_picture_at(source)
  for tile in 0..36 { expect is_dark(viewer.color_at(far + slot_of(tile))) }

  wait(60s)
  viewer.look()
  expect viewer.shows_picture_at(far)
}

test "there's sea, land, a bridge, and tiles setting out from the source" {
  set_time_limit(1920s)
  viewer = Viewer()
  (places, source) = (viewer.twin.places, viewer.source())
  (water, land) = (viewer.color_at(vec2(-0.3, -0.3)), viewer.color_at(places[0] - vec2(0, 0.48)))
  expect is_dark(water) and water.b > water.g and Int(land.r) > Int(water.r) + 12
  expect viewer.color_at(viewer.bridge()).g > 95

  // Only a tile could be this red, so far from the source's frame.
  var sightings = 0
  for _ in 0..6 {
    viewer.look()
    sightings += viewer.twin.swarm.peers[source].lanes.count(
      lane => viewer.color_at(dock(places[source], places[lane.to])).r > 235
    )
  }

  expect sightings > 0
}

test "removing the source early makes just the endangered tiles extinct, in every mosaic" {
  set_time_limit(1920s)
  viewer = Viewer()
  tab = viewer.tab
  expect is_blue(tab.color_at(css("#portrait"), 20.0, 240.0))
  tab.click("Pause")
  viewer.look()
  copies = tab.texts(css(".portrait li"))
  doomed = copies.count(count => count == "1")
  expect 1 < doomed < 36
  expect tab.is_visible("{doomed} tiles would be lost if the source left now.")
  expect tab.is_visible("1 of {viewer.twin.places.size} peers complete")

  tab.click("Remove the source")
  expect tab.is_visible("{doomed} tiles are extinct. No peer or link has a copy.")
  expect tab.count(css("li[data-standing=extinct]")) == doomed
  viewer.look()
  for tile, count in copies {
    color = viewer.color_at(viewer.twin.places[0] + slot_of(tile))
    expect is_red(color) == (count == "1")
  }
}

test "tiles die when the Remove tool takes their last holders, and Drop brings them back" {
  set_time_limit(1920s)
  var viewer = Viewer()
  viewer.pause()
  (_, asker) = play_to_first_crossing(edit viewer)
  (places, peers) = (viewer.twin.places, viewer.twin.swarm.peers)
  viewer.tap("Remove", places[viewer.source()])
  viewer.twin.remove_sources()
  viewer.expect_extinct(Census.of(peers).endangered.map(tile => Int(tile)))

  // A sweep through the source's old neighbors takes the newest of the tiles that it passed on.
  (from, to) = (places[asker] - vec2(3, 0), places[asker] + vec2(3, 0))
  viewer.drag("Remove", from, to)
  for id in viewer.twin.peers_along(from, to, 0.55) { viewer.twin.remove_peer(id) }
  left = Census.of(viewer.twin.swarm.peers)
  expect Census.of(peers).endangered.size < left.extinct.size < 36
  viewer.expect_extinct(left.extinct.map(tile => Int(tile)))

  last = places[places.size - 1]
  viewer.tap("Drop", last)
  viewer.expect_extinct([])
  expect viewer.copies() == left.copies.map(count => "{count + 1}")
  expect viewer.shows_picture_at(last)
}

// Plays until a tile is crossing from the source for the first time. Returns that tile, and the
// peer that it's bound for.
fn play_to_first_crossing(edit viewer: Viewer) -> (Int, Size) {
  loop {
    copies = Census.of(viewer.twin.swarm.peers).copies
    for id, member in viewer.twin.swarm.peers {
      for parcel in member.arriving {
        if copies[parcel.tile] == 2 { return (parcel.tile, id) }
      }
    }

    viewer.play_for(300ms)
  }
}

test "a tile whose last copy is on a link lives, until the peer that it's bound for is removed" {
  set_time_limit(1920s)
  var viewer = Viewer()
  viewer.pause()
  (tile, asker) = play_to_first_crossing(edit viewer)
  (places, source) = (viewer.twin.places, viewer.source())
  doomed = Census.of(viewer.twin.swarm.peers).endangered.map(lost => Int(lost))

  viewer.tab.click("Remove the source")
  viewer.drag("Link", places[asker], places[source])
  viewer.expect_extinct(doomed)
  expect viewer.copies()[tile] == "1"
  viewer.tap("Cut", places[asker].mix(places[source], 0.5))
  expect viewer.copies()[tile] == "1"

  viewer.tap("Remove", places[asker])
  viewer.twin.remove_sources()
  viewer.twin.remove_peer(asker)
  lost = Census.of(viewer.twin.swarm.peers).extinct.map(gone => Int(gone))
  expect lost.has(tile)
  viewer.expect_extinct(lost)
}

test "one press removes all of the sources" {
  set_time_limit(1920s)
  var viewer = Viewer()
  viewer.pause()
  size = viewer.twin.places.size
  for id in [1, size - 1] { viewer.tap("Drop", viewer.twin.places[id]) }
  expect viewer.tab.is_visible("3 of {size} peers complete")
  viewer.tab.click("Remove the sources")
  expect viewer.tab.is_visible("0 of {size - 3} peers complete")
  expect viewer.tab.is_disabled("Remove the source")
}

test "the picture outlives a source that waits until every tile is passed on" {
  set_time_limit(1920s)
  tab = Viewer().tab
  tab.click("Hurry")
  wait(7s)
  expect tab.is_visible("Every tile has been passed on. The source is free to leave.")
  tab.click("Remove the source")
  expect tab.is_visible("The source has gone, and the picture lives on.")
  expect tab.is_disabled("Remove the source")
}

test "Pause stops trading, which otherwise runs 30 ticks a second, or 120 in a hurry" {
  set_time_limit(1920s)
  var viewer = Viewer()
  viewer.pause()
  (counts, paused_at) = (viewer.copies(), viewer.twin.age)
  wait(2s)
  expect viewer.copies() == counts

  // Two ticks in a row may have the same counts, so the twin can stop a little short.
  viewer.play_for(2s)
  expect (viewer.twin.age - paused_at - 60).abs() <= 3
  hurried_at = viewer.twin.age
  viewer.tab.click("Hurry")
  viewer.play_for(1s)
  expect (viewer.twin.age - hurried_at - 120).abs() <= 3
}

test "new islands start afresh, with nothing extinct and the whole sea in sight" {
  set_time_limit(1920s)
  var viewer = Viewer()
  viewer.pause()
  viewer.tab.click("Remove the source")
  viewer.tab.scroll_by(css("#stage"), 0.0, -300.0)
  old_size = viewer.twin.places.size
  viewer.tab.click("New islands")

  viewer.twin = World(session.first_seed + 1, viewer.camera.stage.x / viewer.camera.stage.y)
  expect viewer.twin.places.size != old_size
  expect viewer.tab.is_visible("1 of {viewer.twin.places.size} peers complete")
  expect viewer.copies() == List.filled(36, "1")
  viewer.expect_extinct([])
  expect viewer.shows_picture_at(viewer.twin.places[viewer.source()])
}

test "new islands keep the pause, the hurry and the tool" {
  set_time_limit(1920s)
  viewer = open_first_sea()
  tab = viewer.tab
  for control in ["Start over", "Hurry", "Cut", "New islands"] { tab.click(control) }
  wait(2s)
  expect viewer.figures()[0] == "0 s" and tab.is_visible("1 of 273 peers complete")
  for control in ["Pause", "Hurry", "Cut"] {
    expect tab.attribute(control, "aria-pressed") == "true"
  }
}

test "the swarm waits while the GPU is lost, and is drawn and goes on when it's back" {
  set_time_limit(1920s)
  var viewer = Viewer()
  viewer.pause()
  (tab, counts) = (viewer.tab, viewer.copies())

  // The picture is painted again as soon as the GPU returns.
  tab.set_gpu_drawing(true)
  tab.lose_gpu(missing_for: 3s)
  tab.click("Pause")
  wait(2500ms)
  expect tab.is_visible("This page needs WebGPU.")
  tab.click("Pause")
  wait(2s)
  expect not tab.is_visible("This page needs WebGPU.")
  expect viewer.copies() == counts

  far = viewer.twin.places[0]
  viewer.tap("Drop", far)
  viewer.look()
  expect viewer.shows_picture_at(far)
  expect is_blue(tab.color_at(css("#portrait"), 20.0, 240.0))
  dropped = viewer.copies()
  tab.click("Pause")
  wait(1s)
  expect viewer.copies() != dropped
}
