import shading { Vec2, vec2 }
import test_tabs { css, open_tab, wait }
import ./draw/mosaics { slot_of }
import ./draw/parcels { dock }
import ./hand { Tool }
import ./rules/census { Census }
import ./session
import ./viewer { Viewer, WindowPixel, is_blue, is_dark, is_red, pixel }
import ./world { World }

with test_tabs

test "a browser without WebGPU is told so" {
  expect open_tab("/").is_visible("This page needs WebGPU.")
}

test "the source shows the whole picture, and a far peer's mosaic fills in later" {
  set_time_limit(1920s)
  viewer = Viewer()
  (source, far) = (viewer.twin.places[viewer.source()], viewer.twin.places[0])
  viewer.look()
  expect viewer.shows_picture_at(source)
  for tile in 0..36 { expect is_dark(viewer.color_at(far + slot_of(tile))) }

  wait(60s)
  viewer.look()
  expect viewer.shows_picture_at(far)
}

test "there's sea, land, a bridge, and tiles setting out from the source" {
  set_time_limit(1920s)
  viewer = Viewer()
  (places, source) = (viewer.twin.places, viewer.source())
  (water, land) = (viewer.color_at(vec2(-0.3, -0.3)), viewer.color_at(places[0] - vec2(0, 0.48)))
  expect is_dark(water) and water.b > water.g and Int(land.r) > Int(water.r) + 12
  expect viewer.color_at(viewer.bridge()).g > 95

  // Only a tile could be this red, so far from the source's frame.
  var sightings = 0
  for _ in 0..6 {
    viewer.look()
    sightings += viewer.twin.swarm.peers[source].lanes.count(
      lane => viewer.color_at(dock(places[source], places[lane.to])).r > 235
    )
  }

  expect sightings > 0
}

test "removing the source early makes just the endangered tiles extinct, in every mosaic" {
  set_time_limit(1920s)
  viewer = Viewer()
  tab = viewer.tab
  expect is_blue(tab.color_at(css("#portrait"), 20.0, 240.0))
  tab.click("Pause")
  viewer.look()
  copies = tab.texts(css(".portrait li"))
  doomed = copies.count(count => count == "1")
  expect 1 < doomed < 36
  expect tab.is_visible("{doomed} tiles would be lost if the source left now.")
  expect tab.is_visible("1 of {viewer.twin.places.size} peers complete")

  tab.click("Remove the source")
  expect tab.is_visible("{doomed} tiles are extinct. No peer or link has a copy.")
  expect tab.count(css("li[data-standing=extinct]")) == doomed
  viewer.look()
  for tile, count in copies {
    color = viewer.color_at(viewer.twin.places[0] + slot_of(tile))
    expect is_red(color) == (count == "1")
  }
}

test "tiles die when the Remove tool takes their last holders, and Drop brings them back" {
  set_time_limit(1920s)
  var viewer = Viewer()
  viewer.pause()
  (_, asker) = play_to_first_crossing(edit viewer)
  (places, peers) = (viewer.twin.places, viewer.twin.swarm.peers)
  viewer.tap("Remove", places[viewer.source()])
  viewer.twin.remove_sources()
  viewer.expect_extinct(Census.of(peers).endangered.map(tile => Int(tile)))

  // A sweep through the source's old neighbors takes the newest of the tiles that it passed on.
  (from, to) = (places[asker] - vec2(3, 0), places[asker] + vec2(3, 0))
  viewer.drag("Remove", from, to)
  for id in viewer.twin.peers_along(from, to, 0.55) { viewer.twin.remove_peer(id) }
  left = Census.of(viewer.twin.swarm.peers)
  expect Census.of(peers).endangered.size < left.extinct.size < 36
  viewer.expect_extinct(left.extinct.map(tile => Int(tile)))

  last = places[places.size - 1]
  viewer.tap("Drop", last)
  viewer.expect_extinct([])
  expect viewer.copies() == left.copies.map(count => "{count + 1}")
  expect viewer.shows_picture_at(last)
}

// Plays until a tile is crossing from the source for the first time. Returns that tile, and the
// peer that it's bound for.
fn play_to_first_crossing(edit viewer: Viewer) -> (Int, Size) {
  loop {
    copies = Census.of(viewer.twin.swarm.peers).copies
    for id, member in viewer.twin.swarm.peers {
      for parcel in member.arriving {
        if copies[parcel.tile] == 2 { return (parcel.tile, id) }
      }
    }

    viewer.play_for(300ms)
  }
}

test "a tile whose last copy is on a link lives, until the peer that it's bound for is removed" {
  set_time_limit(1920s)
  var viewer = Viewer()
  viewer.pause()
  (tile, asker) = play_to_first_crossing(edit viewer)
  (places, source) = (viewer.twin.places, viewer.source())
  doomed = Census.of(viewer.twin.swarm.peers).endangered.map(lost => Int(lost))

  viewer.tab.click("Remove the source")
  viewer.drag("Link", places[asker], places[source])
  viewer.expect_extinct(doomed)
  expect viewer.copies()[tile] == "1"
  viewer.tap("Cut", places[asker].mix(places[source], 0.5))
  expect viewer.copies()[tile] == "1"

  viewer.tap("Remove", places[asker])
  viewer.twin.remove_sources()
  viewer.twin.remove_peer(asker)
  lost = Census.of(viewer.twin.swarm.peers).extinct.map(gone => Int(gone))
  expect lost.has(tile)
  viewer.expect_extinct(lost)
}

test "one press removes all of the sources" {
  set_time_limit(1920s)
  var viewer = Viewer()
  viewer.pause()
  size = viewer.twin.places.size
  for id in [1, size - 1] { viewer.tap("Drop", viewer.twin.places[id]) }
  expect viewer.tab.is_visible("3 of {size} peers complete")
  viewer.tab.click("Remove the sources")
  expect viewer.tab.is_visible("0 of {size - 3} peers complete")
  expect viewer.tab.is_disabled("Remove the source")
}

test "the picture outlives a source that waits until every tile is passed on" {
  set_time_limit(1920s)
  tab = Viewer().tab
  tab.click("Hurry")
  wait(7s)
  expect tab.is_visible("Every tile has been passed on. The source is free to leave.")
  tab.click("Remove the source")
  expect tab.is_visible("The source has gone, and the picture lives on.")
  expect tab.is_disabled("Remove the source")
}

test "a bridge turns amber when it's throttled, and goes when it's cut" {
  set_time_limit(1920s)
  viewer = Viewer()
  viewer.tab.click("Pause")
  viewer.tap("Throttle", viewer.bridge())
  expect viewer.tab.is_visible("Swipe across links to slow them. Tap one to slow or free it.")
  viewer.look()
  throttled = viewer.color_at(viewer.bridge())
  expect throttled.r > 200 and throttled.b < 100
  viewer.tap("Cut", viewer.bridge())
  viewer.look()
  expect is_dark(viewer.color_at(viewer.bridge()))
}

test "a far peer that's linked to the source gets tiles at once, and one that's removed vanishes" {
  set_time_limit(1920s)
  viewer = Viewer()
  (source, far) = (viewer.twin.places[viewer.source()], viewer.twin.places[0])
  viewer.drag("Link", source, far)
  wait(2s)
  viewer.tap("Remove", source)
  wait(2s)
  viewer.look()
  expect List
    .filled_by(36, tile => viewer.color_at(far + slot_of(tile)))
    .any(color => color.g > 90 or color.b > 110)
  expect viewer.is_sunless_at(source)
}

test "the wheel zooms in" {
  set_time_limit(1920s)
  var viewer = Viewer()
  viewer.zoom_in()
  expect viewer.camera.placement.scale > 1.1
  viewer.look()
  source = viewer.twin.places[viewer.source()]
  expect viewer.shows_picture_at(source)
}

test "what's in the middle of a zoomed stage stays there when the window shrinks" {
  set_time_limit(1920s)
  var viewer = Viewer()
  (tab, stage) = (viewer.tab, css("#stage"))
  for _ in 0..3 { viewer.zoom_in() }
  viewer.drag("Look", viewer.twin.places[viewer.source()], viewer.twin.size / 2)

  tab.resize(900, 700)
  wait(200ms)
  tab.click("Remove")
  expect tab.is_enabled("Remove the source")
  tab.click(stage)
  expect tab.is_disabled("Remove the source")
}

test "a drag of Look pans, and the tools then act where the peers are drawn" {
  set_time_limit(1920s)
  var viewer = Viewer()
  viewer.pause()
  source = viewer.twin.places[viewer.source()]
  viewer.zoom_in()

  viewer.pan(pixel(696, 400), pixel(786, 330))
  viewer.look()
  expect viewer.shows_picture_at(source)
  viewer.tap("Remove", source)
  expect viewer.tab.is_disabled("Remove the source")
}

test "a drag past the stage's edge adds no peer out of sight, and removes none there" {
  set_time_limit(1920s)
  var viewer = Viewer()
  viewer.pause()
  (tab, stage) = (viewer.tab, css("#stage"))
  before = tab.texts(css("#complete"))
  viewer.drag("Link", viewer.twin.places[0], vec2(-6, 5))
  expect tab.texts(css("#complete")) == before

  // Once it's zoomed in, there are peers behind the panel.
  tab.click("Remove")
  for _ in 0..12 { tab.scroll_by(stage, 0.0, -300.0) }
  viewer.point_at(pixel(297, 400))
  tab.pointer_down()
  viewer.point_at(pixel(297, 420))
  swept = tab.texts(css("#complete"))
  for y in [420.0, 100.0, 700.0] { viewer.point_at(pixel(16, y)) }
  tab.pointer_up()
  expect tab.texts(css("#complete")) == swept
}

test "a tap of Look marks a peer, until another is tapped" {
  set_time_limit(1920s)
  viewer = Viewer()
  (one, other) = (viewer.twin.places[0], viewer.twin.places[5])
  expect not viewer.is_marked(one)
  viewer.tap("Look", one)
  expect viewer.is_marked(one)
  viewer.click_at(viewer.pixel_of(other))
  viewer.tab.hover(css("h1"))
  expect viewer.is_marked(other) and not viewer.is_marked(one)
}

test "Pause stops trading, which otherwise runs 30 ticks a second, or 120 in a hurry" {
  set_time_limit(1920s)
  var viewer = Viewer()
  viewer.pause()
  (counts, paused_at) = (viewer.copies(), viewer.twin.age)
  wait(2s)
  expect viewer.copies() == counts

  // Two ticks in a row may have the same counts, so the twin can stop a little short.
  viewer.play_for(2s)
  expect (viewer.twin.age - paused_at - 60).abs() <= 3
  hurried_at = viewer.twin.age
  viewer.tab.click("Hurry")
  viewer.play_for(1s)
  expect (viewer.twin.age - hurried_at - 120).abs() <= 3
}

test "new islands start afresh, with nothing extinct and the whole sea in sight" {
  set_time_limit(1920s)
  var viewer = Viewer()
  viewer.pause()
  viewer.tab.click("Remove the source")
  viewer.tab.scroll_by(css("#stage"), 0.0, -300.0)
  old_size = viewer.twin.places.size
  viewer.tab.click("New islands")

  viewer.twin = World(session.first_seed + 1, viewer.camera.stage.x / viewer.camera.stage.y)
  expect viewer.twin.places.size != old_size
  expect viewer.tab.is_visible("1 of {viewer.twin.places.size} peers complete")
  expect viewer.copies() == List.filled(36, "1")
  viewer.expect_extinct([])
  expect viewer.shows_picture_at(viewer.twin.places[viewer.source()])
}

test "the swarm waits while the GPU is lost, and is drawn and goes on when it's back" {
  set_time_limit(1920s)
  var viewer = Viewer()
  viewer.pause()
  (tab, counts) = (viewer.tab, viewer.copies())

  // The picture is painted again as soon as the GPU returns.
  tab.set_gpu_drawing(true)
  tab.lose_gpu(missing_for: 3s)
  tab.click("Pause")
  wait(2500ms)
  expect tab.is_visible("This page needs WebGPU.")
  tab.click("Pause")
  wait(2s)
  expect not tab.is_visible("This page needs WebGPU.")
  expect viewer.copies() == counts

  far = viewer.twin.places[0]
  viewer.tap("Drop", far)
  viewer.look()
  expect viewer.shows_picture_at(far)
  expect is_blue(tab.color_at(css("#portrait"), 20.0, 240.0))
  dropped = viewer.copies()
  tab.click("Pause")
  wait(1s)
  expect viewer.copies() != dropped
}

test "two fingers only move the camera, and one uses the tool" {
  set_time_limit(1920s)
  var viewer = Viewer()
  (tab, size) = (viewer.tab, viewer.twin.places.size)
  WindowPixel { x, y } = viewer.pixel_of(viewer.twin.places[viewer.source()])
  tab.click("Remove")

  // The pinch leaves the source under the first finger, which ends 100 pixels to the left.
  viewer.finger_down(pixel(x, y))
  viewer.finger_down(pixel(x + 100, y), finger: 2)
  viewer.finger_move(pixel(x - 100, y))
  viewer.finger_move(pixel(x + 200, y), finger: 2)
  tab.finger_up(finger: 2)
  tab.finger_up()
  expect tab.is_visible("1 of {size} peers complete")

  viewer.finger_down(pixel(x - 100, y))
  tab.finger_up()
  expect tab.is_visible("0 of {size - 1} peers complete")
}

test "a sea that has lost all of its peers is still drawn, and can be settled again" {
  set_time_limit(1920s)
  viewer = Viewer()
  viewer.remove_all_in_sight()
  expect viewer.tab.is_visible("0 of 0 peers complete")
  viewer.look()
  place = viewer.twin.places[viewer.source()]
  expect viewer.is_sunless_at(place)
  for tool in ["Link", "Drop"] { viewer.tap(tool, place) }
  expect viewer.tab.is_visible("1 of 1 peers complete")
}

test "the keyboard alone can drop the picture on a peer" {
  set_time_limit(1920s)
  var viewer = Viewer()
  viewer.tab.press_in("Drop", "enter")
  for _ in 0..5 { viewer.tab.press("shift+tab") }
  expect viewer.tab.is_focused(css("#stage"))
  viewer.enter_at(viewer.twin.places[0])
  expect viewer.tab.is_visible("2 of {viewer.twin.places.size} peers complete")
}

test "every tool works by the keyboard" {
  set_time_limit(1920s)
  var viewer = Viewer()
  (tab, places, size) = (viewer.tab, viewer.twin.places, viewer.twin.places.size)
  tab.press_in("Pause", "enter")
  for tool in Tool.all {
    tab.press_in(tool.label, "enter")
    tab.focus(css("#stage"))
    match tool {
      :look => {
        viewer.enter_at(places[0])
        viewer.move_cursor_to(places[1])
        expect viewer.is_marked(places[0])
      }
      :link => {
        viewer.enter_at(places[0])
        tab.press("escape")
        viewer.enter_at(places[1])
        viewer.enter_at(vec2(0, 0))
        expect tab.is_visible("1 of {size + 1} peers complete")
        viewer.look()
        expect viewer.color_at(places[1].mix(viewer.place_of_cursor(), 0.6)).g > 95
      }
      :throttle => {
        viewer.enter_at(viewer.bridge())
        viewer.move_cursor_to(places[0])
        viewer.look()
        expect viewer.color_at(viewer.bridge()).r > 200
      }
      :cut => {
        viewer.enter_at(viewer.bridge())
        viewer.look()
        expect is_dark(viewer.color_at(viewer.bridge()))
      }
      :drop => {
        viewer.enter_at(places[0])
        expect tab.is_visible("2 of {size + 1} peers complete")
      }
      :remove => {
        viewer.enter_at(places[0])
        expect tab.is_visible("1 of {size} peers complete")
      }
    }
  }
}

test "the keyboard zooms about its cursor, and pans when that's pushed past the stage's edge" {
  set_time_limit(1920s)
  var viewer = Viewer()
  (tab, source) = (viewer.tab, viewer.twin.places[viewer.source()])
  tab.press_in("Remove", "enter")
  tab.focus(css("#stage"))
  viewer.move_cursor_to(source)
  for _ in 0..6 { tab.press("+") }

  // A thousand pixels each way only leads back to the source if the view has followed the cursor.
  for _ in 0..25 { tab.press("shift+right") }
  for _ in 0..25 { tab.press("shift+left") }
  tab.press("enter")
  expect tab.is_disabled("Remove the source")
}
