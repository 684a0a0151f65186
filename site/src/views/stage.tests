// The stage, under a mouse, fingers and the keyboard.
// viewer.tests has the helpers, and says why the time limits are so long.
import random
import shading { Vec2, vec2 }
import test_tabs { css, wait }
import extra/gestures
import ../draw/mosaics { slot_of }
import ../hand { Tool }
import ../viewer { Viewer, WindowPixel, cell_at, is_dark, open_at_start, open_first_sea, pixel }

with test_tabs

// ## The tools

test "a tap of Look marks a peer, until another is tapped" {
  set_time_limit(1920s)
  viewer = Viewer()
  (one, other) = (viewer.twin.places[0], viewer.twin.places[5])
  expect not viewer.is_marked(one)
  viewer.tap("Look", one)
  expect viewer.is_marked(one)
  viewer.click_at(viewer.pixel_of(other))
  viewer.tab.hover(css("h1"))
  expect viewer.is_marked(other) and not viewer.is_marked(one)
}

test "a bridge turns amber when it's throttled, and goes when it's cut" {
  set_time_limit(1920s)
  viewer = Viewer()
  viewer.tab.click("Pause")
  viewer.tap("Throttle", viewer.bridge())
  expect viewer.tab.is_visible("Swipe across links to slow them. Tap one to slow or free it.")
  viewer.look()
  throttled = viewer.color_at(viewer.bridge())
  expect throttled.r > 200 and throttled.b < 100
  viewer.tap("Cut", viewer.bridge())
  viewer.look()
  expect is_dark(viewer.color_at(viewer.bridge()))
}

test "a far peer that's linked to the source gets tiles at once, and one that's removed vanishes" {
  set_time_limit(1920s)
  viewer = Viewer()
  (source, far) = (viewer.twin.places[viewer.source()], viewer.twin.places[0])
  viewer.drag("Link", source, far)
  wait(2s)
  viewer.tap("Remove", source)
  wait(2s)
  viewer.look()
  expect List
    .filled_by(36, tile => viewer.color_at(far + slot_of(tile)))
    .any(color => color.g > 90 or color.b > 110)
  expect viewer.is_sunless_at(source)
}

test "a sea that has lost all of its peers is still drawn, and can be settled again" {
  set_time_limit(1920s)
  viewer = Viewer()
  viewer.remove_all_in_sight()
  expect viewer.tab.is_visible("0 of 0 peers complete")
  viewer.look()
  place = viewer.twin.places[viewer.source()]
  expect viewer.is_sunless_at(place)
  for tool in ["Link", "Drop"] { viewer.tap(tool, place) }
  expect viewer.tab.is_visible("1 of 1 peers complete")
}

// ## Zooming and panning

test "the wheel zooms in" {
  set_time_limit(1920s)
  var viewer = Viewer()
  viewer.zoom_in()
  expect viewer.camera.placement.scale > 1.1
  viewer.look()
  source = viewer.twin.places[viewer.source()]
  expect viewer.shows_picture_at(source)
}

test "what's in the middle of a zoomed stage stays there when the window shrinks" {
  set_time_limit(1920s)
  var viewer = Viewer()
  (tab, stage) = (viewer.tab, css("#stage"))
  for _ in 0..3 { viewer.zoom_in() }
  viewer.drag("Look", viewer.twin.places[viewer.source()], viewer.twin.size / 2)

  tab.resize(900, 700)
  wait(200ms)
  tab.click("Remove")
  expect tab.is_enabled("Remove the source")
  tab.click(stage)
  expect tab.is_disabled("Remove the source")
}

test "a drag of Look pans, and the tools then act where the peers are drawn" {
  set_time_limit(1920s)
  var viewer = Viewer()
  viewer.pause()
  source = viewer.twin.places[viewer.source()]
  viewer.zoom_in()

  viewer.pan(pixel(696, 400), pixel(786, 330))
  viewer.look()
  expect viewer.shows_picture_at(source)
  viewer.tap("Remove", source)
  expect viewer.tab.is_disabled("Remove the source")
}

test "a drag of Drop gives nobody the picture, and pans a view that's zoomed in" {
  set_time_limit(1920s)
  var viewer = open_at_start("Drop")
  tab = viewer.tab
  viewer.swipe([pixel(383, 41), pixel(631, 253)])
  expect tab.is_visible("1 of 267 peers complete") and tab.count(css(".change")) == 0

  viewer.zoom_in()
  viewer.pan(pixel(788, 275), pixel(888, 275))
  tab.click("Remove")
  viewer.click_at(pixel(888, 275))
  expect tab.is_visible("36 tiles are extinct. No peer or link has a copy.")
}

test "two fingers only move the camera, and one uses the tool" {
  set_time_limit(1920s)
  var viewer = Viewer()
  (tab, size) = (viewer.tab, viewer.twin.places.size)
  WindowPixel { x, y } = viewer.pixel_of(viewer.twin.places[viewer.source()])
  tab.click("Remove")

  // The pinch leaves the source under the first finger, which ends 100 pixels to the left.
  viewer.finger_down(pixel(x, y))
  viewer.finger_down(pixel(x + 100, y), finger: 2)
  viewer.finger_move(pixel(x - 100, y))
  viewer.finger_move(pixel(x + 200, y), finger: 2)
  tab.finger_up(finger: 2)
  tab.finger_up()
  expect tab.is_visible("1 of {size} peers complete")

  viewer.finger_down(pixel(x - 100, y))
  tab.finger_up()
  expect tab.is_visible("0 of {size - 1} peers complete")
}

// ## The keyboard's cursor

test "the keyboard alone can drop the picture on a peer" {
  set_time_limit(1920s)
  var viewer = Viewer()
  viewer.tab.press_in("Drop", "enter")
  for _ in 0..5 { viewer.tab.press("shift+tab") }
  expect viewer.tab.is_focused(css("#stage"))
  viewer.enter_at(viewer.twin.places[0])
  expect viewer.tab.is_visible("2 of {viewer.twin.places.size} peers complete")
}

test "every tool works by the keyboard" {
  set_time_limit(1920s)
  var viewer = Viewer()
  (tab, places, size) = (viewer.tab, viewer.twin.places, viewer.twin.places.size)
  tab.press_in("Pause", "enter")
  for tool in Tool.all {
    tab.press_in(tool.label, "enter")
    tab.focus(css("#stage"))
    match tool {
      :look => {
        viewer.enter_at(places[0])
        viewer.move_cursor_to(places[1])
        expect viewer.is_marked(places[0])
      }
      :link => {
        viewer.enter_at(places[0])
        tab.press("escape")
        viewer.enter_at(places[1])
        viewer.enter_at(vec2(0, 0))
        expect tab.is_visible("1 of {size + 1} peers complete")
        viewer.look()
        expect viewer.color_at(places[1].mix(viewer.place_of_cursor(), 0.6)).g > 95
      }
      :throttle => {
        viewer.enter_at(viewer.bridge())
        viewer.move_cursor_to(places[0])
        viewer.look()
        expect viewer.color_at(viewer.bridge()).r > 200
      }
      :cut => {
        viewer.enter_at(viewer.bridge())
        viewer.look()
        expect is_dark(viewer.color_at(viewer.bridge()))
      }
      :drop => {
        viewer.enter_at(places[0])
        expect tab.is_visible("2 of {size + 1} peers complete")
      }
      :remove => {
        viewer.enter_at(places[0])
        expect tab.is_visible("1 of {size} peers complete")
      }
    }
  }
}

test "the keyboard zooms about its cursor, and pans when that's pushed past the stage's edge" {
  set_time_limit(1920s)
  var viewer = Viewer()
  (tab, source) = (viewer.tab, viewer.twin.places[viewer.source()])
  tab.press_in("Remove", "enter")
  tab.focus(css("#stage"))
  viewer.move_cursor_to(source)
  for _ in 0..6 { tab.press("+") }

  // A thousand pixels each way only leads back to the source if the view has followed the cursor.
  for _ in 0..25 { tab.press("shift+right") }
  for _ in 0..25 { tab.press("shift+left") }
  tab.press("enter")
  expect tab.is_disabled("Remove the source")
}

fn Viewer.sees_cursor(self) -> Bool {
  @tab.is_visible(css(".cursor")) and @tab.is_visible(css("#keys"))
}

test "after a click or a finger's tap, Enter or Space first brings up the cursor, and then taps" {
  set_time_limit(1920s)
  (key, is_finger) = each(("space", false), ("enter", false), ("space", true))
  viewer = open_at_start("Remove")
  tab = viewer.tab
  if is_finger {
    viewer.finger_down(pixel(383, 41))
    tab.finger_up()
  } else {
    viewer.click_at(pixel(383, 41))
  }

  expect tab.is_visible("1 of 266 peers complete") and not viewer.sees_cursor()
  tab.press(key)
  expect tab.is_visible("1 of 266 peers complete") and viewer.sees_cursor()
  expect tab.count(css("[data-standing=extinct]")) == 0
  tab.press(key)
  expect tab.is_visible("0 of 265 peers complete")
  expect tab.is_visible("36 tiles are extinct. No peer or link has a copy.")
}

test "a key that's held down brings up the cursor, and doesn't go on to tap" {
  set_time_limit(1920s)
  viewer = open_at_start("Remove")
  tab = viewer.tab
  viewer.click_at(pixel(383, 41))
  tab.key_down("space")
  for _ in 0..5 { tab.key_repeat("space") }
  expect tab.is_visible("1 of 266 peers complete") and viewer.sees_cursor()
  expect tab.count(css("[data-standing=extinct]")) == 0

  tab.key_up("space")
  tab.press("space")
  expect tab.is_visible("0 of 265 peers complete")
  expect tab.is_visible("36 tiles are extinct. No peer or link has a copy.")
}

test "Enter does nothing while the mouse's button is down, and the click still acts" {
  set_time_limit(1920s)
  viewer = open_at_start("Remove")
  tab = viewer.tab
  tab.press_in("Look", "shift+tab")
  viewer.point_at(pixel(383, 41))
  tab.pointer_down()
  expect viewer.sees_cursor()
  tab.press("enter")
  expect tab.is_visible("1 of 267 peers complete")
  tab.pointer_up()
  expect tab.is_visible("1 of 266 peers complete")
}

test "tabbing to the stage shows the cursor in the past too" {
  set_time_limit(1920s)
  viewer = open_first_sea()
  tab = viewer.tab
  tab.click("Remove")
  viewer.go_to(3)
  expect viewer.figures()[1] == "47 copies"
  for _ in 0..11 { tab.press("shift+tab") }
  expect tab.is_focused(css("#stage"))
  expect viewer.sees_cursor() and tab.is_visible("Looking back at 3 s.")

  tab.press("enter")
  expect tab.is_visible("31 tiles are extinct. No peer or link has a copy.")
  expect not tab.is_visible("Looking back at 3 s.") and tab.count(css(".last-try")) == 1
}

type Prelude = click | touch | tab_in | tab_out | go_back | arrows | escape

// The tool is Remove. None of these removes anyone, or moves the cursor for good.
fn Viewer.go_through(self, prelude: Prelude) {
  (stage, open_water) = (css("#stage"), pixel(@corner.x + 2, @corner.y + 2))
  match prelude {
    :click => @click_at(open_water)
    :touch => {
      @finger_down(open_water)
      @tab.finger_up()
    }
    :tab_in => {
      @tab.press_in("Look", "shift+tab")
      expect @sees_cursor()
    }
    :tab_out => @tab.press_in(stage, "tab")
    :go_back => @go_to(0)
    :arrows => for key in ["left", "right"] { @tab.press_in(stage, key) }
    :escape => @tab.press_in(stage, "escape")
  }
}

test "whatever came before, a key uses the tool exactly when the cursor was on show" {
  set_time_limit(1920s)
  var viewer = Viewer(width: 640, height: 480)
  tab = viewer.tab
  for control in ["Start over", "Remove"] { tab.click(control) }
  tab.focus(css("#stage"))
  viewer.move_cursor_to(viewer.twin.places[viewer.source()])
  for first in Prelude.all {
    for second in Prelude.all {
      // Moment 0 still has the source, and the star gives the try a past.
      viewer.go_to(0)
      for control in ["Start over", cell_at(0)] { tab.click(control) }
      for prelude in [first, second] { viewer.go_through(prelude) }
      if not tab.is_focused(css("#stage")) { continue }

      was_seen = viewer.sees_cursor()
      tab.press(if Int(first) % 2 == 0 { "enter" } else { "space" })
      expect tab.is_disabled("Remove the source") == was_seen
      expect viewer.sees_cursor()
    }
  }
}

test "a cursor that's scrolled out of sight is brought back by Tab or Enter, before it taps" {
  set_time_limit(1920s)
  var viewer = Viewer(width: 360, height: 320)
  tab = viewer.tab
  for control in ["Start over", "Remove"] { tab.click(control) }
  tab.focus(css("#stage"))
  viewer.move_cursor_to(viewer.twin.places[viewer.source()])
  for _ in 0..3 { tab.press("shift+up") }
  for is_by_tab in [true, false] {
    tab.scroll_by(css("footer"), 0.0, 500.0)
    expect tab.bounding_box(css(".cursor")).y + 14 < 0
    if is_by_tab { tab.press_in("Look", "shift+tab") } else { tab.press("enter") }
    expect viewer.sees_cursor() and tab.bounding_box(css("#stage")).y >= 0
    expect tab.count(css(".change")) == 0
  }

  for _ in 0..3 { tab.press("shift+down") }
  tab.press("enter")
  expect tab.count(css(".change")) == 1
}

// ## Keeping newcomers in sight

test "a newcomer from a wide window is in sight in a narrow one, and in the past too" {
  set_time_limit(1920s)
  var viewer = Viewer(width: 960, height: 1000)
  tab = viewer.tab
  viewer.resize(1920, 1000)
  for tool in ["Link", "Drop"] {
    tab.click(tool)
    viewer.click_at(pixel(1850, 370))
  }

  wait(4s)
  tab.click("Pause")
  expect viewer.figures()[0] == "10 s"
  viewer.resize(960, 1000)
  viewer.remove_all_in_sight(gap: 16)
  expect tab.is_visible("0 of 0 peers complete")
  expect tab.is_visible("36 tiles are extinct. No peer or link has a copy.")

  viewer.go_to(10)
  expect tab.is_visible("2 of {viewer.twin.places.size + 1} peers complete")
  viewer.remove_all_in_sight(gap: 16)
  expect tab.is_visible("0 of 0 peers complete")
}

test "a newcomer that's placed while zoomed in moves nothing, and is in sight on zooming out" {
  set_time_limit(1920s)
  var viewer = open_first_sea()
  tab = viewer.tab
  viewer.zoom_in()
  for _ in 0..2 { viewer.pan(pixel(1250, 275), pixel(350, 275)) }
  for tool in ["Link", "Drop"] {
    tab.click(tool)
    viewer.click_at(pixel(1100, 275))
  }

  place = viewer.place_at(pixel(1100, 275))
  viewer.look()
  expect viewer.shows_picture_at(place)

  for _ in 0..6 { tab.scroll_by(css("#stage"), 0.0, 300.0) }
  tab.click("Start over")
  expect tab.is_visible("2 of 268 peers complete")
  viewer.remove_all_in_sight()
  expect tab.is_visible("0 of 0 peers complete")
}

test "a newcomer stays in sight when a phone is turned back" {
  set_time_limit(1920s)
  var viewer = Viewer(width: 390, height: 844)
  tab = viewer.tab
  viewer.resize(844, 390)
  tab.click("Link")
  viewer.swipe([pixel(592, 150), pixel(825, 150)])
  expect tab.is_visible("1 of {viewer.twin.places.size + 1} peers complete")
  viewer.resize(390, 844)
  viewer.remove_all_in_sight(gap: 10)
  expect tab.is_visible("0 of 0 peers complete")
}

// ## Swipes that leave the stage

test "a drag past the stage's edge adds no peer out of sight, and removes none there" {
  set_time_limit(1920s)
  var viewer = Viewer()
  viewer.pause()
  (tab, stage) = (viewer.tab, css("#stage"))
  before = tab.texts(css("#complete"))
  viewer.drag("Link", viewer.twin.places[0], vec2(-6, 5))
  expect tab.texts(css("#complete")) == before

  // Once it's zoomed in, there are peers behind the panel.
  tab.click("Remove")
  for _ in 0..12 { tab.scroll_by(stage, 0.0, -300.0) }
  viewer.point_at(pixel(297, 400))
  tab.pointer_down()
  viewer.point_at(pixel(297, 420))
  swept = tab.texts(css("#complete"))
  for y in [420.0, 100.0, 700.0] { viewer.point_at(pixel(16, y)) }
  tab.pointer_up()
  expect tab.texts(css("#complete")) == swept
}

test "a quick swipe cuts the bridge that it crosses on its way off the stage, or back" {
  set_time_limit(1920s)
  viewer = open_at_start("Cut")
  viewer.look()
  expect not is_dark(viewer.color_of(pixel(1015, 504)))
  viewer.swipe(
    each(
      [pixel(995, 440), pixel(995, 500), pixel(995, 560)],
      [pixel(995, 540), pixel(995, 570), pixel(995, 490)],
    )
  )
  viewer.tab.hover(css("h1"))
  viewer.look()
  expect is_dark(viewer.color_of(pixel(1015, 504)))
}

test "one move off the stage removes the peers that small steps do" {
  set_time_limit(1920s)
  viewer = open_at_start("Remove")
  for step in [180, 10] {
    viewer.go_to(0)
    expect viewer.tab.is_visible("1 of 267 peers complete")
    viewer.swipe(List.filled_by(180 / step + 1, k => pixel(985, F64(380 + k * step))))
    expect viewer.tab.is_visible("1 of 263 peers complete")
  }
}

test "a swipe to the bottom of the window cuts just the links that it crosses on the stage" {
  set_time_limit(1920s)
  var viewer = open_at_start("Cut")
  (twin, whole) = (copy viewer.twin, copy viewer.camera)
  middles = twin.swarm.links().map(link => twin.places[link.a].mix(twin.places[link.b], 0.5))
  viewer.look()
  before = middles.map(middle => viewer.color_at(middle).g)

  for _ in 0..2 { viewer.zoom_in() }
  viewer.swipe([pixel(788, 275), pixel(788, 799)])
  from = viewer.place_at(pixel(788, 275))
  edge = viewer.place_at(pixel(788, 550))
  crossed = twin.links_across(from, edge)
  expect 0 < crossed.size < twin.links_across(from, from.mix(edge, 524.0 / 275.0)).size

  for _ in 0..3 { viewer.tab.scroll_by(css("#stage"), 0.0, 300.0) }
  viewer.camera = whole
  viewer.tab.hover(css("h1"))
  viewer.look()
  for k, link in twin.swarm.links() {
    expect (viewer.color_at(middles[k]).g < before[k] - 15) == crossed.has(link)
  }
}

// The slowest swipe that there could be: Remove is put down every tenth of a pixel on the stage.
fn Viewer.peers_left_after(self, path: [WindowPixel]) -> Int {
  var spots = List<Vec2>()
  for k in 1..path.size {
    (from, to) = (path[k - 1], path[k])
    steps = ((to.x - from.x).hypot(to.y - from.y) * 10).to_int_clamped(1, 99_999)
    for step in 0..=steps {
      part = F64(step) / F64(steps)
      at = pixel(from.x + (to.x - from.x) * part, from.y + (to.y - from.y) * part)
      if @place_under(at) is some(spot) { spots.push(spot) }
    }
  }

  @twin.places.count(place => spots.all(spot => (spot - place).length() > 0.55))
}

test "however far apart its reports are, a swipe acts on all of its path that's on the stage" {
  set_time_limit(1920s)
  var viewer = open_at_start("Remove"), rng = random.new(1)

  // The first only comes within reach of a peer while it could still be a tap. The second cuts a
  // corner, with both ends of that move off the stage.
  var paths: List<List<WindowPixel>> = [
    [pixel(365, 41), pixel(368, 41), pixel(300, 41)],
    [pixel(300, 5), pixel(200, 300), pixel(600, 700)],
  ]
  for _ in 0..12 {
    start = pixel(F64(300 + rng.below(970)), F64(5 + rng.below(540)))
    paths.push([start] + List.filled_by(3, _ => pixel(F64(rng.below(1280)), F64(rng.below(800)))))
  }

  for is_zoomed in [false, true] {
    // A key zooms about the stage's exact middle, where the wheel's pixel is rounded.
    if is_zoomed {
      viewer.tab.press_in(css("#stage"), "+")
      plus = KeyEvent { key: "+", target_is_self: true }
      viewer.camera.follow(gestures.key(plus, 984.0, 550.0) else panic("it zooms"))
    }

    for path in paths {
      viewer.go_to(0)
      viewer.swipe(path)
      expect viewer.tab.has_text(css("#complete"), " of {viewer.peers_left_after(path)} peers")
    }
  }
}

// ## A newcomer's place

test "on an emptied sea, a newcomer stands where the mosaic under the tap was" {
  set_time_limit(1920s)
  viewer = open_first_sea()
  spot = viewer.place_at(pixel(631, 253))
  place = viewer.twin.places[viewer.twin.peer_near(spot, 0.4) else panic("a mosaic is there")]
  viewer.remove_all_in_sight()
  for tool in ["Link", "Drop"] {
    viewer.tab.click(tool)
    viewer.click_at(pixel(631, 253))
  }

  expect viewer.tab.is_visible("1 of 1 peers complete")
  viewer.look()
  expect viewer.shows_picture_at(place)
}
