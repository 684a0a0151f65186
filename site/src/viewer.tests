// Helpers for the tests that open the page and look at it.
//
// Each test that gives the page a GPU begins with `set_time_limit(1920s)`. That GPU is run in
// software, beside those of other tests, so on four busy cores a test can take ten minutes. The
// limit is only there to end a hang, and leaves room for a machine that's three times slower. Stet
// wants it as a literal in each test's own block, so it can't be named here.
import shading { Vec2, vec2 }
import test_tabs { BrowserTab, TestColor, css, open_blank_tab, wait }
import extra/gestures { Motion }
import ./camera { Camera, Pixel }
import ./draw/mosaics { slot_of }
import ./rules/census { Census }
import ./session
import ./world { World }

// These are tiles of the picture.
const sun_tile = 16
const sea_tile = 30

// ## Opening the page

// The page draws its first two frames, and then no more until a test looks.
pub fn open_page(
  width: Int,
  height: Int,
  pixel_ratio: F64 = 1.0,
  is_phone: Bool = false,
  has_gpu: Bool = true,
) -> BrowserTab {
  // The tests on a phone read no pixels, so they can do with fewer frames.
  frame_rate = if is_phone { 4 } else { 10 }
  tab = open_blank_tab()
  if has_gpu { tab.add_gpu() }
  if is_phone { tab.add_touch_screen() }
  tab.resize(width, height, pixel_ratio: pixel_ratio)
  tab.set_frame_rate(frame_rate)
  tab.visit("/")
  wait(2s / frame_rate)
  if has_gpu { tab.set_gpu_drawing(false) }
  tab
}

// `twin` and `camera` are made as the page's own are, so they say where things should be drawn.
// `corner` is the stage's top left, and `cursor` is how far across it the arrow keys have gone.
pub data Viewer { tab: BrowserTab, twin: World, camera: Camera, corner: WindowPixel, cursor: Pixel }

pub fn Viewer.new(width: Int = 1280, height: Int = 860, pixel_ratio: F64 = 1.0) -> Viewer {
  tab = open_page(width, height, pixel_ratio: pixel_ratio)
  box = tab.bounding_box(css("#stage"))
  stage = vec2(F32(box.width.round()), F32(box.height.round()))
  twin = World(session.first_seed, stage.x / stage.y)
  camera = Camera(stage, twin.size)
  Viewer { tab, twin, camera, corner: pixel(box.x, box.y), cursor: stage.to_f64() / 2 }
}

// The sea of README.md's example, which has 267 peers.
pub fn open_first_sea() -> Viewer { Viewer(width: 1280, height: 800) }

// That sea, paused at 0 s with this tool in hand.
pub fn open_at_start(tool: Str) -> Viewer {
  viewer = open_first_sea()
  for control in ["Start over", tool] { viewer.tab.click(control) }
  viewer
}

// Only pixels can be trusted after this, since `camera` stays as it was.
pub fn Viewer.resize(edit self, width: Int, height: Int) {
  @tab.resize(width, height)
  wait(200ms)
  box = @tab.bounding_box(css("#stage"))
  @corner = pixel(box.x, box.y)
}

// ## Pixels and places

// A helper takes either a place on the sea, or a pixel of the window. The page's own `Pixel` is
// measured from the stage's corner, and is another type so that the two can't be mixed up.
pub data WindowPixel { x: F64, y: F64 }

pub fn pixel(x: F64, y: F64) -> WindowPixel { WindowPixel { x, y } }

fn Viewer.on_stage(self, at: WindowPixel) -> Pixel {
  Pixel { x: at.x - @corner.x, y: at.y - @corner.y }
}

pub fn Viewer.pixel_of(self, place: Vec2) -> WindowPixel {
  sight = @camera.sight()
  drawn = ((place - sight.top_left) / sight.size * @camera.stage).to_f64()
  pixel(@corner.x + drawn.x, @corner.y + drawn.y)
}

pub fn Viewer.place_under(self, at: WindowPixel) -> Vec2? { @camera.place_under(@on_stage(at)) }

pub fn Viewer.place_at(self, at: WindowPixel) -> Vec2 {
  @place_under(at) else panic("that pixel is off the stage")
}

pub fn Viewer.source(self) -> Size { @twin.swarm.ids_where(member => member.is_source)[0] }

// The middle of the longest link.
pub fn Viewer.bridge(self) -> Vec2 {
  places = @twin.places
  longest = @twin.swarm.links().max_by(link => (places[link.a] - places[link.b]).length())
    else panic("there are links")
  places[longest.a].mix(places[longest.b], 0.5)
}

// ## Looking at the sea

// The GPU is slow in a test, so it only draws when someone looks.
pub fn Viewer.look(self) {
  @tab.set_gpu_drawing(true)
  wait(200ms)
  @tab.set_gpu_drawing(false)
}

pub fn Viewer.color_of(self, at: WindowPixel) -> TestColor {
  @tab.color_at(css("#stage"), @on_stage(at).x, @on_stage(at).y)
}

pub fn Viewer.color_at(self, place: Vec2) -> TestColor { @color_of(@pixel_of(place)) }

pub fn is_dark(color: TestColor) -> Bool { color.r < 70 and color.g < 80 and color.b < 90 }
fn is_yellow(color: TestColor) -> Bool { color.r > 220 and color.g > 180 and color.b < 180 }
pub fn is_blue(color: TestColor) -> Bool { color.r < 100 and color.b > 150 }
pub fn is_red(color: TestColor) -> Bool { color.r > 100 and color.g < 70 }

// Whether the mosaic at this place has its yellow sun and its blue sea.
pub fn Viewer.shows_picture_at(self, place: Vec2) -> Bool {
  is_yellow(@color_at(place + slot_of(sun_tile))) and is_blue(@color_at(place + slot_of(sea_tile)))
}

pub fn Viewer.is_sunless_at(self, place: Vec2) -> Bool {
  is_dark(@color_at(place + slot_of(sun_tile)))
}

// Only a marked peer has a bright blue frame.
pub fn Viewer.is_marked(self, place: Vec2) -> Bool {
  @look()
  @color_at(place + vec2(0, 0.335)).b > 180
}

// ## Reading the panel and the chart

// The panel's count of each tile.
pub fn Viewer.copies(self) -> List<Text> { @tab.texts(css(".portrait li")) }

pub fn cell_at(tile: Int) -> Text { css(".portrait li:nth-child({tile + 1})") }

// The tile whose cell shows the star.
pub fn Viewer.star(self) -> Int? {
  stars = @tab.count(css(".portrait svg"))
  expect stars <= 1 and @tab.count(css(".portrait [aria-selected=true]:has(svg)")) == stars
  expect @tab.count(css(".portrait [aria-selected=true]")) == stars
  if stars == 0 { return none }
  id = @tab.attribute(css(".portrait li:has(svg)"), "id") else panic("a cell has an id")
  id.strip_prefix("tile-")?.to_int()
}

// The time and both figures.
pub fn Viewer.figures(self) -> List<Text> { @tab.texts(css(".figures span")) }

pub fn Viewer.results(self) -> List<Text> { @tab.texts(css(".result")) }

pub fn Viewer.last_results(self) -> List<Text> { @tab.texts(css(".last-result")) }

// The verdict, the panel's cells and the first peer's mosaic all say that just these tiles are
// extinct.
pub fn Viewer.expect_extinct(self, lost: [Int]) {
  verdict = "{lost.size.with_noun("tile is", "tiles are")} extinct. No peer or link has a copy."
  expect @tab.is_visible(verdict) == (lost.size > 0)
  expect @tab.count(css(".verdict[data-standing=extinct]")) == min(lost.size, 1)
  @look()
  for tile, count in @copies() {
    expect (@tab.attribute(cell_at(tile), "data-standing") == "extinct") == lost.has(tile)
    expect (count == "0") == lost.has(tile)
    expect is_red(@color_at(@twin.places[0] + slot_of(tile))) == lost.has(tile)
  }
}

// ## Time

// Goes to a moment by the keyboard.
pub fn Viewer.go_to(self, second: Int) {
  @tab.press_in(css("#chart"), "home")
  for _ in 0..second { @tab.press("right") }
  expect @figures()[0] == "{second} s"
}

// Unpauses, and waits.
pub fn Viewer.play(self, time: Duration) {
  expect @tab.attribute("Pause", "aria-pressed") == "true"
  @tab.click("Pause")
  wait(time)
}

// Pauses the page, and runs the twin up to the first tick that has the panel's counts.
pub fn Viewer.pause(edit self) {
  @tab.click("Pause")
  wait(300ms)
  shown = @copies()
  while Census.of(@twin.swarm.peers).copies.map(count => "{count}") != shown {
    expect @twin.age < 1000
    @twin.tick()
  }
}

// Lets a paused page run for a while, and pauses it again.
pub fn Viewer.play_for(edit self, time: Duration) {
  @tab.click("Pause")
  wait(time)
  @pause()
}

// ## The mouse and fingers

pub fn Viewer.point_at(self, at: WindowPixel) {
  @tab.point_at(css("#stage"), @on_stage(at).x, @on_stage(at).y)
}

pub fn Viewer.finger_down(self, at: WindowPixel, finger: Int = 1) {
  @tab.finger_down(css("#stage"), @on_stage(at).x, @on_stage(at).y, finger: finger)
}

pub fn Viewer.finger_move(self, to: WindowPixel, finger: Int = 1) {
  @tab.finger_move(css("#stage"), @on_stage(to).x, @on_stage(to).y, finger: finger)
}

// Presses at the first pixel, makes one move to each other, and lets go.
pub fn Viewer.swipe(self, path: [WindowPixel]) {
  for k, at in path {
    @point_at(at)
    if k == 0 { @tab.pointer_down() }
  }

  @tab.pointer_up()
}

pub fn Viewer.click_at(self, at: WindowPixel) { @swipe([at]) }

// Takes a tool, drags it, and moves the pointer out of the way.
pub fn Viewer.drag(self, tool: Str, from: Vec2, to: Vec2) {
  @tab.click(tool)
  @swipe([@pixel_of(from), @pixel_of(to)])
  @tab.hover(css("h1"))
}

pub fn Viewer.tap(self, tool: Str, place: Vec2) { @drag(tool, place, place) }

// Turns the wheel over the middle of the stage.
pub fn Viewer.zoom_in(edit self) {
  @tab.scroll_by(css("#stage"), 0.0, -300.0)
  middle = @camera.stage.to_f64() / 2
  @camera.follow(
    gestures.wheel(PointerEvent { x: middle.x, y: middle.y, dy: -300.0 }, always_zooms: true)
  )
}

// Drags with a tool that pans.
pub fn Viewer.pan(edit self, from: WindowPixel, to: WindowPixel) {
  @swipe([from, to])
  end = @on_stage(to)
  @camera.follow(Motion { x: end.x, y: end.y, dx: to.x - from.x, dy: to.y - from.y })
}

// Sweeps Remove to and fro over the whole stage, in rows that are this many pixels apart. A sea
// that's drawn small needs a smaller gap.
pub fn Viewer.remove_all_in_sight(self, gap: Int = 20) {
  stage = @tab.bounding_box(css("#stage"))
  (left, right) = (stage.x + 1, stage.x + stage.width - 1)
  var path = List<WindowPixel>()
  for row in 0..stage.height.to_int_clamped(0, 9999) / gap {
    for x in if row % 2 == 0 { [left, right] } else { [right, left] } {
      path.push(pixel(x, stage.y + F64(row * gap + 1)))
    }
  }

  @tab.click("Remove")
  @swipe(path)
  @tab.hover(css("h1"))
}

// ## The keyboard

// An arrow key moves the cursor 8 pixels, or 40 with Shift.
pub fn Viewer.move_cursor_to(edit self, place: Vec2) {
  goal = @on_stage(@pixel_of(place))
  arrows = [("left", vec2(-1, 0)), ("right", vec2(1, 0)), ("up", vec2(0, -1)), ("down", vec2(0, 1))]
  for (held, step) in [("shift+", 40.0), ("", 8.0)] {
    for (arrow, direction) in arrows {
      while (goal - @cursor).dot(direction.to_f64()) > step - 4 {
        @tab.press("{held}{arrow}")
        @cursor += direction.to_f64() * step
      }
    }
  }
}

pub fn Viewer.enter_at(edit self, place: Vec2) {
  @move_cursor_to(place)
  @tab.press("enter")
}

pub fn Viewer.place_of_cursor(self) -> Vec2 {
  @camera.place_under(@cursor) else panic("the cursor is on the stage")
}

// ## A sea with just a pair of peers

// A source and one other peer, right after Start over.
pub fn open_pair() -> Viewer {
  viewer = Viewer()
  viewer.remove_all_in_sight()
  viewer.tap("Link", viewer.source_place())
  viewer.drag("Link", viewer.source_place(), viewer.other_place())
  viewer.tap("Drop", viewer.source_place())
  viewer.tab.click("Start over")
  viewer.tab.set_frame_rate(4)
  viewer
}

// A newcomer lines up where a peer has left, so the pair stands in two of the old places.
pub fn Viewer.source_place(self) -> Vec2 { @twin.places[0] }

pub fn Viewer.other_place(self) -> Vec2 { @twin.places[100] }

pub fn Viewer.throttle_link_to(self, place: Vec2) {
  @tap("Throttle", @source_place().mix(place, 0.5))
}
