// The page's state, and the loop that moves and draws it.
import browser
import graphics { Texture }
import shading { vec2 }
import extra/gestures { Motion }
import ./camera { Camera, Pixel }
import ./draw/mosaics { Marks }
import ./draw/painting
import ./draw/scene { Scene }
import ./hand { Hand, Tool }
import ./readout { Readout }
import ./rules/lane { ticks_per_second }
import ./rules/tiles { Tile }
import ./timeline { Timeline }
import ./world { World }

pub const first_seed = 1
const hurried_pace = 4.0
const ms_between_counts = 150.0
const cursor_inset: F32 = 0.02

// The first screen shows the picture already on its way.
const head_start = 6 * ticks_per_second

// The world is made again when the stage's shape is known.
var timeline = Timeline(World(first_seed, 1))
var camera = Camera(vec2(1, 1), vec2(1, 1))
var hand = Hand {}
pub live tool = @hand.tool
var seas_made = 0
var portrait: HTMLCanvasElement? = none
pub var is_paused = false
pub var is_hurried = false

// The views read these in place of the world, which changes on every frame. In the past, they're of
// the moment on show.
pub live readout: Readout? = if @seas_made > 0 { @timeline.watch.readout } else { none }
pub live star = @timeline.watch.world.swarm.star
pub live second = @timeline.second()
pub live figures = @timeline.figures(@is_paused)
pub live course = @timeline.course
pub live faint = @timeline.faint
pub live earliest = @timeline.earliest()
pub live is_in_the_past = @timeline.is_in_the_past()

// A gesture that began in one moment mustn't end in another.
var is_gesture_dropped = false

// The part of a tick that has passed since the last one.
var unspent = 0.0

pub fn make_sea() {
  @timeline = Timeline(World(first_seed + @seas_made, @camera.stage.x / @camera.stage.y))
  @camera = Camera(@camera.stage, @timeline.watch.world.size)
  @hand = Hand { tool: @hand.tool }
  @seas_made += 1
}

pub fn remove_sources() { @timeline.change((edit world) => world.remove_sources()) }
pub fn toggle_star(tile: Tile) { @timeline.change((edit world) => world.toggle_star(tile)) }
pub fn toggle_hurry() { @is_hurried = not @is_hurried }
pub fn hang_portrait(canvas: HTMLCanvasElement) { @portrait = canvas }

// ## Time

pub fn toggle_pause() {
  @is_paused = not @is_paused
  if not @is_paused { @timeline.resume() }
}

pub fn go_to(wanted: Int) {
  @timeline.go_to(wanted)
  arrive()
}

pub fn start_over() {
  @timeline.start_over()
  arrive()
}

fn arrive() {
  @is_paused = true
  @unspent = 0.0
  @hand.enter(@timeline.watch.world)
  @is_gesture_dropped = true
}

// ## The pointer

pub fn choose_tool(chosen: Tool) { @hand = Hand { tool: chosen, at: @hand.at } }
pub fn steer(motion: Motion) { @camera.follow(motion) }
pub fn hover(pixel: Pixel) { @hand.at = @camera.place_under(pixel) }

pub fn press(pixel: Pixel) {
  @is_gesture_dropped = false
  @hand.press(@timeline.watch.world, @camera.place_under(pixel) else return)
}

pub fn withdraw() { @hand = Hand { ..@hand, at: none, anchor: none } }

// A swipe runs straight from each of these pixels to the next.
pub fn stroke(trail: [Pixel]) {
  if @is_gesture_dropped { return }
  @timeline.change((edit world) => {
    for k in 1..trail.size {
      (from, to) = @camera.path_under(trail[k - 1], trail[k]) else continue
      @hand.stroke(edit world, from, to)
    }
  })
}

pub fn lift(is_tap: Bool) {
  if @is_gesture_dropped { return }
  @timeline.change((edit world) => {
    if is_tap { @hand.tap(edit world) }
    @hand.lift(edit world)
  })

  @camera.make_room_for(@timeline.watch.world.places)
}

// ## The keyboard, whose cursor stands in for the pointer

// This is in fractions of the stage, so a resize can't take it out of sight.
pub var cursor = vec2(0.5, 0.5)

fn cursor_pixel() -> Pixel { (@cursor * @camera.stage).to_f64() }

// The cursor goes where a pan would have taken the view, which only follows at the stage's edge.
pub fn steer_cursor(motion: Motion) {
  wanted = @cursor - vec2(F32(motion.dx), F32(motion.dy)) / @camera.stage
  @cursor = wanted.map(part => part.clamp(cursor_inset, 1 - cursor_inset))
  pixel = cursor_pixel()
  pan = ((@cursor - wanted) * @camera.stage).to_f64()
  steer(Motion { x: pixel.x, y: pixel.y, dx: pan.x, dy: pan.y, scale: motion.scale })
  hover(pixel)
}

// It's a tap, except that a link takes two presses: one at each end.
pub fn press_cursor() {
  pixel = cursor_pixel()
  if @hand.anchor is none {
    press(pixel)
    if @hand.anchor is none { lift(true) }
  } else {
    hover(pixel)
    lift(false)
  }
}

// ## Each frame

// Runs for as long as there's a GPU. Only the picture's texture is lost with it.
pub fn play(stage: HTMLCanvasElement) {
  measure(stage)
  if @seas_made == 0 {
    make_sea()
    for _ in 0..head_start { @timeline.tick() }
  }

  picture = painting.texture()
  var last_frame = await Window.next_frame(), counted_at = -ms_between_counts
  loop {
    now = await Window.next_frame()

    // A hidden tab gets no frames, so the gap is limited.
    advance(min(now - last_frame, 250.0) / 1000.0)
    last_frame = now
    measure(stage)
    if now - counted_at >= ms_between_counts {
      @timeline.recount()
      counted_at = now
    }

    scene_at(now, picture).draw(stage, @timeline.watch.world)
    if @portrait is some(canvas) { scene.draw_portrait(canvas, picture) }
  }
}

fn scene_at(now: F64, picture: Texture) -> Scene {
  marks = Marks {
    extinct: @timeline.watch.readout.crosses,
    marked: [@hand.marked, @hand.anchor, @hand.peer_under(@timeline.watch.world)].filter_map(
      id => id
    ),
  }

  Scene {
    picture,
    sight: @camera.sight(),
    marks,
    hand: @hand,
    seconds: F32(now / 1000.0),
    lead: F32(@unspent),
  }
}

fn measure(stage: HTMLCanvasElement) {
  graphics.resize_to_display(stage)
  @camera.resize(vec2(F32(max(stage.client_width, 1)), F32(max(stage.client_height, 1))))
}

fn advance(seconds: F64) {
  if @is_paused { return }
  @unspent += seconds * F64(ticks_per_second) * (if @is_hurried { hurried_pace } else { 1.0 })
  while @unspent >= 1 {
    @timeline.tick()
    @unspent -= 1
  }
}
