// The page's state. playback.stet has the time controls, and frames.stet moves and draws it.
import shading { Vec2, vec2 }
import extra/gestures { Motion }
import ./camera { Camera, Pixel }
import ./hand { Hand, Tool }
import ./readout { Readout }
import ./rules/tiles { Tile }
import ./timeline { Timeline }
import ./world { World }

pub const first_seed = 1
const cursor_inset: F32 = 0.02

// These are stand-ins until the stage's shape is known, and the first sea is made.
pub var timeline = Timeline(World(first_seed, 1))
pub var camera = Camera(vec2(1, 1), vec2(1, 1))
pub var hand = Hand {}
var seas_made = 0
pub live has_sea = @seas_made > 0

// The views read these in place of the state, which changes on every frame. In the past, they're of
// the moment on show.
pub live readout: Readout? = if @has_sea { @timeline.watch.readout } else { none }
pub live star = @timeline.watch.world.swarm.star
pub live second = @timeline.second()
pub live course = @timeline.course
pub live faint = @timeline.faint
pub live earliest = @timeline.earliest()
pub live is_in_the_past = @timeline.is_in_the_past()
pub live tool = @hand.tool

// A gesture that began in one moment mustn't end in another.
var is_gesture_dropped = false

pub fn make_sea() {
  @timeline = Timeline(World(first_seed + @seas_made, @camera.stage.x / @camera.stage.y))
  @camera = Camera(@camera.stage, @timeline.watch.world.size)
  @hand = Hand { tool: @hand.tool }
  @seas_made += 1
}

pub fn resize(stage: Vec2) { @camera.resize(stage) }
pub fn remove_sources() { @timeline.change((edit world) => world.remove_sources()) }
pub fn toggle_star(tile: Tile) { @timeline.change((edit world) => world.toggle_star(tile)) }

// ## The timeline

pub fn tick() { @timeline.tick() }
pub fn recount() { @timeline.recount() }
pub fn resume() { @timeline.resume() }

// `jump` puts another moment on show.
pub fn travel(jump: fn(edit Timeline)) {
  jump(edit @timeline)
  @hand.enter(@timeline.watch.world)
  @is_gesture_dropped = true
}

// ## The pointer

pub fn choose_tool(chosen: Tool) { @hand = Hand { tool: chosen, at: @hand.at } }
pub fn steer(motion: Motion) { @camera.follow(motion) }
pub fn hover(pixel: Pixel) { @hand.at = @camera.place_under(pixel) }

pub fn press(pixel: Pixel) {
  @is_gesture_dropped = false
  @hand.press(@timeline.watch.world, @camera.place_under(pixel) else return)
}

pub fn withdraw() { @hand = Hand { ..@hand, at: none, anchor: none } }

// A swipe runs straight from each of these pixels to the next.
pub fn stroke(trail: [Pixel]) {
  if @is_gesture_dropped { return }
  @timeline.change((edit world) => {
    for k in 1..trail.size {
      (from, to) = @camera.path_under(trail[k - 1], trail[k]) else continue
      @hand.stroke(edit world, from, to)
    }
  })
}

pub fn lift(is_tap: Bool) {
  if @is_gesture_dropped { return }
  @timeline.change((edit world) => {
    if is_tap { @hand.tap(edit world) }
    @hand.lift(edit world)
  })

  @camera.make_room_for(@timeline.watch.world.places)
}

// ## The keyboard, whose cursor stands in for the pointer

// This is in fractions of the stage, so a resize can't take it out of sight.
pub var cursor = vec2(0.5, 0.5)

fn cursor_pixel() -> Pixel { (@cursor * @camera.stage).to_f64() }

// The cursor goes where a pan would have taken the view, which only follows at the stage's edge.
pub fn steer_cursor(motion: Motion) {
  wanted = @cursor - vec2(F32(motion.dx), F32(motion.dy)) / @camera.stage
  @cursor = wanted.map(part => part.clamp(cursor_inset, 1 - cursor_inset))
  pixel = cursor_pixel()
  pan = ((@cursor - wanted) * @camera.stage).to_f64()
  steer(Motion { x: pixel.x, y: pixel.y, dx: pan.x, dy: pan.y, scale: motion.scale })
  hover(pixel)
}

// It's a tap, except that a link takes two presses: one at each end.
pub fn press_cursor() {
  pixel = cursor_pixel()
  if @hand.anchor is none {
    press(pixel)
    if @hand.anchor is none { lift(true) }
  } else {
    hover(pixel)
    lift(false)
  }
}
