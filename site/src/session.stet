// The page's state, and the loop that moves and draws it.
import browser
import graphics
import shading { vec2 }
import ./camera { Camera }
import ./draw/paintings { Painting }
import ./draw/scene
import ./rules/lane { ticks_per_second }
import ./world { World }

pub const first_seed = 1

// The first screen shows the picture already on its way.
const head_start = 6 * ticks_per_second

// The world is made again when the stage's shape is known.
var world = World(first_seed, 1)
var camera = Camera { stage: vec2(1, 1), sea: vec2(1, 1) }
var seas_made = 0

// The part of a tick that has passed since the last one.
var unspent = 0.0

pub fn make_sea() {
  @world = World(first_seed + @seas_made, @camera.stage.x / @camera.stage.y)
  @camera = Camera { stage: @camera.stage, sea: @world.size }
  @seas_made += 1
}

// Runs for as long as there's a GPU. Only the picture's texture is lost with it.
pub fn play(stage: HTMLCanvasElement) {
  measure(stage)
  if @seas_made == 0 {
    make_sea()
    for _ in 0..head_start { @world.tick() }
  }

  picture = Painting.sail.texture()
  var last_frame = await Window.next_frame()
  loop {
    now = await Window.next_frame()

    // A hidden tab gets no frames, so the gap is limited.
    advance(min(now - last_frame, 250.0) / 1000.0)
    last_frame = now
    measure(stage)
    scene.draw(stage, @world, picture, @camera.sight(), F32(now / 1000.0), F32(@unspent))
  }
}

fn measure(stage: HTMLCanvasElement) {
  graphics.resize_to_display(stage)
  @camera.stage = vec2(F32(max(stage.client_width, 1)), F32(max(stage.client_height, 1)))
}

fn advance(seconds: F64) {
  @unspent += seconds * F64(ticks_per_second)
  while @unspent >= 1 {
    @world.tick()
    @unspent -= 1
  }
}
