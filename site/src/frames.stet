// The loop that moves and draws the page.
import browser
import graphics { Texture }
import shading { vec2 }
import ./draw/mosaics { Marks }
import ./draw/painting
import ./draw/scene { Scene }
import ./playback
import ./rules/lane { ticks_per_second }
import ./session

const ms_between_counts = 150.0

// The first screen shows the picture already on its way.
const head_start = 6 * ticks_per_second

var portrait: HTMLCanvasElement? = none

pub fn hang_portrait(canvas: HTMLCanvasElement) { @portrait = canvas }

// Runs for as long as there's a GPU. Only the picture's texture is lost with it.
pub fn play(stage: HTMLCanvasElement) {
  measure(stage)
  if not session.has_sea {
    session.make_sea()
    for _ in 0..head_start { session.tick() }
  }

  picture = painting.texture()
  var last_frame = await Window.next_frame(), counted_at = -ms_between_counts
  loop {
    now = await Window.next_frame()

    // A hidden tab gets no frames, so the gap is limited.
    playback.advance(min(now - last_frame, 250.0) / 1000.0)
    last_frame = now
    measure(stage)
    if now - counted_at >= ms_between_counts {
      session.recount()
      counted_at = now
    }

    scene_at(now, picture).draw(stage, session.timeline.watch.world)
    if @portrait is some(canvas) { scene.draw_portrait(canvas, picture) }
  }
}

fn scene_at(now: F64, picture: Texture) -> Scene {
  watch = session.timeline.watch
  hand = session.hand
  gesture = session.gesture
  marked =
    [hand.marked, gesture.anchor, hand.peer_under(watch.world, gesture.at)].filter_map(id => id)
  Scene {
    picture,
    sight: session.camera.sight(),
    marks: Marks { extinct: watch.readout.crosses, marked },
    hand,
    gesture,
    seconds: F32(now / 1000.0),
    lead: F32(playback.unspent),
  }
}

fn measure(stage: HTMLCanvasElement) {
  graphics.resize_to_display(stage)
  session.resize(vec2(F32(max(stage.client_width, 1)), F32(max(stage.client_height, 1))))
}
