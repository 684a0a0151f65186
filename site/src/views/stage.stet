// The canvas, which turns the pointer's events into strokes of the hand and moves of the camera.
import browser
import extra/gestures { Pointers }
import ../session

pub var canvas: HTMLCanvasElement? = none
var pointers = Pointers()

// Once a second finger or another button is down, the gesture only moves the camera.
var is_steering = false

fn press(event: PointerEvent) {
  @pointers.press(event)
  @is_steering = @pointers.count() > 1 or event.button != 0
  if @is_steering { session.withdraw() } else { session.press(event.x, event.y) }
}

fn move(event: PointerEvent) {
  if @pointers.count() == 0 { session.hover(event.x, event.y) }
  motion = @pointers.move(event) else return
  if @is_steering or session.tool is :look | :drop {
    session.steer(motion)
  } else {
    session.stroke(event.x, event.y)
  }
}

fn lift(event: PointerEvent) {
  if @pointers.count() == 0 { return }
  is_tap = @pointers.lift(event)
  if not @is_steering { session.lift(is_tap) }
}

fn cancel(event: PointerEvent) {
  @pointers.cancel(event)
  session.withdraw()
}

pub view Stage() {
  <canvas
    id="stage"
    role="img"
    aria-label="Islands of peers, each a little mosaic of the tiles that it holds."
    data-tool={session.tool.name}
    on.mount={@canvas = element}
    on.pointerdown={press(event)}
    on.pointermove={move(event)}
    on.pointerup={lift(event)}
    on.pointercancel={cancel(event)}
    on.pointerleave={session.withdraw()}
    on.contextmenu={event.prevent_default()}
    on.wheel.prevent={session.steer(gestures.wheel(event, always_zooms: true))}
  ></canvas>
}
