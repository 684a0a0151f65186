// The canvas, which turns the pointer and the keys into strokes of the hand and moves of the
// camera.
import browser
import page
import extra/gestures { Pointers }
import ../camera { Pixel }
import ../session

pub var canvas: HTMLCanvasElement? = none
var pointers = Pointers()

// Once a second finger or another button is down, the gesture only moves the camera.
var is_steering = false

// Where the latest pointer to press has been since it last acted. It only builds up while the press
// may still be a tap.
var trail: List<Pixel> = []
var trailed_pointer = 0

// :focus-visible won't do for this, since the key that would tap is also what turns that on.
var is_cursor_up = false

fn pixel_of(event: PointerEvent) -> Pixel { Pixel { x: event.x, y: event.y } }

fn press(event: PointerEvent) {
  @pointers.press(event)
  @trail = [pixel_of(event)]
  @trailed_pointer = event.id
  @is_steering = @pointers.count() > 1 or event.button != 0
  if @is_steering { session.withdraw() } else { session.press(pixel_of(event)) }
}

fn move(event: PointerEvent) {
  if @pointers.count() == 0 { return session.hover(pixel_of(event)) }
  pixel = pixel_of(event)
  if event.id == @trailed_pointer { @trail.push(pixel) }
  motion = @pointers.move(event) else return
  if @is_steering or session.tool is :look | :drop {
    session.steer(motion)
  } else {
    session.hover(pixel_of(event))
    session.stroke(@trail)
  }

  @trail = [pixel]
}

fn lift(event: PointerEvent) {
  if @pointers.count() == 0 { return }

  // A pointer may be let go somewhere that no move has reported.
  move(event)
  is_tap = @pointers.lift(event)
  if not @is_steering { session.lift(is_tap) }
}

fn cancel(event: PointerEvent) {
  @pointers.cancel(event)
  session.withdraw()
}

fn show_cursor() {
  @is_cursor_up = true
  Window.scroll_into_view("stage")
}

// A small window scrolls, which can take the cursor or its help out of sight.
fn is_cursor_in_sight() -> Bool {
  (cursor, help) = (page.rect(".cursor") else return false, page.rect("#keys") else return false)
  @is_cursor_up and [cursor, help].all(box => 0 <= box.y + box.height / 2 <= F64(Window.size().1))
}

fn focus() {
  if @canvas is some(stage) and stage.matches(":focus-visible") { show_cursor() }
}

fn blur() {
  @is_cursor_up = false
  if @pointers.count() == 0 { session.withdraw() }
}

fn press_key(event: KeyEvent) {
  // A key in the middle of a drag would make the stroke jump to the cursor.
  if @pointers.count() > 0 { return }

  // An arrow moves by a tenth of this many pixels.
  span = if event.shift { 400.0 } else { 80.0 }
  match event.key {
    "Enter" | " " => if is_cursor_in_sight() and not event.repeat { session.press_cursor() }
    "Escape" => session.withdraw()
    else => session.steer_cursor(gestures.key(event, span, span) else return)
  }

  show_cursor()
  event.prevent_default()
}

pub view Stage() {
  <canvas
    id="stage"
    role="application"
    tabindex="0"
    aria-describedby="keys"
    aria-label="Islands of peers, each a little mosaic of the tiles that it holds."
    data-tool={session.tool.name}
    on.mount={@canvas = element}
    on.pointerdown={press(event)}
    on.pointermove={move(event)}
    on.pointerup={lift(event)}
    on.pointercancel={cancel(event)}
    on.pointerleave={session.withdraw()}
    on.contextmenu={event.prevent_default()}
    on.wheel.prevent={session.steer(gestures.wheel(event, always_zooms: true))}
    on.keydown={press_key(event)}
    on.focus={focus()}
    on.blur={blur()}
  ></canvas>
  if session.is_in_the_past {
    <div class="looking-back">
      <p>
        <b>"Looking back at {session.second} s."</b>
        <span>" Unpause or change something to try again from here."</span>
      </p>
    </div>
  }
  <div class="keyboard" class.up={@is_cursor_up}>
    <div
      class="cursor"
      style.left="{session.cursor.x * 100}%"
      style.top="{session.cursor.y * 100}%"
    ></div>
    <p id="keys">
      "Arrows move, faster with Shift. Enter taps, or starts and ends a link. + and - zoom."
    </p>
  </div>
}
