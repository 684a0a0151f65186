// The canvas, which passes on what the pointer and the keys do. gesture.stet makes sense of that.
import browser
import page
import extra/gestures
import ../session

pub var canvas: HTMLCanvasElement? = none

fn show_cursor() {
  session.handle(:show_cursor)
  Window.scroll_into_view("stage")
}

// A small window scrolls, which can take the cursor or its help out of sight.
fn is_cursor_in_sight() -> Bool {
  (cursor, help) = (page.rect(".cursor") else return false, page.rect("#keys") else return false)
  session.is_cursor_up
    and [cursor, help].all(box => 0 <= box.y + box.height / 2 <= F64(Window.size().1))
}

fn focus() {
  if @canvas is some(stage) and stage.matches(":focus-visible") { show_cursor() }
}

fn press_key(event: KeyEvent) {
  // A key in the middle of a drag would make the stroke jump to the cursor.
  if session.gesture.is_pointer_down() { return }

  // An arrow moves by a tenth of this many pixels.
  span = if event.shift { 400.0 } else { 80.0 }
  match event.key {
    "Enter" | " " => if is_cursor_in_sight() and not event.repeat { session.handle(:tap_cursor) }
    "Escape" => session.handle(:withdraw)
    else => session.handle(:move_cursor(gestures.key(event, span, span) else return))
  }

  show_cursor()
  event.prevent_default()
}

pub view Stage() {
  <canvas
    id="stage"
    role="application"
    tabindex="0"
    aria-describedby="keys"
    aria-label="Islands of peers, each a little mosaic of the tiles that it holds."
    data-tool={session.tool.name}
    on.mount={@canvas = element}
    on.pointerdown={session.handle(:press(event))}
    on.pointermove={session.handle(:move(event))}
    on.pointerup={session.handle(:lift(event))}
    on.pointercancel={session.handle(:cancel(event))}
    on.pointerleave={session.handle(:withdraw)}
    on.contextmenu={event.prevent_default()}
    on.wheel.prevent={session.handle(:wheel(event))}
    on.keydown={press_key(event)}
    on.focus={focus()}
    on.blur={session.handle(:blur)}
  ></canvas>
  if session.is_in_the_past {
    <div class="looking-back">
      <p>
        <b>"Looking back at {session.second} s."</b>
        <span>" Unpause or change something to try again from here."</span>
      </p>
    </div>
  }
  <div class="keyboard" class.up={session.is_cursor_up}>
    <div
      class="cursor"
      style.left="{session.cursor.x * 100}%"
      style.top="{session.cursor.y * 100}%"
    ></div>
    <p id="keys">
      "Arrows move, faster with Shift. Enter taps, or starts and ends a link. + and - zoom."
    </p>
  </div>
}
