// What the viewer is doing on the stage, by mouse, finger or keyboard. This file decides whether
// that moves the camera or uses the tool, and where. hand.stet says what the tool then does.
import shading { Vec2, vec2 }
import extra/gestures { Motion, Pointers }
import ./camera { Camera, Pixel }
import ./hand { Act, Hand, Tool }
import ./rules/lane { PeerId }
import ./world { World }

const cursor_inset: F32 = 0.02

// `withdraw` is for a pointer that leaves the stage, and for Escape.
pub type Input =
  | press(PointerEvent)
  | move(PointerEvent)
  | lift(PointerEvent)
  | cancel(PointerEvent)
  | wheel(PointerEvent)
  | withdraw
  | show_cursor
  | move_cursor(Motion)
  | tap_cursor
  | blur

// What a press is for. Once a second finger or another button is down, it only moves the camera.
// One that's been dropped can't use the tool, though Look and Drop still pan.
type Purpose = tool | camera | dropped

pub type Gesture {
  // The place on the sea that the pointer or the cursor is at.
  pub readonly at: Vec2? = none,
  // The peer that a new link is being drawn from.
  pub readonly anchor: PeerId? = none,
  pointers: Pointers = Pointers(),
  purpose: Purpose = :tool,
  // Where the latest pointer to press has been since it last acted. It only builds up while the
  // press may still be a tap.
  trail: List<Pixel> = [],
  trailed_pointer: Int = 0,
  // The keyboard's cursor is in fractions of the stage, so a resize can't take it out of sight.
  pub readonly cursor: Vec2 = vec2(0.5, 0.5),
  // :focus-visible won't do for this, since the key that would tap is also what turns that on.
  pub readonly is_cursor_up: Bool = false,
}

pub fn Gesture.new() -> Gesture { Gesture {} }

pub fn Gesture.is_pointer_down(self) -> Bool { @pointers.count() > 0 }

// Moves the camera if that's what the input asks for, and returns what the hand should do.
pub fn Gesture.follow(
  edit self,
  input: Input,
  edit camera: Camera,
  hand: Hand,
  world: World,
) -> List<Act> {
  match input {
    :press(event) => @press(event, camera, hand, world)
    :move(event) => return @move(event, edit camera, hand.tool)
    :lift(event) => return @lift(event, edit camera, hand.tool)
    :cancel(event) => {
      @pointers.cancel(event)
      @withdraw()
    }
    :wheel(event) => camera.follow(gestures.wheel(event, always_zooms: true))
    :withdraw => @withdraw()
    :show_cursor => @is_cursor_up = true
    :move_cursor(motion) => @move_cursor(motion, edit camera)
    :tap_cursor => return @tap_cursor(camera, hand, world)
    :blur => {
      @is_cursor_up = false
      if not @is_pointer_down() { @withdraw() }
    }
  }

  []
}

// ## Ending a gesture

// Link acts wherever it's let go, and the other tools only if that was a tap.
fn Gesture.finish(edit self, tool: Tool, is_tap: Bool) -> List<Act> {
  anchor = @anchor.take()
  if tool == :link { return [:link(anchor, @at else return [])] }
  if is_tap { [:tap(@at)] } else { [] }
}

pub fn Gesture.give_up_link(edit self) { @anchor = none }

pub fn Gesture.withdraw(edit self) {
  @give_up_link()
  @at = none
}

// A gesture that began in one moment mustn't end in another.
pub fn Gesture.drop(edit self) {
  claim @anchor is none

  @give_up_link()
  if @purpose == :tool { @purpose = :dropped }
}

// ## The mouse and fingers

fn pixel_of(event: PointerEvent) -> Pixel { Pixel { x: event.x, y: event.y } }

fn Gesture.press(edit self, event: PointerEvent, camera: Camera, hand: Hand, world: World) {
  @pointers.press(event)
  @trail = [pixel_of(event)]
  @trailed_pointer = event.id
  @purpose = if @pointers.count() > 1 or event.button != 0 { :camera } else { :tool }
  if @purpose == :camera { return @withdraw() }

  at = camera.place_under(pixel_of(event)) else return
  @at = at
  @anchor = hand.anchor_at(world, at)
}

fn Gesture.move(edit self, event: PointerEvent, edit camera: Camera, tool: Tool) -> List<Act> {
  pixel = pixel_of(event)
  if not @is_pointer_down() {
    @at = camera.place_under(pixel)
    return []
  }

  if event.id == @trailed_pointer { @trail.push(pixel) }
  motion = @pointers.move(event) else return []
  trail = replace(edit @trail, [pixel])
  if @purpose == :camera or tool is :look | :drop {
    camera.follow(motion)
    return []
  }

  @at = camera.place_under(pixel)
  if @purpose == :tool { strokes_along(trail, camera) } else { [] }
}

// A swipe runs straight from each of these pixels to the next.
fn strokes_along(trail: [Pixel], camera: Camera) -> List<Act> {
  var strokes = List<Act>()
  for k in 1..trail.size {
    (from, to) = camera.path_under(trail[k - 1], trail[k]) else continue
    strokes.push(:stroke(from, to))
  }

  strokes
}

fn Gesture.lift(edit self, event: PointerEvent, edit camera: Camera, tool: Tool) -> List<Act> {
  if not @is_pointer_down() { return [] }

  // A pointer may be let go somewhere that no move has reported.
  strokes = @move(event, edit camera, tool)
  is_tap = @pointers.lift(event)
  if @purpose == :tool { strokes + @finish(tool, is_tap) } else { strokes }
}

// ## The keyboard, whose cursor stands in for the pointer

fn Gesture.cursor_pixel(self, camera: Camera) -> Pixel { (@cursor * camera.stage).to_f64() }

// The cursor goes where a pan would have taken the view, which only follows at the stage's edge.
fn Gesture.move_cursor(edit self, motion: Motion, edit camera: Camera) {
  wanted = @cursor - vec2(F32(motion.dx), F32(motion.dy)) / camera.stage
  @cursor = wanted.map(part => part.clamp(cursor_inset, 1 - cursor_inset))
  pixel = @cursor_pixel(camera)
  pan = ((@cursor - wanted) * camera.stage).to_f64()
  camera.follow(Motion { x: pixel.x, y: pixel.y, dx: pan.x, dy: pan.y, scale: motion.scale })
  @at = camera.place_under(pixel)
}

fn Gesture.tap_cursor(edit self, camera: Camera, hand: Hand, world: World) -> List<Act> {
  @at = camera.place_under(@cursor_pixel(camera))

  // A key can't drag, so a link takes a tap at each end. The first only takes hold of its peer.
  if @anchor is none and hand.anchor_at(world, @at) is some(id) {
    @anchor = id
    return []
  }

  @finish(hand.tool, true)
}
