fn camera() -> Camera { Camera { stage: vec2(800, 600), sea: vec2(24, 16) } }

test "a drag keeps the same place under the pointer" {
  var panned = camera()
  panned.follow(Motion { x: 400.0, y: 300.0, scale: 2.0 })
  held = panned.place_at(300, 200)
  panned.follow(Motion { x: 380.0, y: 150.0, dx: 80.0, dy: -50.0 })
  expect (panned.place_at(380, 150) - held).length() < 0.001
}

type Side = Int where 100 <= it <= 4000
type Move = pan_and_zoom(i16, i16, u8) | resize(Side, Side)

fn middle_of(camera: Camera) -> Vec2 { camera.sight().top_left + camera.sight().size / 2 }

test "no drag, zoom or resize takes the middle of the stage out of the unzoomed view" (
  moves: List<Move>,
) {
  var moved = camera()
  for move in moves {
    match move {
      :pan_and_zoom(dx, dy, zoom) => moved.follow(Motion {
        x: 100.0,
        y: 500.0,
        dx: F64(dx),
        dy: F64(dy),
        scale: F64(zoom) / 20 + 0.1,
      })
      :resize(width, height) => moved.resize(vec2(F32(width), F32(height)))
    }

    whole = Camera { stage: moved.stage, sea: moved.sea }.sight()
    middle = (middle_of(moved) - whole.top_left) / whole.size
    expect -0.001 <= middle.x <= 1.001 and -0.001 <= middle.y <= 1.001
    expect 1 <= moved.placement.scale <= 8
  }
}

test "a resize keeps the same part of the sea in the middle" (
  x: u8,
  y: u8,
  width: Side,
  height: Side,
) {
  var zoomed = camera()
  zoomed.follow(Motion { x: 100 + F64(x) * 2, y: 100 + F64(y), scale: 4.0 })
  before = middle_of(zoomed)
  zoomed.resize(vec2(F32(width), F32(height)))
  expect (middle_of(zoomed) - before).length() < 0.01
}

test "a pointer is over the sea just when it's on the stage, and then that place is in sight" (
  x: i16,
  y: i16,
  zoom: u8,
) {
  var zoomed = camera()
  zoomed.follow(Motion { x: 100.0, y: 500.0, scale: F64(zoom) / 20 + 0.1 })
  (left, top) = (F64(x % 1000), F64(y % 1000))
  found = zoomed.place_under(left, top)
  expect (found is not none) == (0 <= left <= 800 and 0 <= top <= 600)
  if found is some(place) {
    seen = (place - zoomed.sight().top_left) / zoomed.sight().size
    expect (seen * zoomed.stage - vec2(F32(left), F32(top))).length() < 0.1
  }
}
