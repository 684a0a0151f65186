import ./world { is_within_horizon }

fn camera() -> Camera { Camera { stage: vec2(800, 600), sea: vec2(24, 16) } }

test "a drag keeps the same place under the pointer" {
  var panned = camera()
  panned.follow(Motion { x: 400.0, y: 300.0, scale: 2.0 })
  held = panned.place_at(Pixel { x: 300.0, y: 200.0 })
  panned.follow(Motion { x: 380.0, y: 150.0, dx: 80.0, dy: -50.0 })
  expect (panned.place_at(Pixel { x: 380.0, y: 150.0 }) - held).length() < 0.001
}

type Side = Int where 100 <= it <= 4000
type Move = pan_and_zoom(i16, i16, u8) | resize(Side, Side)

fn zoom_of(zoom: u8) -> F64 { F64(zoom) / 20 + 0.1 }

fn Camera.make(edit self, move: Move) {
  match move {
    :pan_and_zoom(dx, dy, zoom) =>
      @follow(Motion { x: 100.0, y: 500.0, dx: F64(dx), dy: F64(dy), scale: zoom_of(zoom) })
    :resize(width, height) => @resize(vec2(F32(width), F32(height)))
  }
}

fn middle_of(camera: Camera) -> Vec2 { camera.sight().top_left + camera.sight().size / 2 }

test "no drag, zoom or resize takes the middle of the stage out of the unzoomed view" (
  moves: List<Move>,
) {
  var moved = camera()
  for move in moves {
    moved.make(move)
    whole = Camera { stage: moved.stage, sea: moved.sea }.sight()
    middle = (middle_of(moved) - whole.top_left) / whole.size
    expect -0.001 <= middle.x <= 1.001 and -0.001 <= middle.y <= 1.001
    expect 1 <= moved.placement.scale <= 8
  }
}

test "a resize keeps the same part of the sea in the middle" (
  x: u8,
  y: u8,
  width: Side,
  height: Side,
) {
  var zoomed = camera()
  zoomed.follow(Motion { x: 100 + F64(x) * 2, y: 100 + F64(y), scale: 4.0 })
  before = middle_of(zoomed)
  zoomed.resize(vec2(F32(width), F32(height)))
  expect (middle_of(zoomed) - before).length() < 0.01
}

test "a pointer is over the sea just when it's on the stage, and then that place is in sight" (
  x: i16,
  y: i16,
  zoom: u8,
) {
  var zoomed = camera()
  zoomed.follow(Motion { x: 100.0, y: 500.0, scale: F64(zoom) / 20 + 0.1 })
  (left, top) = (F64(x % 1000), F64(y % 1000))
  found = zoomed.place_under(Pixel { x: left, y: top })
  expect (found is not none) == (0 <= left <= 800 and 0 <= top <= 600)
  if found is some(place) {
    seen = (place - zoomed.sight().top_left) / zoomed.sight().size
    expect (seen * zoomed.stage - vec2(F32(left), F32(top))).length() < 0.1
  }
}

// ## Keeping every peer in sight

// Positions are 255ths of the stage.
type Step = steer(Move) | zoom_out | zoom_in_and_back(u8) | place(u8, u8)

// An F32 has about seven digits.
fn rounding_at(place: Vec2) -> F32 { 0.001 + place.max_abs_component() / 1_000_000 }

fn Camera.shows(self, place: Vec2, border: F32) -> Bool {
  from_middle = (place - middle_of(self)).abs() + border - rounding_at(place)
  from_middle.x <= @sight().size.x / 2 and from_middle.y <= @sight().size.y / 2
}

// Zooms all the way in, and drags the place to the middle of the stage. A long drag is rounded, so
// it's corrected by more.
fn expect_within_reach(camera: Camera, place: Vec2) {
  var closest = copy camera
  closest.follow(Motion { x: 0.0, y: 0.0, scale: 1e30 })
  size = Camera(camera.stage, camera.sea).sight().size / 8
  for _ in 0..3 {
    drag = ((middle_of(closest) - place) / size * camera.stage).to_f64()
    closest.follow(Motion { x: 0.0, y: 0.0, dx: drag.x, dy: drag.y })
  }

  expect closest.placement.scale == 8
  expect (middle_of(closest) - place).length() < rounding_at(place)
}

test "every peer is in a view that isn't zoomed in, and within reach of one that is" (
  steps: List<Step>,
) {
  var moved = camera(), is_zoomed_out = true
  var peers: List<Vec2> = [vec2(0, 0), moved.sea]
  for step in steps {
    match step {
      :steer(move) => {
        moved.make(move)
        if move is :pan_and_zoom(_, _, zoom) and zoom_of(zoom) > 1 { is_zoomed_out = false }
      }
      :zoom_out => {
        moved.follow(Motion { x: 0.0, y: 0.0, scale: 1e-30 })
        is_zoomed_out = true
        expect peers.all(peer => moved.shows(peer, 0.5))
      }
      :zoom_in_and_back(zoom) => for scale in [1 + F64(zoom) / 99, 1 / (1 + F64(zoom) / 99)] {
        moved.follow(Motion { x: 100.0, y: 50.0, scale })
      }
      :place(x, y) => {
        before = moved.sight()
        place = moved.place_at(moved.stage.to_f64() * Pixel { x: F64(x), y: F64(y) } / 255)
        if is_within_horizon(place) { peers.push(place) }
        moved.make_room_for(peers)
        expect moved.sight() == before

        // An arrow key steers by nothing, which mustn't bring a jump either.
        moved.follow(Motion { x: 0.0, y: 0.0 })
        expect (moved.sight().top_left - before.top_left).length() < rounding_at(before.top_left)
      }
    }

    expect not is_zoomed_out or peers.all(peer => moved.shows(peer, 0))
    for peer in peers { expect_within_reach(moved, peer) }
  }
}

test "with no newcomer, the widest view just fits the sea and its margin" (moves: List<Move>) {
  var moved = camera()
  for move in moves { moved.make(move) }
  moved.follow(Motion { x: 0.0, y: 0.0, scale: 0.01 })
  spare = moved.sight().size - vec2(25.1, 17.1)
  expect min(spare.x, spare.y).abs() < 0.001
  expect (middle_of(moved) - vec2(12, 8)).length() < 0.001
}
