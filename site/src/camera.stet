// Which part of the sea the stage shows.
import shading { Camera2d, Vec2, vec2 }
import vectors
import extra/gestures { Motion, Placement }

const margin = 1.1
const closest_scale = 8.0

// Zooming in and back out may leave an overhang this small, which doesn't count as zoomed in.
const rounding_error = 0.0001

// A position from the stage's top left corner.
pub type Pixel = vectors.Vec2<F64>

// `stage` is in CSS pixels, and `sea` is in the world's units. `spread` is the size of a box about
// the sea's middle, which holds every place where a peer has stood. `placement` pans and zooms, and
// at a scale of 1 the sea just fits the stage.
pub type Camera {
  pub readonly stage: Vec2,
  sea: Vec2,
  spread: Vec2 = vec2(0, 0),
  pub readonly placement: Placement = Placement {},
}

pub fn Camera.new(stage: Vec2, sea: Vec2) -> Camera { Camera { stage, sea } }

// This leaves the view where it is, and only lets it go farther.
pub fn Camera.make_room_for(edit self, places: [Vec2]) {
  claim identical(self, Camera { ..old self, spread: @spread })

  for place in places { @spread = @spread.max((place - @sea / 2).abs() * 2) }
}

// The place on the sea that's under the pointer. A drag can leave the stage, and then there's none.
pub fn Camera.place_under(self, pixel: Pixel) -> Vec2? {
  is_on_stage = 0 <= pixel.x <= F64(@stage.x) and 0 <= pixel.y <= F64(@stage.y)
  if is_on_stage { @place_at(pixel) } else { none }
}

// The ends on the sea of as much of a straight move as is on the stage.
pub fn Camera.path_under(self, from: Pixel, to: Pixel) -> (Vec2, Vec2)? {
  // These are fractions of the move.
  var enters = 0.0, leaves = 1.0
  for (start, end, size) in [(from.x, to.x, F64(@stage.x)), (from.y, to.y, F64(@stage.y))] {
    if max(start, end) < 0 or min(start, end) > size { return none }
    if start == end { continue }
    enters = max(enters, (start.clamp(0.0, size) - start) / (end - start))
    leaves = min(leaves, (end.clamp(0.0, size) - start) / (end - start))
  }

  if enters > leaves { return none }
  (@place_at(from.mix(to, enters)), @place_at(from.mix(to, leaves)))
}

fn Camera.place_at(self, pixel: Pixel) -> Vec2 {
  (fitted_x, fitted_y) = @placement.point_under(pixel.x, pixel.y)
  @sea / 2 + (vec2(F32(fitted_x), F32(fitted_y)) - @stage / 2) * @units_per_pixel()
}

// This is at a scale of 1.
fn Camera.units_per_pixel(self) -> F32 { ((@sea + margin) / @stage).max_abs_component() }

// The scale at which the stage holds both the sea and a box of this size.
fn Camera.scale_to_fit(self, box: Vec2) -> F64 {
  F64(@units_per_pixel() / max((box / @stage).max_abs_component(), @units_per_pixel()))
}

fn Camera.widest_scale(self) -> F64 { @scale_to_fit(@spread + margin) }

// How much too large the sea and its peers are for the stage, in stages. It's 0 if they all fit.
fn Camera.overhang(self) -> F64 { max(@placement.scale / @scale_to_fit(@spread) - 1, 0.0) }

pub fn Camera.sight(self) -> Camera2d {
  top_left = @place_at(Pixel { x: 0.0, y: 0.0 })
  Camera2d { top_left, size: @place_at(@stage.to_f64()) - top_left }
}

// Zooms and pans, but never so far that the swarm is lost from sight.
pub fn Camera.follow(edit self, motion: Motion) {
  @placement.follow(motion, min_scale: @widest_scale(), max_scale: closest_scale)

  // This placement, in stages, would put the sea's middle in the middle of the stage.
  centered = (1 - @placement.scale) / 2
  (low, high) = (centered - @longest_pan(), centered + @longest_pan())
  @placement.x = @placement.x.clamp(F64(@stage.x) * low, F64(@stage.x) * high)
  @placement.y = @placement.y.clamp(F64(@stage.y) * low, F64(@stage.y) * high)
}

// How far the viewer can pan from the sea's middle, in stages. A view that shows everything can't
// be panned at all.
fn Camera.longest_pan(self) -> F64 {
  // This brings the outermost peers into sight.
  to_the_edge = @overhang() / 2

  // Up to half a stage more brings them toward the middle. It grows from nothing with the overhang,
  // so zooming out glides back to the centered view.
  past_the_edge = min(@overhang(), min(@placement.scale, 1.0) / 2)
  to_the_edge + past_the_edge
}

// A view that's zoomed in keeps its scale and its middle. Any other goes on showing every peer.
pub fn Camera.resize(edit self, stage: Vec2) {
  if stage == @stage { return }
  (middle, was_zoomed_in) = (@middle(), @overhang() > rounding_error)
  @stage = stage
  if not was_zoomed_in { @placement.scale = @widest_scale() }

  // The placement is in pixels, so it has to move for the same place to stay in the middle.
  drift = ((@middle() - middle) / @units_per_pixel()).to_f64() * @placement.scale
  @follow(Motion { x: 0.0, y: 0.0, dx: drift.x, dy: drift.y })
}

fn Camera.middle(self) -> Vec2 { @place_at(@stage.to_f64() / 2) }
