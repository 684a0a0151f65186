// Which part of the sea the stage shows.
import shading { Camera2d, Vec2, vec2 }
import extra/gestures { Motion, Placement }

const margin = 1.1
const closest_zoom = 8.0

// `stage` is in CSS pixels, and `sea` is in the world's units. The whole sea is fitted to the stage
// first, and `placement` then pans and zooms that.
pub type Camera {
  pub readonly stage: Vec2,
  sea: Vec2,
  pub readonly placement: Placement = Placement {},
}

pub fn Camera.new(stage: Vec2, sea: Vec2) -> Camera { Camera { stage, sea } }

// The place on the sea that's under the pointer. A drag can leave the stage, and then there's none.
pub fn Camera.place_under(self, x: F64, y: F64) -> Vec2? {
  if 0 <= x <= F64(@stage.x) and 0 <= y <= F64(@stage.y) { @place_at(x, y) } else { none }
}

fn Camera.place_at(self, x: F64, y: F64) -> Vec2 {
  (fitted_x, fitted_y) = @placement.point_under(x, y)
  units_per_pixel = ((@sea + margin) / @stage).max_abs_component()
  @sea / 2 + (vec2(F32(fitted_x), F32(fitted_y)) - @stage / 2) * units_per_pixel
}

pub fn Camera.sight(self) -> Camera2d {
  top_left = @place_at(0, 0)
  Camera2d { top_left, size: @place_at(F64(@stage.x), F64(@stage.y)) - top_left }
}

// The middle of the stage stays over the sea, so the swarm can't be lost from sight.
pub fn Camera.follow(edit self, motion: Motion) {
  @placement.follow(motion, min_scale: 1.0, max_scale: closest_zoom)
  slack = min(@placement.scale - 1, 0.5)
  farthest = 1 - @placement.scale - slack
  @placement.x = @placement.x.clamp(F64(@stage.x) * farthest, F64(@stage.x) * slack)
  @placement.y = @placement.y.clamp(F64(@stage.y) * farthest, F64(@stage.y) * slack)
}

// The placement is in pixels, so it has to move for the same place to stay in the middle.
pub fn Camera.resize(edit self, stage: Vec2) {
  if stage == @stage { return }
  middle = @middle()
  @stage = stage
  drift = ((@middle() - middle) / @sight().size * stage).to_f64()
  @follow(Motion { x: 0.0, y: 0.0, dx: drift.x, dy: drift.y })
}

fn Camera.middle(self) -> Vec2 { @place_at(F64(@stage.x) / 2, F64(@stage.y) / 2) }
