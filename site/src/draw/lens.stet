// What all of the stage's shaders share.
import graphics { Texture }
import shading { Rgb, Vec2, log2, rgb, vec2 }
import ../rules/tiles

pub const gold = rgb(1, 0.68, 0.16)
pub const amber = rgb(1, 0.33, 0.04)
pub const red = rgb(1, 0.04, 0.07)
pub const ice = rgb(0.45, 0.85, 1)

// `pixel` is the width of one of the screen's pixels, in the world's units. A phone has several of
// those to a `css_pixel`.
pub data Lens { pixel: F32, css_pixel: F32, seconds: F32 }

// A tile's column and row.
pub fn cell_of(tile: Int) -> Vec2 { vec2(F32(tile % tiles.per_side), F32(tile / tiles.per_side)) }

// The picture's color at `uv`, when the whole of it would be this many pixels wide.
pub fn picture_color(picture: Texture, uv: Vec2, pixels_wide: F32) -> Rgb {
  picture.sample(uv, mip_level: max(log2(F32(picture.width) / pixels_wide) - 0.4, 0)).rgb()
}
