// Paints the picture, a boat at sunset. It's bold and bright, since it has to be read at the size
// of a fingernail, beside gaps that are dark.
import graphics { Sampler, Texture }
import shading { Rgb, Vec2, abs, exp, noise, rgb, sin, smoothstep, transparent, vec2 }
import ./shapes { circle, ellipse, paint, triangle }

const side = 768

pub fn texture() -> Texture {
  graphics.create_texture_by_drawing(
    side,
    side,
    transparent,
    (edit pass) => pass.fill(pixel => color_at(pixel.uv)),
    sampler: Sampler { repeats: false },
  )
}

fn color_at(at: Vec2) -> Rgb {
  (sun, horizon) = (vec2(0.68, 0.42), F32(0.66))
  clouds = noise(at * vec2(3, 16)) * 0.1
  var color = rgb(0.2, 0.08, 0.55)
    .mix(rgb(0.95, 0.12, 0.26), smoothstep(0, 0.42, at.y + clouds + (at.x - 0.5) * 0.25))
    .mix(rgb(1, 0.5, 0.06), smoothstep(0.3, 0.68, at.y + clouds))
  color += rgb(0.5, 0.25, 0.02) * exp(-(at - sun).length() * 5)
  paint(edit color, rgb(1, 0.85, 0.3), circle(at, sun, 0.17))

  swell = noise(vec2(at.x * 9, at.y * 60))
  water = rgb(0.02, 0.5, 0.55).mix(rgb(0.02, 0.12, 0.5), smoothstep(0.62, 1.1, at.y + swell * 0.1))
  glitter = smoothstep(0.16, 0.1, abs(at.x - sun.x) + swell * 0.2 - 0.08 + (at.y - horizon) * 0.2)
  paint(edit color, water.mix(rgb(1, 0.65, 0.2), glitter), horizon - at.y)

  paint(
    edit color,
    rgb(1, 0.95, 0.88),
    triangle(at, vec2(0.33, 0.17), vec2(0.55, 0.72), vec2(0.33, 0.72)),
  )
  paint(
    edit color,
    rgb(0.85, 0.68, 0.75),
    triangle(at, vec2(0.31, 0.27), vec2(0.31, 0.72), vec2(0.11, 0.72)),
  )
  hull = max(ellipse(at, vec2(0.33, 0.73), vec2(0.24, 0.11)), 0.745 - at.y)
  paint(edit color, rgb(0.3, 0.02, 0.08), max(hull, at.y - 0.825 + sin(at.x * 60) * 0.004))
  color
}
