// A ring round each peer that holds the starred tile. The rings lie under the links and the
// mosaics, so they hide neither.
import gpu
import graphics { RenderPass }
import shading { Quad, Vec2, abs, rgb }
import ../world { World }
import ./lens { Lens }
import ./shapes { coverage }

// This is the star's color, which no tile, halo or mark has.
const lime = rgb(0.2, 1, 0.1)

// It just clears the corners of a mosaic's frame.
pub const radius: F32 = 0.48
const widest: F32 = 0.12

pub fn draw(edit pass: RenderPass, world: World, lens: Lens) {
  pass.draw_quads(
    gpu.Buffer.of(world.swarm.star_holders().map(id => world.places[id])),
    :alpha,
    place => Quad.square(place, radius + widest / 2 + lens.pixel),
    (pixel, place) => lime.with_alpha(coverage_at(pixel.position_2d() - place, lens)),
  )
}

// How much of a pixel a ring about the origin covers. From afar it's thicker, or it would fade
// away.
pub fn coverage_at(at: Vec2, lens: Lens) -> F32 {
  width = (lens.css_pixel * 1.5).clamp(0.05, widest)
  coverage(abs(at.length() - radius) - width / 2, lens.pixel)
}
