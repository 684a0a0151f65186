// The sea and its islands. Land rises wherever peers stand, and turns green as their mosaics fill.
import gpu
import graphics { Frame, RenderPass, Texture }
import shading {
  Camera2d, Quad, Rgb, Rgba, Vec2, abs, fract, noise, rgb, rgba, smoothstep, transparent, vec2,
}
import ../rules/tiles
import ../world { World }
import ./lens { Lens }

const shelf_radius = 2.2
const shore = 0.3

data Mound { at: Vec2, fullness: F32 }

// Red is the land's height, green is that height weighted by fullness, and blue is the sea bed's.
pub fn survey(edit frame: Frame, world: World, sight: Camera2d) -> Texture {
  mounds = world.swarm.present_ids().map(id => Mound {
    at: world.places[id],
    fullness: F32(world.swarm.peers[id].tile_count()) / F32(tiles.count),
  })

  frame.render_to_texture(frame.width / 4 + 1, frame.height / 4 + 1, transparent, (edit pass) => {
    pass.camera = sight
    pass.draw_quads(
      gpu.Buffer.of(mounds),
      :sum,
      mound => Quad.square(mound.at, shelf_radius),
      (pixel, mound) => {
        distance = (pixel.position_2d() - mound.at).length()
        height = smoothstep(1, 0.1, distance)
        rgba(height, height * mound.fullness, smoothstep(shelf_radius, 0, distance), 0)
      },
    )
  })
}

pub fn draw(edit pass: RenderPass, heights: Texture, lens: Lens) {
  pass.fill(pixel => color_at(pixel.position_2d(), pixel.sample(heights, pixel.uv), lens))
}

fn color_at(at: Vec2, ground: Rgba, lens: Lens) -> Rgb {
  swell = noise(at * 0.9 + vec2(lens.seconds * 0.1, 0))
  shallows = smoothstep(0, 2.6, ground.b)
  surf = smoothstep(0.13, 0, abs(fract(ground.b * 1.4 + swell * 0.5 - lens.seconds * 0.1) - 0.5))
  water = rgb(0.002, 0.007, 0.022).mix(rgb(0.003, 0.03, 0.065), shallows)
    * (0.85 + swell * 0.3 + surf * shallows * 0.7)

  height = ground.r * (0.75 + noise(at * 2.3) * 0.5)
  fullness = ground.g / max(ground.r, 0.01)
  inland = rgb(0.012, 0.018, 0.045).mix(rgb(0.006, 0.06, 0.042), fullness)
  beach = rgb(0.05, 0.1, 0.22).mix(rgb(0.14, 0.42, 0.26), fullness)
  land = beach.mix(inland, smoothstep(shore, shore + 0.14, height))
  water.mix(land, smoothstep(shore - lens.pixel * 1.5, shore + lens.pixel * 1.5, height))
}
