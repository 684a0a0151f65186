// The tiles that are on their way. One grows beside its sender as it's uploaded, and then crosses
// the link and settles into its slot.
import gpu
import graphics { RenderPass, Texture }
import shading { Quad, Rgba, Vec2, mix, smoothstep }
import ../rules/lane { Parcel, Upload, blocks_per_tile, crossing_ticks }
import ../rules/tiles
import ../world { World }
import ./lens { Lens, cell_of, picture_color }
import ./mosaics { slot_of, tile_side }
import ./shapes { coverage, square }

const full_side = 0.16
const dock_distance = 0.45

data Loose { at: Vec2, side: F32, cell: Vec2 }

// `lead` is the part of a tick that has passed since the last one.
pub fn draw(edit pass: RenderPass, world: World, picture: Texture, lens: Lens, lead: F32) {
  var loose = List<Loose>()
  for id, member in world.swarm.peers {
    home = world.places[id]
    for lane in member.lanes {
      if lane.upload is some(upload) { loose.push(docked(upload, home, world.places[lane.to])) }
    }

    for parcel in member.arriving {
      loose.push(crossing(parcel, world.places[parcel.from], home, lead))
    }
  }

  pass.draw_quads(
    gpu.Buffer.of(loose),
    :premultiplied,
    tile => Quad.square(tile.at, tile.side * 1.6),
    (pixel, tile) => tile.color_at(pixel.position_2d() - tile.at, picture, lens),
  )
}

pub fn dock(from: Vec2, to: Vec2) -> Vec2 { from + (to - from).normalize_or_zero() * dock_distance }

fn docked(upload: Upload, from: Vec2, to: Vec2) -> Loose {
  side = mix(0.03, full_side, F32(upload.sent) / F32(blocks_per_tile))
  Loose { at: dock(from, to), side, cell: cell_of(upload.tile) }
}

fn crossing(parcel: Parcel, from: Vec2, to: Vec2, lead: F32) -> Loose {
  along = smoothstep(F32(crossing_ticks), -1, F32(parcel.ticks_left) - lead)
  goal = to + slot_of(parcel.tile) * along.powi(3)
  side = mix(full_side, tile_side, along.powi(4))
  Loose { at: dock(from, to).mix(goal, along), side, cell: cell_of(parcel.tile) }
}

fn Loose.color_at(self, at: Vec2, picture: Texture, lens: Lens) -> Rgba {
  across = F32(tiles.per_side)
  face = picture_color(picture, (@cell + 0.5 + at / @side) / across, across * @side / lens.pixel)
  glow = picture_color(picture, (@cell + 0.5) / across, across)
    * smoothstep(@side * 1.6, 0, at.length()).powi(3) * 0.6
  glow.with_alpha(0)
    .mix((face * 1.1 + 0.03).opaque(), coverage(square(at, @side / 2, @side / 8), lens.pixel))
}
