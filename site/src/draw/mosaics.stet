// Each peer is drawn as a framed mosaic of the tiles that it holds.
import gpu
import graphics { RenderPass, Texture }
import shading { Quad, Rgb, Rgba, Vec2, black, exp, floor, rgb, smoothstep }
import ../rules/lane { PeerId }
import ../rules/peer { Peer }
import ../rules/tile_bits { TileBits }
import ../rules/tiles
import ../world { World }
import ./lens { Lens, cell_of, gold, ice, picture_color, red }
import ./rings
import ./shapes { coverage, paint, square }

// These are in the world's units.
pub const side = 0.6
pub const tile_side: F32 = side / F32(tiles.per_side)
const frame_edge = side / 2 + 0.045

const backing = rgb(0.004, 0.007, 0.014)
const empty_slot = rgb(0.014, 0.024, 0.042)

// What the mosaics point out to the viewer. Besides the peer that Look has tapped, the one under
// the pointer and the one that a link is being drawn from are marked for the while.
pub data Marks { extinct: TileBits, marked: List<PeerId> }

data Mosaic { at: Vec2, held: TileBits, frame: Rgb, halo: F32, is_complete: Bool, has_ring: Bool }

// The middle of a tile's slot, from the middle of its mosaic.
pub fn slot_of(tile: Int) -> Vec2 { (cell_of(tile) + 0.5) * tile_side - side / 2 }

pub fn draw(edit pass: RenderPass, world: World, marks: Marks, picture: Texture, lens: Lens) {
  var mosaics = List<Mosaic>()
  for id, member in world.swarm.peers {
    if member.is_present {
      mosaics.push(Mosaic.of(member, world.places[id], marks.marked.has(id), world.swarm.star))
    }
  }

  extinct = marks.extinct
  pass.draw_quads(
    gpu.Buffer.of(mosaics),
    :alpha,
    mosaic => Quad.square(mosaic.at, 0.46 + mosaic.halo * 0.5),
    (pixel, mosaic) => mosaic.color_at(pixel.position_2d() - mosaic.at, extinct, picture, lens),
  )
}

// A frame's color, and the strength of its halo.
table frame_for(is_marked: Bool, is_source: Bool, is_complete: Bool) -> (Rgb, F32) {
  true | _    | _    => (ice, 1)
  _    | true | _    => (gold, 1)
  _    | _    | true => (rgb(0.75, 0.72, 0.62), 0)
  _    | _    | _    => (rgb(0.05, 0.11, 0.16), 0)
}

fn Mosaic.of(member: Peer, at: Vec2, is_marked: Bool, star: tiles.Tile?) -> Mosaic {
  claim every tile: tiles.Tile { result.held.has(tile) == member.holds[tile] }

  is_complete = member.tile_count() == tiles.count
  (frame, halo) = frame_for(is_marked, member.is_source, is_complete)
  Mosaic {
    at,
    held: TileBits.of(tile => member.holds[tile]),
    frame,
    halo,
    is_complete,
    has_ring: member.holds_star(star),
  }
}

fn Mosaic.color_at(self, at: Vec2, extinct: TileBits, picture: Texture, lens: Lens) -> Rgba {
  edge = square(at, frame_edge, 0.06)
  var color = @frame
  paint(edit color, backing, edge + 0.02 + @halo * 0.012, pixel_size: lens.pixel)
  paint(
    edit color,
    @tile_color(at, extinct, picture, lens),
    square(at, side / 2, 0.02),
    pixel_size: lens.pixel,
  )

  // Outside the frame there's a shadow, or else a halo. Either lets the peer's ring show through.
  inside = coverage(edge, lens.pixel)
  var aura = exp(-max(edge, 0) * (30 - @halo * 22)) * 0.55 * smoothstep(0.95, 0.4, at.length())
  if @has_ring { aura *= 1 - rings.coverage_at(at, lens) }
  black.mix(@frame, @halo).mix(color, inside).with_alpha(max(inside, aura))
}

fn Mosaic.tile_color(self, at: Vec2, extinct: TileBits, picture: Texture, lens: Lens) -> Rgb {
  uv = at / side + 0.5
  cell = (uv * F32(tiles.per_side)).map(floor)
  tile = (cell.y * F32(tiles.per_side) + cell.x).to_int_clamped(0, tiles.count - 1)
  in_tile = uv * F32(tiles.per_side) - cell - 0.5
  var color = if @held.has(tile) {
    picture_color(picture, uv, side / lens.pixel)
  } else {
    empty_slot
  }

  // The seams close when the picture is whole. From afar they fade, or they'd shimmer.
  blur = lens.pixel / tile_side
  seam = coverage(-square(in_tile, 0.47, 0.1), blur) * min(0.1 / blur, 1)
  if extinct.has(tile) {
    paint(edit color, red * 0.7, shapes.cross(in_tile, 0.25) - 0.06, pixel_size: blur)
  }

  if not @is_complete { color = color.mix(backing, seam) }
  color
}
