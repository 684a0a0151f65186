// The links. One is lit while it carries a tile, and is amber and pinched while it's throttled.
import gpu
import graphics { RenderPass }
import shading { Quad, Rgba, Vec2, rgba, smoothstep }
import ../rules/lane { PeerId }
import ../rules/peer { Peer }
import ../world { World }
import ./lens { Lens, amber, ice }
import ./shapes { coverage, segment }

pub data Line { from: Vec2, to: Vec2, color: Rgba, radius: F32, pinch: F32 = 0 }

pub fn draw(edit pass: RenderPass, world: World, lens: Lens) {
  peers = world.swarm.peers
  lines = world.swarm.links().map(link => {
    (from, to) = (world.places[link.a], world.places[link.b])
    is_lit = uses_link_to(peers[link.a], link.b) or uses_link_to(peers[link.b], link.a)
    color = if is_lit { ice.with_alpha(0.45) } else { rgba(0.09, 0.17, 0.22, 1) }

    // A bridge is drawn thicker than a street.
    radius = 0.013 + 0.02 * smoothstep(1.2, 1.6, (to - from).length())
    if link.is_throttled {
      Line { from, to, color: amber.opaque(), radius: 0.06, pinch: 0.04 }
    } else {
      Line { from, to, color, radius }
    }
  })

  draw_lines(edit pass, lines, lens)
}

// Whether the peer is sending a tile to this neighbor, or has one crossing from it.
fn uses_link_to(member: Peer, neighbor: PeerId) -> Bool {
  member.lanes.any(lane => lane.to == neighbor and lane.upload is not none)
    or member.arriving.any(parcel => parcel.from == neighbor)
}

pub fn draw_lines(edit pass: RenderPass, lines: [Line], lens: Lens) {
  pass.draw_quads(
    gpu.Buffer.of(lines),
    :alpha,
    line => Quad.stroke(line.from, line.to, line.radius + lens.pixel),
    (pixel, line) => {
      at = pixel.position_2d()
      waist = line.pinch * smoothstep(0.25, 0, (at - line.from.mix(line.to, 0.5)).length())
      covered = coverage(segment(at, line.from, line.to) - line.radius + waist, lens.pixel)
      line.color.rgb().with_alpha(line.color.a * covered)
    },
  )
}
