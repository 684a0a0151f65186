// Shows the link that the viewer's hand is about to make or change.
import graphics { RenderPass }
import shading { white }
import ../gesture { Gesture }
import ../hand { Hand }
import ../world { World }
import ./lens { Lens, amber, red }
import ./links { Line }

pub fn draw(edit pass: RenderPass, world: World, hand: Hand, gesture: Gesture, lens: Lens) {
  var lines = List<Line>()
  if gesture.anchor is some(anchor) and gesture.at is some(at) {
    lines.push(Line { from: world.places[anchor], to: at, color: white.opaque(), radius: 0.035 })
  }

  if hand.link_under(world, gesture.at) is some(link) {
    color = (if hand.tool == :cut { red } else { amber }).with_alpha(0.5)
    lines.push(Line { from: world.places[link.a], to: world.places[link.b], color, radius: 0.09 })
  }

  links.draw_lines(edit pass, lines, lens)
}
