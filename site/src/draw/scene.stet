// Draws the stage, from the bottom up.
import browser
import graphics { Frame, Texture }
import shading { Camera2d, black }
import ../world { World }
import ./lens { Lens }
import ./links
import ./mosaics
import ./parcels
import ./sea

pub fn draw(
  canvas: HTMLCanvasElement,
  world: World,
  picture: Texture,
  sight: Camera2d,
  seconds: F32,
  lead: F32,
) {
  var frame = Frame(canvas)
  lens = Lens { pixel: sight.size.y / F32(frame.height), seconds }
  heights = sea.survey(edit frame, world, sight)
  frame.render_to_screen(black, (edit pass) => {
    pass.camera = sight
    sea.draw(edit pass, heights, lens)
    links.draw(edit pass, world, lens)
    mosaics.draw(edit pass, world, picture, lens)
    parcels.draw(edit pass, world, picture, lens, lead)
  })
}
