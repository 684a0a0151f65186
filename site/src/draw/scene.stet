// Draws the stage, from the bottom up.
import browser
import graphics { Frame, Texture }
import shading { Camera2d, black }
import ../world { World }
import ./lens { Lens }
import ./mosaics

pub fn draw(
  canvas: HTMLCanvasElement,
  world: World,
  picture: Texture,
  sight: Camera2d,
  seconds: F32,
) {
  frame = Frame(canvas)
  lens = Lens { pixel: sight.size.y / F32(frame.height), seconds }
  frame.render_to_screen(black, (edit pass) => {
    pass.camera = sight
    mosaics.draw(edit pass, world, picture, lens)
  })
}
