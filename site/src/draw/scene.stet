// Draws the stage, from the bottom up.
import browser
import graphics { Frame, Texture }
import shading { Camera2d, black }
import ../gesture { Gesture }
import ../hand { Hand }
import ../world { World }
import ./lens { Lens }
import ./links
import ./mosaics { Marks }
import ./parcels
import ./pointer
import ./rings
import ./sea

// All that a frame shows besides the world. `lead` is the part of a tick since the last one.
pub data Scene {
  picture: Texture,
  sight: Camera2d,
  marks: Marks,
  hand: Hand,
  gesture: Gesture,
  seconds: F32,
  lead: F32,
}

pub fn Scene.draw(self, canvas: HTMLCanvasElement, world: World) {
  var frame = Frame(canvas)
  lens = Lens {
    pixel: @sight.size.y / F32(frame.height),
    css_pixel: @sight.size.y / F32(max(canvas.client_height, 1)),
    seconds: @seconds,
  }

  heights = sea.survey(edit frame, world, @sight)
  frame.render_to_screen(black, (edit pass) => {
    pass.camera = @sight
    sea.draw(edit pass, heights, lens)
    rings.draw(edit pass, world, lens)
    links.draw(edit pass, world, lens)
    pointer.draw(edit pass, world, @hand, @gesture, lens)
    mosaics.draw(edit pass, world, @marks, @picture, lens)
    parcels.draw(edit pass, world, @picture, lens, @lead)
  })
}

pub fn draw_portrait(canvas: HTMLCanvasElement, picture: Texture) {
  graphics.resize_to_display(canvas)
  Frame(canvas).render_to_screen(black, (edit pass) => {
    pass.fill(pixel => pixel.sample(picture, pixel.uv).rgb())
  })
}
