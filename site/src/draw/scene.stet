// Draws the world, from the floor upward.
import browser
import graphics { Frame, Texture }
import shading { black }
import ../rules/world { World }
import ./belts
import ./ground
import ./shot { Shot }

pub fn draw(canvas: HTMLCanvasElement, shot: Shot, world: World, sweets: Texture) {
  pixel_width = shot.pixel
  Frame.new(canvas).render_to_screen(black, (edit pass) => {
    pass.camera = shot.camera
    pass.fill(pixel => ground.color_at(pixel.position_2d(), pixel_width))
    belts.draw(edit pass, shot, world.factory, sweets)
  })
}
