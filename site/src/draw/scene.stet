// Draws the world, from the floor upward.
import browser
import graphics { Frame, Texture }
import shading { black }
import ../playback { Playback }
import ./arms
import ./belts
import ./cartons
import ./claims
import ./ground
import ./machines
import ./parcels
import ./parts
import ./shot { Shot }

pub fn draw(
  canvas: HTMLCanvasElement,
  shot: Shot,
  playback: Playback,
  sweets: Texture,
  marks: [parts.Part],
  shows_loops: Bool,
) {
  world = playback.world
  pixel_width = shot.pixel
  Frame.new(canvas).render_to_screen(black, (edit pass) => {
    pass.camera = shot.camera
    pass.fill(pixel => ground.color_at(pixel.position_2d(), pixel_width))
    belts.draw(edit pass, shot, world.factory, playback.swings, sweets, shows_loops)
    parts.draw(edit pass, shot, claims.on_chocolates(shot.time, world.factory, playback.swings))
    parts.draw(edit pass, shot, machines.below_cartons(shot.time, world.factory))
    cartons.draw_at_rest(edit pass, shot, world, playback.wipes, sweets)
    parts.draw(edit pass, shot, claims.on_hollows(shot.time, world.factory))
    parts.draw(edit pass, shot, machines.above_cartons(shot.time, world.hoppers.recipes))
    arms.draw(edit pass, shot, world, sweets)
    parts.draw(edit pass, shot, parcels.leaving(shot.time, world.shipments))
    cartons.draw_over_parcels(edit pass, shot, world, playback.wipes, sweets)
    parts.draw(edit pass, shot, marks)
  })
}
