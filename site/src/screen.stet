// The canvas and the GPU, and the frame that's drawn with them.
import browser
import gpu
import graphics { Texture }
import ./controls
import ./draw/atlas
import ./draw/marks
import ./draw/scene
import ./draw/shot { Shot }
import ./playback { Playback }
import ./rules/world { World }
import ./tools { Target }
import ./touches
import ./viewport

pub var canvas: HTMLCanvasElement? = none

// There's no texture while the GPU is away.
pub var sweets: Texture? = none
pub var lacks_gpu = false

pub fn attach(element: HTMLCanvasElement) { @canvas = element }

// A browser may take its GPU away, as after a long sleep, and then have none for a while.
task find_gpu {
  loop {
    @lacks_gpu = not await gpu.start()
    if not @lacks_gpu {
      @sweets = atlas.create()
      await gpu.lost()
      @sweets = none
    }

    await sleep(2s)
  }
}

pub fn draw(element: HTMLCanvasElement, playback: Playback, texture: Texture) {
  graphics.resize_to_display(element)
  seen = viewport.director.framing.camera(viewport.window)
  shot = Shot { camera: seen, pixel: seen.size.x / F32(element.width), time: playback.time() }
  world = playback.world
  tool = controls.tool
  tool_marks = marks.for_tool(shot, world, tool, controls.brush, controls.hopper, hovered(world))
  scene.draw(element, shot, playback, texture, tool_marks, tool.shows_loops())
}

fn hovered(world: World) -> Target? { controls.tool.target_at(world, try touches.hovered_place()) }
