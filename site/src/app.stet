// The page: it runs the world 60 ticks a second, and draws it on each frame.
import browser
import gpu
import graphics
import shading { Camera2d, vec2 }
import ./draw/atlas
import ./draw/scene
import ./draw/shot { Shot }
import ./rules/world { World }

var screen: HTMLCanvasElement? = none
var has_gpu: Bool? = none

// A browser may take its GPU away, as after a long sleep, and then have none for a while.
task find_gpu {
  loop {
    @has_gpu = await gpu.start()
    if @has_gpu == true {
      await gpu.lost()
      @has_gpu = none
    }

    await sleep(2s)
  }
}

task play {
  run while @has_gpu == true and @screen is some(canvas)

  var world = World(1)
  sweets = atlas.create()
  loop {
    _ = await Window.next_frame()
    world.run(1)
    graphics.resize_to_display(canvas)
    size = vec2(F32(canvas.width), F32(canvas.height)) * 6
    camera = Camera2d { top_left: vec2(0, 2000), size }
    scene.draw(
      canvas,
      Shot { camera, pixel: 6, now: world.factory.now, fraction: 0 },
      world,
      sweets,
    )
  }
}

view Page() {
  <main>
    <canvas role="img" aria-label="Belts of chocolates" on.mount={@screen = element}></canvas>
    if @has_gpu == false { <p>"This page needs WebGPU."</p> }
  </main>
}
