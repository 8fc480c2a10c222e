// The frame loop. It gives the viewer's touches to the world, runs it, and has it counted and
// drawn.
import browser
import ./controls
import ./figures
import ./keeper
import ./playback { Playback }
import ./rules/design { Design }
import ./rules/world { World }
import ./screen
import ./touches
import ./viewport

// The figures change too fast to read if they're counted on every frame.
const ms_between_counts = 250.0

// Start over begins the next shift.
var shift = 1

// Puts everything back as it is on a first visit.
pub fn start_over() {
  keeper.forget()
  touches.start_over()
  controls.start_over()
  viewport.start_over()
  @shift += 1
}

// The world has nothing on the GPU, so it just waits while that's away. It's too large to be a var,
// whose every change can be undone, so handlers leave what they want of it with touches.stet.
task play {
  run while screen.canvas is some(canvas)
  restart on @shift

  var playback = Playback()
  if @shift == 1 { keeper.restore(edit playback.world) }
  figures.count(playback.world)
  var design = playback.world.design()
  var last_frame = await Window.next_frame(), counted_at = last_frame
  loop {
    now = await Window.next_frame()

    // A hidden tab gets no frames, so the gap is limited.
    seconds = min(now - last_frame, 100.0) / 1000.0
    last_frame = now
    texture = screen.sweets else continue

    use_tools(edit playback, edit design)
    playback.advance(seconds, if controls.is_paused { 0.0 } else { controls.speed.rate })
    if now - counted_at >= ms_between_counts {
      figures.count(playback.world)
      counted_at = now
    }

    viewport.step(F32(seconds), playback.world.factory, playback.time())
    screen.draw(canvas, playback, texture)
  }
}

// `design` is the floor's as of the last tap or finished stroke.
fn use_tools(edit playback: Playback, edit design: Design) {
  for touch in touches.take_waiting() {
    match touch {
      :stroke(from, to) => playback.stroke(controls.brush, from, to)
      :lift => keep_if_changed(playback.world, edit design)
      :adjust(id, adjustment) => {
        adjustment.apply(edit playback.world, id)
        keep_if_changed(playback.world, edit design)
        figures.count(playback.world)
      }
      :tap(used, place) => {
        target = used.target_at(playback.world, place) else continue
        playback.tap(target, controls.brush)
        keep_if_changed(playback.world, edit design)
        if target is :carton(ride, tile) { viewport.follow(:show(:carton(ride, tile))) }
        if target is :hopper(id) { controls.choose_hopper(id) }
      }
    }
  }
}

// A touch that changes nothing keeps nothing, so it can't get in another tab's way.
fn keep_if_changed(world: World, edit design: Design) {
  before = replace(edit design, world.design())
  if design != before { keeper.keep(design) }
}
