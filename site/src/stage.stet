// The page's state, and the task that runs the world and draws it.
import browser
import gpu
import graphics { Texture }
import shading { Vec2, vec2 }
import extra/gestures { Motion }
import ./camera { Framing }
import ./director { Cue, Director, cue_for_belts, half_fitted_for }
import ./draw/atlas
import ./draw/marks
import ./draw/scene
import ./draw/shot { Shot }
import ./halves { Half }
import ./keeper
import ./playback { Playback }
import ./rules/design { Design }
import ./rules/display
import ./rules/floor { Point }
import ./rules/hoppers { HopperId }
import ./rules/ledger { Ledger }
import ./rules/recipe
import ./rules/report { LineReport }
import ./rules/world { World }
import ./tools { Adjustment, Brush, Target, Tool }

// The figures change too fast to read if they're counted on every frame.
const ms_between_counts = 250.0

pub table Speed | label: Str | rate: F64 {
  slow          | "¼×"       | 0.25
  normal        | "1×"       | 1.0
  fast          | "4×"       | 4.0
}

type Touch = tap(Tool, Point) | stroke(from: Point, to: Point) | lift | adjust(HopperId, Adjustment)

// Start over begins the next shift.
var shift = 1
var screen: HTMLCanvasElement? = none
var sweets: Texture? = none
pub var lacks_gpu = false
pub var is_paused = prefers_stillness()
pub var speed = Speed.normal
pub var ledger = Ledger {}
pub var arm_count = 0
pub var lines: List<LineReport> = []
pub var shows_report = false

// A small window folds some controls away. They come out in place of the report and the tool's
// panel, and go back when the viewer asks to see something.
pub var is_unfolded = false
pub var tool = Tool.look
pub var brush = Brush {}
pub var hopper: HopperId = 0
var recipes = [recipe.opening; hoppers.count]
pub live chosen_recipe = @recipes[@hopper]
var pointer: Vec2? = none
var touches: List<Touch> = []
var is_painting = false
var window = vec2(1280, 800)
var director = Director(not prefers_stillness())
pub live is_touring = @director.is_touring()
pub live is_left_of_middle = @director.framing.middle.x < camera.everything.middle.x

fn prefers_stillness() -> Bool { Window.matches_media("(prefers-reduced-motion: reduce)") }

pub fn attach(canvas: HTMLCanvasElement) { @screen = canvas }

pub fn toggle_pause() {
  @is_paused = not @is_paused
  if @is_touring { @director.hold() }
}

pub fn toggle_report() { (@shows_report, @is_unfolded) = (not @shows_report, false) }

pub fn toggle_fold() { (@is_unfolded, @shows_report) = (not @is_unfolded, false) }

pub fn set_speed(chosen: Speed) { (@speed, @is_paused) = (chosen, false) }

pub fn choose_tool(chosen: Tool) {
  @tool = chosen
  direct(@director.cue_for(chosen, @window))
}

pub fn show_belts() { direct(cue_for_belts(@tool)) }

fn direct(cue: Cue) {
  @is_unfolded = false
  match cue {
    :carry_on => {}
    :hold => @director.hold()
    :tour => @director.start_tour()
    :show(subject) => @director.cut_to(subject)
    :fit(half) => show_between_controls(half)
  }
}

action show_between_controls(half: Half) {
  restart if running

  // The tool's panel has to be drawn before the room that it leaves can be measured.
  await next_draw()
  @director.fit_to(between_controls(half))
}

// The room changes when a phone is turned, or a notice comes or goes.
task keep_between_controls {
  run while not @is_unfolded
  restart on @window, keeper.trouble

  await next_draw()
  if half_fitted_for(@tool) is some(half) { @director.refit(between_controls(half)) }
}

fn between_controls(half: Half) -> Framing {
  top = F32(document.element("header.bar").get_bounding_client_rect().bottom)
  bottom = F32(document.element("footer.bar").get_bounding_client_rect().top)
  camera.between(half, top, bottom, window_size())
}

pub fn choose_brush(chosen: Brush) { @brush = chosen }

pub fn step_hopper(step: Int) { @hopper = (@hopper + step).floor_mod(hoppers.count) }

pub fn adjust_hopper(adjustment: Adjustment) { @touches.push(:adjust(@hopper, adjustment)) }

pub fn hover(pixel: Vec2?) { @pointer = pixel }

pub fn tap(pixel: Vec2) { @touches.push(:tap(@tool, place_under(pixel))) }

// A gesture paints if it starts on the display with a brush in hand, and only until another finger
// lands or it moves the camera. Otherwise it moves the camera.
pub fn begin_gesture(pixel: Vec2) {
  @is_painting = @tool == :paint and display.covers(place_under(pixel))
}

pub fn stop_painting() { @is_painting = false }

pub fn drag(motion: Motion) {
  if @is_painting {
    to = vec2(F32(motion.x), F32(motion.y))
    @touches.push(:stroke(place_under(to - vec2(F32(motion.dx), F32(motion.dy))), place_under(to)))
  } else {
    move_camera(motion)
  }
}

// Call this when a pointer is lifted or lost, since that ends any stroke.
pub fn lift(pixel: Vec2, is_tap: Bool) {
  if is_tap and (@is_painting or @tool != :paint) { tap(pixel) } else { @touches.push(:lift) }
}

pub fn move_camera(motion: Motion) {
  stop_painting()
  @director.move_by(motion, @window)
}

pub fn show(framing: Framing) { direct(:show(:still(framing))) }

pub fn toggle_tour() {
  if @is_touring { return @director.hold() }
  (@tool, @is_paused) = (:look, false)
  direct(:tour)
}

// Puts everything back as it is on a first visit.
pub fn start_over() {
  keeper.forget()
  @shift += 1
  (@touches, @is_painting) = ([], false)
  (@tool, @brush, @hopper) = (:look, Brush {}, 0)
  (@shows_report, @is_unfolded) = (false, false)
  (@speed, @is_paused) = (:normal, prefers_stillness())
  @director = Director(not prefers_stillness())
}

// A browser may take its GPU away, as after a long sleep, and then have none for a while.
task find_gpu {
  loop {
    @lacks_gpu = not await gpu.start()
    if not @lacks_gpu {
      @sweets = atlas.create()
      await gpu.lost()
      @sweets = none
    }

    await sleep(2s)
  }
}

// The world has nothing on the GPU, so it just waits while that's away. It's too large to be a var,
// whose every change can be undone, so handlers leave what they want of it in `touches`.
task play {
  run while @screen is some(canvas)
  restart on @shift

  var playback = Playback()
  if @shift == 1 { keeper.restore(edit playback.world) }
  count(playback.world)
  var design = playback.world.design()
  var last_frame = await Window.next_frame(), counted_at = last_frame
  loop {
    now = await Window.next_frame()

    // A hidden tab gets no frames, so the gap is limited.
    seconds = min(now - last_frame, 100.0) / 1000.0
    last_frame = now
    texture = @sweets else continue

    use_tools(edit playback, edit design)
    playback.advance(seconds, if @is_paused { 0.0 } else { @speed.rate })
    if now - counted_at >= ms_between_counts {
      count(playback.world)
      counted_at = now
    }

    measure_window(canvas)
    @director.step(F32(seconds), playback.world.factory, playback.time(), @window)
    draw(canvas, playback, texture)
  }
}

fn count(world: World) {
  @ledger = Ledger.of(world.factory)
  @arm_count = world.crew.posts.count(post => post.is_staffed)
  @lines = report.of_lines(world)
  @recipes = world.hoppers.recipes
}

// `design` is the floor's as of the last tap or finished stroke.
fn use_tools(edit playback: Playback, edit design: Design) {
  if @touches.is_empty() { return }
  for touch in replace(edit @touches, []) {
    match touch {
      :stroke(from, to) => playback.stroke(@brush, from, to)
      :lift => keep_if_changed(playback.world, edit design)
      :adjust(id, adjustment) => {
        adjustment.apply(edit playback.world, id)
        keep_if_changed(playback.world, edit design)
        count(playback.world)
      }
      :tap(used, place) => {
        target = used.target_at(playback.world, place) else continue
        playback.tap(target, @brush)
        keep_if_changed(playback.world, edit design)
        if target is :carton(ride, tile) { @director.cut_to(:carton(ride, tile)) }
        if target is :hopper(id) { @hopper = id }
      }
    }
  }
}

// A touch that changes nothing keeps nothing, so it can't get in another tab's way.
fn keep_if_changed(world: World, edit design: Design) {
  before = replace(edit design, world.design())
  if design != before { keeper.keep(design) }
}

fn hovered(world: World) -> Target? { @tool.target_at(world, place_under(try @pointer)) }

fn place_under(pixel: Vec2) -> Point {
  place = @director.framing.place_under(pixel, @window)
  Point { x: place.x.to_int_clamped(), y: place.y.to_int_clamped() }
}

fn measure_window(canvas: HTMLCanvasElement) {
  graphics.resize_to_display(canvas)
  @window = window_size()
}

fn window_size() -> Vec2 {
  (width, height) = Window.size()
  vec2(F32(max(width, 1)), F32(max(height, 1)))
}

fn draw(canvas: HTMLCanvasElement, playback: Playback, texture: Texture) {
  seen = @director.framing.camera(@window)
  shot = Shot { camera: seen, pixel: seen.size.x / F32(canvas.width), time: playback.time() }
  tool_marks = marks.for_tool(shot, playback.world, @tool, @brush, @hopper, hovered(playback.world))
  scene.draw(canvas, shot, playback, texture, tool_marks, @tool.shows_loops())
}
