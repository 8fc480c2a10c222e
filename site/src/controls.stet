// What the viewer has chosen with the buttons and keys, and what choosing it does.
import ./camera { Framing }
import ./director { Cue, cue_for_belts, half_fitted_for }
import ./keeper
import ./rules/hoppers { HopperId }
import ./tools { Brush, Tool }
import ./viewport

pub table Speed | label: Str | rate: F64 {
  slow          | "¼×"       | 0.25
  normal        | "1×"       | 1.0
  fast          | "4×"       | 4.0
}

// Just one of these is open at a time. `more` has the controls that a small window folds away.
pub type Drawer = report | more

data Choices {
  is_paused: Bool,
  speed: Speed = :normal,
  tool: Tool = :look,
  brush: Brush = Brush {},
  hopper: HopperId = 0,
  drawer: Drawer? = none,
}

var choices = opening_choices()
pub live is_paused = @choices.is_paused
pub live speed = @choices.speed
pub live tool = @choices.tool
pub live brush = @choices.brush
pub live hopper = @choices.hopper
pub live shows_report = @choices.drawer == :report
pub live is_unfolded = @choices.drawer == :more

fn opening_choices() -> Choices { Choices { is_paused: viewport.prefers_stillness() } }

pub fn start_over() { @choices = opening_choices() }

pub fn toggle_pause() {
  @choices.is_paused = not @is_paused
  if viewport.is_touring { viewport.follow(:hold) }
}

pub fn set_speed(chosen: Speed) { (@choices.speed, @choices.is_paused) = (chosen, false) }

pub fn toggle_drawer(drawer: Drawer) {
  @choices.drawer = if @choices.drawer == drawer { none } else { drawer }
}

pub fn choose_brush(chosen: Brush) { @choices.brush = chosen }

pub fn choose_hopper(id: HopperId) { @choices.hopper = id }

pub fn step_hopper(step: Int) { choose_hopper((@hopper + step).floor_mod(hoppers.count)) }

pub fn choose_tool(chosen: Tool) {
  @choices.tool = chosen
  look(viewport.director.cue_for(chosen, viewport.window))
}

pub fn show(framing: Framing) { look(:show(:still(framing))) }

pub fn show_belts() { look(cue_for_belts(@tool)) }

pub fn toggle_tour() {
  if viewport.is_touring { return viewport.follow(:hold) }
  (@choices.tool, @choices.is_paused) = (:look, false)
  look(:tour)
}

// The viewer has asked to see something, so whatever More brought out is folded away.
fn look(cue: Cue) {
  if @is_unfolded { @choices.drawer = none }
  viewport.follow(cue)
}

// The room between the bars changes when a phone is turned, or a notice comes or goes.
task keep_between_bars {
  run while not @is_unfolded
  restart on viewport.window, keeper.trouble

  await next_draw()
  if half_fitted_for(@tool) is some(half) { viewport.refit(half) }
}
