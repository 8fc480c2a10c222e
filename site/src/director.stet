// Points the camera, and decides whether a tool moves it. It tours the factory, as a film would,
// until the viewer takes over.
import shading { Vec2, smoothstep, vec2 }
import extra/gestures { Motion }
import ./camera { Framing }
import ./draw/shot { Time }
import ./flights
import ./halves { Area, Half }
import ./rules/carton { Ride, Tile }
import ./rules/factory { Factory }
import ./tools { Tool }

pub type Subject = still(Framing) | carton(Ride, Tile)

table Scene    | seconds: F32 {
  opening      | 11
  empty_carton | 15
  everything   | 10
  full_carton  | 16
  display      | 10
}

// Who has the camera.
type Mode =
  | touring(Scene)
  // The viewer's own gesture moved it last. This has the place that was under their latest zoom.
  | steered(zoomed_on: Vec2?)
  // It's keeping a half of the floor between the controls.
  | fitted
  // It was sent to a view or a carton, or stopped on its way.
  | sent

// What the page should have the camera do. Only the page can measure the room for a `fit`.
pub type Cue = carry_on | hold | tour | show(Subject) | fit(Half)

const close_up = vec2(3600, 3000)

// The viewer's own cuts are quicker than the tour's.
const cut_seconds: F32 = 1.2
const tour_cut_seconds: F32 = 4.5

// `seconds` have passed since the camera set off from `from`.
pub type Director {
  pub readonly framing: Framing = camera.opening,
  from: Framing = camera.opening,
  subject: Subject = :still(camera.opening),
  seconds: F32 = 0,
  mode: Mode = :sent,
}

pub fn Director.new(is_touring: Bool) -> Director {
  Director { mode: if is_touring { :touring(:opening) } else { :sent } }
}

pub fn Director.is_touring(self) -> Bool { @mode is :touring(_) }

fn Director.set_off(edit self, subject: Subject, mode: Mode) {
  (@from, @subject, @seconds, @mode) = (@framing, subject, 0, mode)
}

pub fn Director.start_tour(edit self) { @set_off(:still(camera.opening), :touring(:opening)) }

pub fn Director.cut_to(edit self, subject: Subject) { @set_off(subject, :sent) }

pub fn Director.fit_to(edit self, framing: Framing) { @set_off(:still(framing), :fitted) }

// This doesn't start a glide, which would pull the display from under the viewer's next stroke.
pub fn Director.refit(edit self, framing: Framing) {
  if @mode == :fitted { @subject = :still(framing) }
}

// A camera that the viewer has steered is still already, and stays theirs.
pub fn Director.hold(edit self) {
  @set_off(:still(@framing), if @mode is :steered(_) { @mode } else { :sent })
}

pub fn Director.move_by(edit self, motion: Motion, window: Vec2) {
  @framing = @framing.moved_by(motion, window)
  zoomed_on: Vec2? = match @mode {
    _ if motion.scale != 1 => @framing.place_under(vec2(F32(motion.x), F32(motion.y)), window)
    :steered(earlier) => earlier
    else => none
  }

  @set_off(:still(@framing), :steered(zoomed_on))
}

// The half that a tool has fitted between the controls, since its panel would cover a part of it.
pub table half_fitted_for(tool: Tool) -> Half? {
  :paint   => :display
  :hoppers => :belts
  else     => none
}

// The camera goes to where a tool is used, unless the viewer is already looking there.
pub fn Director.cue_for(self, tool: Tool, window: Vec2) -> Cue {
  if tool == :look { return :carry_on }
  if half_fitted_for(tool) is some(half) {
    return if @is_steered_to(half, window) { :carry_on } else { :fit(half) }
  }

  // For Arms, Reverse and Reroute, it doesn't matter how the camera came to be over the belts.
  is_over_belts = (@framing.middle.x - camera.belts.middle.x).abs() < camera.belts.size.x / 2
  if is_over_belts and not @is_touring() { :hold } else { cue_for_belts(tool) }
}

// What the Belts button does with this tool in hand.
pub fn cue_for_belts(tool: Tool) -> Cue {
  if half_fitted_for(tool) == :belts { :fit(:belts) } else { :show(:still(camera.belts)) }
}

// Whether the viewer has themselves moved or zoomed to a part of this half.
fn Director.is_steered_to(self, half: Half, window: Vec2) -> Bool {
  :steered(zoomed_on) = @mode else return false
  (area, other) = (half.area(), half.other().area())
  seen = Area { middle: @framing.middle, half_size: @framing.camera(window).size / 2 }

  // They may have just zoomed on something in view that's nearer to the other half.
  if zoomed_on is some(place) and seen.has(place) and other.gap_to(place) < area.gap_to(place) {
    return false
  }

  // A wide window has the belts in its middle whatever the viewer is looking at, so it doesn't
  // count if it still shows them all, or most of the display.
  if half == :belts {
    shows_most_of_display = seen.middle.x + seen.half_size.x >= other.middle.x
    if shows_most_of_display or area.corners().all(corner => seen.has(corner)) { return false }
  }

  // The window's middle is on the half, or near it if they're looking closely at its edge.
  is_close = seen.half_size.x * 2 < Half.display.area().half_size.x
  near = if is_close { seen.half_size / 2 } else { Vec2.zero() }
  Area { ..area, half_size: area.half_size + near }.has(seen.middle)
}

pub fn Director.step(edit self, seconds: F32, factory: Factory, time: Time, window: Vec2) {
  @seconds += seconds
  if @mode is :touring(scene) and @seconds > scene.seconds {
    next = Scene.all[(Int(scene) + 1) % Scene.all.size]
    @set_off(subject_of(next, factory) else :still(camera.everything), :touring(next))
  }

  goal = match @subject {
    :still(framing) => framing.kept_inside(window)
    :carton(ride, tile) => Framing { middle: flights.middle_of(time, ride, tile), size: close_up }
  }

  part = smoothstep(0, if @is_touring() { tour_cut_seconds } else { cut_seconds }, @seconds)
  @framing = if part < 1 { @from.toward(goal, part, window) } else { goal }
}

fn subject_of(scene: Scene, factory: Factory) -> Subject? {
  match scene {
    :opening => :still(camera.opening)
    :empty_carton => carton_near(factory, -1000)
    :everything => :still(camera.everything)
    :full_carton => carton_near(factory, carton.line_end_x - 4800)
    :display => :still(camera.display)
  }
}

fn carton_near(factory: Factory, x: Int) -> Subject? {
  box = try factory.berths
    .filter_map(place => place)
    .min_by(box => (box.ride.middle(factory.now).x - x).abs())
  :carton(box.ride, box.tile)
}
