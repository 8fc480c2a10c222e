// Points the camera. It tours the factory, as a film would, until the viewer takes over.
import shading { Vec2, smoothstep, vec2 }
import extra/gestures { Motion }
import ./camera { Framing }
import ./draw/shot { Time, vec }
import ./flights
import ./rules/carton { Ride, Tile }
import ./rules/display
import ./rules/factory { Factory }
import ./rules/floor
import ./rules/layout

pub type Subject = still(Framing) | carton(Ride, Tile)

table Scene    | seconds: F32 {
  opening      | 11
  empty_carton | 15
  everything   | 10
  full_carton  | 16
  display      | 10
}

// A rectangle of the floor.
data Area { middle: Vec2, half_size: Vec2 }

fn Area.has(self, place: Vec2) -> Bool { @gap_to(place) == 0 }

fn Area.gap_to(self, place: Vec2) -> F32 {
  ((place - @middle).abs() - @half_size).max(Vec2.zero()).length()
}

fn Area.corners(self) -> [Vec2; 2] { [@middle - @half_size, @middle + @half_size] }

const display_area = Area {
  middle: vec(display.middle),
  half_size: vec2(F32(display.half_width), F32(display.half_width)),
}

// This takes in the bends at the ends of the rows.
const belts_area = Area {
  middle: vec2(F32(layout.row_length / 2), F32(display.middle.y)),
  half_size: vec2(F32((layout.row_length + floor.row_gap) / 2), F32(display.middle.y))
    + F32(floor.belt_half_width),
}

const close_up = vec2(3600, 3000)

// The viewer's own cuts are quicker than the tour's.
const cut_seconds: F32 = 1.2
const tour_cut_seconds: F32 = 4.5

// `seconds` have passed since the camera set off from `from`. It's touring if it has a `scene`.
// It `is_steered` if the viewer's own gesture was the last thing to move it, and `zoomed_on` is the
// place that was under the latest of their zooms. It `is_fitted` if it was last sent to a framing
// that depends on the controls.
pub type Director {
  pub readonly framing: Framing = camera.opening,
  from: Framing = camera.opening,
  subject: Subject = :still(camera.opening),
  seconds: F32 = 0,
  scene: Scene? = none,
  is_steered: Bool = false,
  zoomed_on: Vec2? = none,
  is_fitted: Bool = false,
}

pub fn Director.new(is_touring: Bool) -> Director {
  Director { scene: if is_touring { Scene.opening } else { none } }
}

pub fn Director.is_touring(self) -> Bool { @scene is not none }

pub fn Director.cut_to(edit self, subject: Subject) {
  self = Director { framing: @framing, from: @framing, subject }
}

pub fn Director.fit_to(edit self, framing: Framing) {
  @cut_to(:still(framing))
  @is_fitted = true
}

// This doesn't start a glide, which would pull the display from under the viewer's next stroke.
pub fn Director.refit(edit self, framing: Framing) {
  if @is_fitted { @subject = :still(framing) }
}

pub fn Director.hold(edit self) {
  self = Director {
    framing: @framing,
    from: @framing,
    subject: :still(@framing),
    is_steered: @is_steered,
    zoomed_on: @zoomed_on,
  }
}

pub fn Director.start_tour(edit self) {
  @cut_to(:still(camera.opening))
  @scene = :opening
}

pub fn Director.move_by(edit self, motion: Motion, window: Vec2) {
  @framing = @framing.moved_by(motion, window)
  @hold()
  @is_steered = true
  if motion.scale != 1 {
    @zoomed_on = @framing.place_under(vec2(F32(motion.x), F32(motion.y)), window)
  }
}

// Whether the viewer has themselves moved or zoomed to a part of the display.
pub fn Director.is_steered_to_display(self, window: Vec2) -> Bool {
  @is_steered_to(display_area, belts_area, window)
}

// The same for the belts. A wide window has them in its middle whatever the viewer is looking at,
// so it doesn't count if it still shows them all, or most of the display.
pub fn Director.is_steered_to_belts(self, window: Vec2) -> Bool {
  seen = @seen(window)
  @is_steered_to(belts_area, display_area, window)
    and not belts_area.corners().all(corner => seen.has(corner))
    and seen.middle.x + seen.half_size.x < display_area.middle.x
}

// The window's middle is on the area, or near it if the viewer is looking closely, as they may be
// at its edge. And they haven't just zoomed on something in view that's nearer to the other area.
fn Director.is_steered_to(self, area: Area, other: Area, window: Vec2) -> Bool {
  seen = @seen(window)
  if @zoomed_on is some(place) and seen.has(place) and other.gap_to(place) < area.gap_to(place) {
    return false
  }

  near = if seen.half_size.x * 2 < F32(display.half_width) {
    seen.half_size / 2
  } else {
    Vec2.zero()
  }

  @is_steered and Area { ..area, half_size: area.half_size + near }.has(seen.middle)
}

fn Director.seen(self, window: Vec2) -> Area {
  Area { middle: @framing.middle, half_size: @framing.camera(window).size / 2 }
}

pub fn Director.step(edit self, seconds: F32, factory: Factory, time: Time, window: Vec2) {
  @seconds += seconds
  if @scene is some(scene) and @seconds > scene.seconds {
    next = Scene.all[(Int(scene) + 1) % Scene.all.size]
    @cut_to(subject_of(next, factory) else :still(camera.everything))
    @scene = next
  }

  goal = match @subject {
    :still(framing) => framing.kept_inside(window)
    :carton(ride, tile) => Framing { middle: flights.middle_of(time, ride, tile), size: close_up }
  }

  part = smoothstep(0, if @is_touring() { tour_cut_seconds } else { cut_seconds }, @seconds)
  @framing = if part < 1 { @from.toward(goal, part, window) } else { goal }
}

fn subject_of(scene: Scene, factory: Factory) -> Subject? {
  match scene {
    :opening => :still(camera.opening)
    :empty_carton => carton_near(factory, -1000)
    :everything => :still(camera.everything)
    :full_carton => carton_near(factory, carton.line_end_x - 4800)
    :display => :still(camera.display)
  }
}

fn carton_near(factory: Factory, x: Int) -> Subject? {
  box = try factory.berths
    .filter_map(place => place)
    .min_by(box => (box.ride.middle(factory.now).x - x).abs())
  :carton(box.ride, box.tile)
}
