// Points the camera. It tours the factory, as a film would, until the viewer takes over.
import shading { Vec2, smoothstep, vec2 }
import extra/gestures { Motion }
import ./camera { Framing }
import ./draw/cartons
import ./draw/shot { Time, vec }
import ./rules/carton { Ride, Tile }
import ./rules/display
import ./rules/factory { Factory }

pub type Subject = still(Framing) | carton(Ride, Tile)

table Scene    | seconds: F32 {
  opening      | 11
  empty_carton | 15
  everything   | 10
  full_carton  | 16
  display      | 10
}

const close_up = vec2(3600, 3000)

// The viewer's own cuts are quicker than the tour's.
const cut_seconds: F32 = 1.2
const tour_cut_seconds: F32 = 4.5

// `seconds` have passed since the camera set off from `from`. It's touring if it has a `scene`.
// It `is_steered` if the viewer's own gesture was the last thing to move it.
pub type Director {
  pub readonly framing: Framing = camera.opening,
  from: Framing = camera.opening,
  subject: Subject = :still(camera.opening),
  seconds: F32 = 0,
  scene: Scene? = none,
  pub readonly is_steered: Bool = false,
}

pub fn Director.new(is_touring: Bool) -> Director {
  Director { scene: if is_touring { Scene.opening } else { none } }
}

pub fn Director.is_touring(self) -> Bool { @scene is not none }

pub fn Director.cut_to(edit self, subject: Subject) {
  self = Director { framing: @framing, from: @framing, subject }
}

pub fn Director.hold(edit self) {
  self = Director {
    framing: @framing,
    from: @framing,
    subject: :still(@framing),
    is_steered: @is_steered,
  }
}

pub fn Director.start_tour(edit self) {
  @cut_to(:still(camera.opening))
  @scene = :opening
}

pub fn Director.move_by(edit self, motion: Motion, window: Vec2) {
  @framing = @framing.moved_by(motion, window)
  @hold()
  @is_steered = true
}

// Whether the viewer has themselves moved or zoomed to a part of the display. That's in the middle
// of the window, or near it if they're looking closely, as they may be at its edge.
pub fn Director.is_steered_to_display(self, window: Vec2) -> Bool {
  (half_width, seen) = (F32(display.half_width), @framing.camera(window).size)
  near = if seen.x < half_width { seen / 4 } else { Vec2.zero() }
  offset = (@framing.middle - vec(display.middle)).abs() - near
  @is_steered and max(offset.x, offset.y) <= half_width
}

pub fn Director.step(edit self, seconds: F32, factory: Factory, time: Time, window: Vec2) {
  @seconds += seconds
  if @scene is some(scene) and @seconds > scene.seconds {
    next = Scene.all[(Int(scene) + 1) % Scene.all.size]
    @cut_to(subject_of(next, factory) else :still(camera.everything))
    @scene = next
  }

  goal = match @subject {
    :still(framing) => framing.kept_inside(window)
    :carton(ride, tile) => Framing { middle: cartons.middle_of(time, ride, tile), size: close_up }
  }

  part = smoothstep(0, if @is_touring() { tour_cut_seconds } else { cut_seconds }, @seconds)
  @framing = if part < 1 { @from.toward(goal, part, window) } else { goal }
}

fn subject_of(scene: Scene, factory: Factory) -> Subject? {
  match scene {
    :opening => :still(camera.opening)
    :empty_carton => carton_near(factory, -1000)
    :everything => :still(camera.everything)
    :full_carton => carton_near(factory, carton.line_end_x - 4800)
    :display => :still(camera.display)
  }
}

fn carton_near(factory: Factory, x: Int) -> Subject? {
  box = try factory.berths
    .filter_map(place => place)
    .min_by(box => (box.ride.middle(factory.now).x - x).abs())
  :carton(box.ride, box.tile)
}
