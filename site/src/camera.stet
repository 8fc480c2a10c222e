// What the window shows of the floor.
import shading { Camera2d, Vec2, clamp, vec2 }
import extra/gestures { Motion, Placement }
import ./halves { Half }

// A rectangle of the floor, which is shown whole and in the middle of the window. Its middle may be
// `leeway` farther up or down than usual, to get its subject out from under the controls.
pub data Framing { middle: Vec2, size: Vec2, leeway: F32 = 0 }

pub const opening = Framing { middle: vec2(28_300, 5300), size: vec2(22_500, 13_000) }
pub const belts = Framing { middle: vec2(12_200, 10_900), size: vec2(33_000, 29_000) }
pub const display = Framing { middle: vec2(39_400, 10_900), size: vec2(23_500, 29_000) }
pub const everything = Framing { middle: vec2(23_700, 11_500), size: vec2(57_000, 32_000) }

// The most pixels that one unit of the floor may cover.
const closest_scale = 0.9

table view_of(half: Half) -> Framing {
  :belts   => belts
  :display => display
}

// This takes in the top and bottom hoppers, or the panels' frames and a little floor around them.
table margin_of(half: Half) -> F32 {
  :belts   => 400
  :display => 500
}

// `window` is the window's size in pixels, here and below.
pub fn Framing.scale(self, window: Vec2) -> F32 { min(window.x / @size.x, window.y / @size.y) }

pub fn Framing.camera(self, window: Vec2) -> Camera2d {
  size = window / @scale(window)
  Camera2d { top_left: @middle - size / 2, size }
}

pub fn Framing.place_under(self, pixel: Vec2, window: Vec2) -> Vec2 {
  @middle + (pixel - window / 2) / @scale(window)
}

// Pans and zooms with a gesture, but never so far that the factory is lost.
pub fn Framing.moved_by(self, motion: Motion, window: Vec2) -> Framing {
  origin = (window / 2 - @middle * @scale(window)).to_f64()
  var placement = Placement { x: origin.x, y: origin.y, scale: F64(@scale(window)) }
  farthest_scale = min(everything.scale(window), @scale(window))
  placement.follow(motion, min_scale: F64(farthest_scale), max_scale: closest_scale)

  scale = F32(placement.scale)
  middle = (window / 2 - vec2(F32(placement.x), F32(placement.y))) / scale
  Framing { ..self, middle, size: window / scale }.kept_inside(window)
}

// Slides a framing so that the window shows as little bare floor as it can.
pub fn Framing.kept_inside(self, window: Vec2) -> Framing {
  slack = ((everything.size - @camera(window).size) / 2).max(Vec2.zero()) + vec2(0, @leeway)
  Framing { ..self, middle: @middle.max(everything.middle - slack).min(everything.middle + slack) }
}

// A step of a glide. It zooms at a steady rate, and pans most while it's zoomed out.
pub fn Framing.toward(self, goal: Framing, part: F32, window: Vec2) -> Framing {
  (from, to) = (1 / @scale(window), 1 / goal.scale(window))
  pixel = from * (to / from).pow(part)
  panned = if (to / from - 1).abs() < 0.01 { part } else { (pixel - from) / (to - from) }
  Framing {
    middle: @middle.mix(goal.middle, clamp(panned, 0, 1)),
    size: window * pixel,
    leeway: @leeway + (goal.leeway - @leeway) * clamp(panned, 0, 1),
  }
}

// The usual view of a half, but moved and shrunk as far as it takes for the half to fit between
// these heights in the window. If the controls leave next to no room, some of it stays under them.
pub fn between(half: Half, top: F32, bottom: F32, window: Vec2) -> Framing {
  (whole, area) = (view_of(half), half.area())
  reach = area.half_size.y + margin_of(half)
  room = max(bottom - top, window.y / 5)
  shrinking = max(2 * reach * whole.scale(window) / room, 1)
  usual = Framing { ..whole, size: whole.size * shrinking }.kept_inside(window)

  scale = usual.scale(window)
  lowest = area.middle.y - reach + (window.y / 2 - top) / scale
  highest = lowest + 2 * reach - room / scale
  middle = vec2(whole.middle.x, min(max(usual.middle.y, highest), lowest))
  Framing { ..usual, middle, leeway: (middle.y - usual.middle.y).abs() }
}
