// Turns the viewer's gestures into moves of the camera, or into touches for the world to take.
import shading { Vec2, vec2 }
import extra/gestures { Motion }
import ./controls
import ./rules/display
import ./rules/floor { Point }
import ./rules/hoppers { HopperId }
import ./tools { Adjustment, Tool }
import ./viewport { place_under }

pub type Touch =
  | tap(Tool, Point)
  | stroke(from: Point, to: Point)
  | lift
  | adjust(HopperId, Adjustment)

// The touches that are `waiting` take effect on the next frame.
data Hand { waiting: List<Touch> = [], is_painting: Bool = false }

var hand = Hand {}
var pointer: Vec2? = none

pub fn start_over() { @hand = Hand {} }

pub fn take_waiting() -> List<Touch> {
  if @hand.waiting.is_empty() { [] } else { replace(edit @hand.waiting, []) }
}

pub fn adjust_hopper(adjustment: Adjustment) {
  @hand.waiting.push(:adjust(controls.hopper, adjustment))
}

pub fn hover(pixel: Vec2?) { @pointer = pixel }

pub fn hovered_place() -> Point? { place_under(try @pointer) }

pub fn tap(pixel: Vec2) { @hand.waiting.push(:tap(controls.tool, place_under(pixel))) }

// A gesture paints if it starts on the display with a brush in hand, and only until another finger
// lands or it moves the camera. Otherwise it moves the camera.
pub fn begin_gesture(pixel: Vec2) {
  @hand.is_painting = controls.tool == :paint and display.covers(place_under(pixel))
}

pub fn stop_painting() { @hand.is_painting = false }

pub fn drag(motion: Motion) {
  if not @hand.is_painting { return move_camera(motion) }
  to = vec2(F32(motion.x), F32(motion.y))
  from = to - vec2(F32(motion.dx), F32(motion.dy))
  @hand.waiting.push(:stroke(place_under(from), place_under(to)))
}

// Call this when a pointer is lifted or lost, since that ends any stroke.
pub fn lift(pixel: Vec2, is_tap: Bool) {
  if is_tap and (@hand.is_painting or controls.tool != :paint) {
    tap(pixel)
  } else {
    @hand.waiting.push(:lift)
  }
}

pub fn move_camera(motion: Motion) {
  stop_painting()
  viewport.move_by(motion)
}
