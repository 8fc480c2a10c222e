// What every part of a frame needs to know: what the camera shows, and when.
import shading { Camera2d, Vec2, vec2 }
import ../rules/floor { Point, Tick }

// `pixel` is the width of one on the floor. The frame falls `fraction` of the way through a tick.
pub data Shot { camera: Camera2d, pixel: F32, now: Tick, fraction: F32 }

pub fn Shot.shows(self, at: Vec2, radius: F32) -> Bool {
  (x, y) = (at.x - @camera.top_left.x, at.y - @camera.top_left.y)
  -radius < x < @camera.size.x + radius and -radius < y < @camera.size.y + radius
}

pub fn Shot.ticks_since(self, tick: Tick) -> F32 { F32(@now - tick) + @fraction }

// Runs from 0.0 to 1.0 over and over. An F32 of the whole time would lose its precision.
pub fn Shot.cycle(self, ticks: Tick) -> F32 { (F32(@now % ticks) + @fraction) / F32(ticks) }

pub fn vec(point: Point) -> Vec2 { vec2(F32(point.x), F32(point.y)) }
