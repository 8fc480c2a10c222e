// What every part of a frame needs to know: what the camera shows, and when.
import shading { Camera2d, Vec2, vec2 }
import ../rules/floor { Point, Tick }

// A frame falls `fraction` of the way through a tick.
pub data Time { tick: Tick, fraction: F32 = 0 }

pub fn Time.since(self, tick: Tick) -> F32 { F32(@tick - tick) + @fraction }

// Runs from 0.0 to 1.0 over and over. An F32 of the whole time would lose its precision.
pub fn Time.cycle(self, ticks: Tick) -> F32 { (F32(@tick % ticks) + @fraction) / F32(ticks) }

// Where something is at this time, given where it is on each tick.
pub fn Time.place_on(self, path: fn(Tick) -> Point) -> Vec2 {
  vec(path(@tick)).mix(vec(path(@tick + 1)), @fraction)
}

// `pixel` is the width of one on the floor.
pub data Shot { camera: Camera2d, pixel: F32, time: Time }

pub fn Shot.shows(self, at: Vec2, radius: F32) -> Bool {
  (x, y) = (at.x - @camera.top_left.x, at.y - @camera.top_left.y)
  -radius < x < @camera.size.x + radius and -radius < y < @camera.size.y + radius
}

// Runs from 0.0 close up to 1.0 where all the belts are in view.
pub fn Shot.remoteness(self) -> F32 {
  shading.smoothstep(2000, 28_000, min(@camera.size.x, @camera.size.y))
}

pub fn vec(point: Point) -> Vec2 { vec2(F32(point.x), F32(point.y)) }
