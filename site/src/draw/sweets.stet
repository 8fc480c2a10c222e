// What each kind of chocolate looks like. One fits in a circle of radius 0.85 about the origin.
import math { tau }
import shading {
  Rgb, Vec2, abs, cos, direction, noise, saturate, sin, smoothstep, sqrt, srgb, vec2,
}
import ../rules/kinds { Kind }
import ./shapes { lit, rounded_box }

const colors: [Rgb] = Kind.all.map(kind => srgb(kind.color))

pub fn color_of(kind: Kind) -> Rgb { colors[Int(kind)] }

// Each kind has its own shape too, for those who can't tell the colors apart.
pub fn outline(kind: Kind, at: Vec2) -> F32 {
  match kind {
    :dark => rounded_box(at, vec2(0.66, 0.66), 0.2)
    :milk => at.length() - 0.76
    :caramel => rounded_box(at, vec2(0.8, 0.6), 0.45)
    :white => at.length() - 0.74 - cos(angle_of(at) * 10) * 0.025
    :rose => at.length() - 0.62 - abs(cos(angle_of(at) * 3)) * 0.18
    :cherry => heart(at)
    :pistachio =>
      rounded_box((at * vec2(1.14, 0.96)).rotate(direction(tau / 8)), vec2(0.65, 0.65), 0.2)
    :blueberry => hexagon(at) - 0.71
  }
}

fn angle_of(at: Vec2) -> F32 { at.y.atan2(at.x) }

// A heart is a square that stands on one corner, with a lobe on each of its upper sides.
fn heart(at: Vec2) -> F32 {
  size: F32 = 1.38
  from_tip = vec2(abs(at.x), 0.8 - at.y) / size
  if from_tip.x + from_tip.y > 1 {
    return ((from_tip - vec2(0.25, 0.75)).length() - 0.354) * size
  }

  max((from_tip.x - from_tip.y) * 0.707, -(from_tip - vec2(0, 1)).length()) * size
}

fn hexagon(at: Vec2) -> F32 { max(abs(at.x) * 0.866 + abs(at.y) * 0.5, abs(at.y)) }

// How much of a point is covered by drizzle, a nut or a pearl of sugar.
fn topping(kind: Kind, at: Vec2) -> F32 {
  match kind {
    :dark => smoothstep(0.09, 0.03, abs(abs(at.x + at.y - 0.45) - 0.14))
    :milk => smoothstep(0.55, 0.95, sin(at.x * 13 + at.y * 5 + sin(at.y * 4) * 1.4))
    :rose => smoothstep(0.2, 0.12, at.length())
    :pistachio => smoothstep(0.32, 0.2, (at * vec2(1.5, 1)).length())
    else => 0
  }
}

fn topping_color(kind: Kind) -> Rgb {
  match kind {
    :dark => color_of(:milk)
    :milk => color_of(:dark) * 1.5
    :pistachio => color_of(:pistachio) * 0.4
    else => color_of(:white)
  }
}

fn height(kind: Kind, at: Vec2) -> F32 {
  depth = -outline(kind, at)
  crinkles = noise(at * 7) * 0.035
  body = match kind {
    :dark | :pistachio => dome(depth, 0.25)
    :milk | :rose => dome(depth, 0.7)
    :caramel => dome(depth, 0.4) + cos(at.x * 15) * 0.025 + crinkles
    :white => dome(depth, 0.6) + sin(angle_of(at) + at.length() * 17) * 0.03
    :cherry => dome(depth, 0.4) + crinkles
    :blueberry => min(depth, 0.36) * 0.85 + crinkles * 0.9
  }

  body + topping(kind, at) * 0.04
}

fn dome(depth: F32, radius: F32) -> F32 {
  sqrt(max(1 - (1 - saturate(depth / radius)).powi(2), 0)) * radius * 0.6
}

// The color of a point on a chocolate that's turned by the angle of `turn`.
pub fn color_at(kind: Kind, at: Vec2, turn: Vec2) -> Rgb {
  step: F32 = 0.015
  here = height(kind, at.rotate(turn))
  right = height(kind, (at + vec2(step, 0)).rotate(turn))
  below = height(kind, (at + vec2(0, step)).rotate(turn))
  color = color_of(kind).mix(topping_color(kind), topping(kind, at.rotate(turn)))
  is_in_foil = kind is :caramel | :cherry | :blueberry
  lit(color, vec2(right - here, below - here) / step, if is_in_foil { 0.9 } else { 0.35 })
}
