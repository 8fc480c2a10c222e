// The house's pictures, which the display shows in turn. Each one gives the kind of chocolate for
// a point from (-1, -1) at the top left to (1, 1), and tests its shapes from front to back.
import math { tau }
import shading { Vec2, abs, cos, direction, floor, fract, sin, vec2 }
import ./kinds { Kind }

pub type Picture = heart | sailboat | cupcake | flower | balloon | butterfly | cat

pub fn Picture.kind_at(self, at: Vec2) -> Kind {
  match self {
    :heart => heart(at)
    :sailboat => sailboat(at)
    :cupcake => cupcake(at)
    :flower => flower(at)
    :balloon => balloon(at)
    :butterfly => butterfly(at)
    :cat => cat(at)
  }
}

// Each kind takes a stripe that's 1.0 wide, over and over.
fn stripes(position: F32, kinds: [Kind]) -> Kind {
  kinds[floor(position).to_int_clamped().floor_mod(kinds.size)]
}

// This is 0.0 at an oval's center, and 1.0 on its edge.
fn oval(at: Vec2, x: F32, y: F32, half_width: F32, half_height: F32) -> F32 {
  vec2((at.x - x) / half_width, (at.y - y) / half_height).length()
}

fn is_in_circle(at: Vec2, x: F32, y: F32, radius: F32) -> Bool {
  oval(at, x, y, radius, radius) < 1
}

fn turns(at: Vec2) -> F32 { at.y.atan2(at.x) / tau }

fn mirrored(at: Vec2) -> Vec2 { vec2(abs(at.x), at.y) }

fn is_in_heart(at: Vec2, size: F32) -> Bool {
  half = mirrored(at) / size
  is_in_circle(half, 0.42, -0.32, 0.59) or half.x + abs(half.y - 0.1) < 0.84
}

fn heart(at: Vec2) -> Kind {
  if oval(at.rotate(direction(0.8)), 0.02, -0.58, 0.14, 0.055) < 1 { return :white }
  if is_in_heart(at, 0.68) { return :cherry }
  if is_in_heart(at, 0.76) { return :rose }
  if is_in_heart(at, 0.83) { return :white }
  stripes(turns(at) * 48, [:blueberry, :caramel, :pistachio, :milk])
}

fn sailboat(at: Vec2) -> Kind {
  from_mast = at.x + 0.3
  if 0.4 < at.y < 0.58 and abs(from_mast) < 0.95 - at.y { return :dark }
  if abs(from_mast) < 0.025 and -0.75 < at.y < 0.4 { return :dark }
  if at.y < 0.33 and 0 < from_mast < (at.y + 0.72) * 0.48 { return :white }
  if at.y < 0.33 and 0 < -from_mast < (at.y + 0.55) * 0.55 {
    return stripes(at.y * 7, [:white, :pistachio])
  }

  if at.y > 0.25 {
    wave = at.y * 18 + sin(at.x * 14) * 0.6
    if abs(at.x - 0.5) < 0.42 - at.y * 0.3 { return stripes(wave, [:blueberry, :caramel]) }
    return stripes(wave, [:blueberry, :blueberry, :blueberry, :pistachio])
  }

  from_sun = (at - vec2(0.5, 0.02)).length()
  if from_sun < 0.2 { return :white }
  stripes(from_sun * 6, [
    :caramel, :caramel, :caramel, :rose, :caramel, :rose, :rose, :cherry, :rose, :cherry, :cherry,
    :milk,
  ])
}

fn cupcake(at: Vec2) -> Kind {
  if is_in_circle(at, -0.05, -0.74, 0.04) { return :white }
  if is_in_circle(at, 0, -0.68, 0.17) { return :cherry }
  for layer in 0..3 {
    from_middle = oval(at, 0, F32(layer) * 0.22 - 0.43, F32(layer) * 0.18 + 0.34, 0.21)
    if from_middle < 1 {
      return if from_middle < 0.8 { :white } else { :rose }
    }
  }

  if oval(at, 0, 0.2, 0.68, 0.17) < 1 { return :dark }
  flute = at.x / (0.7 - at.y * 0.28)
  if 0.2 < at.y < 0.88 and abs(flute) < 1 { return stripes(flute * 5.5 + 0.5, [:milk, :caramel]) }
  is_dot = ((at.rotate(direction(tau / 8)) * 3.6).map(fract) - 0.5).length() < 0.3
  if is_dot { :pistachio } else { :blueberry }
}

fn flower(at: Vec2) -> Kind {
  (radius, angle) = (at.length(), turns(at) * tau)
  if radius < 0.22 { return stripes(radius * 13.6, [:milk, :dark, :caramel]) }
  if radius < 0.3 + abs(cos(angle * 4)) * 0.16 { return :white }
  if radius < 0.42 + abs(sin(angle * 4)) * 0.24 { return :rose }
  if radius < 0.58 + abs(cos(angle * 4)) * 0.28 { return :cherry }
  if radius < 0.63 + abs(cos(angle * 4)) * 0.28 { return :caramel }
  if radius < 1.1 - abs(cos(angle * 4)) * 0.35 { return :pistachio }
  stripes(radius * 11, [:dark, :dark, :blueberry])
}

fn balloon(at: Vec2) -> Kind {
  half_width = if at.y < 0.1 {
    max(0.36 - (at.y + 0.28).powi(2), 0).sqrt()
  } else {
    0.55 - at.y * 0.85
  }

  if at.y < 0.45 and abs(at.x) < half_width {
    return stripes(abs(at.x) / half_width * 3.5 + 0.5, [:cherry, :caramel, :rose, :white])
  }

  if 0.45 < at.y < 0.62 and abs(abs(at.x) - 0.115) < 0.02 { return :dark }
  if 0.62 < at.y < 0.8 and abs(at.x) < 0.15 { return stripes(at.y * 20, [:milk, :dark]) }
  hill = at.y - 0.74 - cos(at.x * 4) * 0.13
  if hill > 0 { return stripes(hill * 16, [:pistachio, :pistachio, :milk]) }
  if is_in_cloud(at - vec2(-0.68, 0.3)) or is_in_cloud(at - vec2(0.74, -0.68)) { return :white }
  if is_in_circle(at, -0.88, -0.88, 0.3) { :caramel } else { :blueberry }
}

fn is_in_cloud(at: Vec2) -> Bool {
  is_in_circle(at, 0, -0.06, 0.14) or oval(at, 0, 0.02, 0.3, 0.09) < 1
}

fn butterfly(at: Vec2) -> Kind {
  half = mirrored(at)
  if oval(half, 0, 0.1, 0.08, 0.45) < 1 or is_in_circle(half, 0, -0.4, 0.1) { return :dark }
  if -0.8 < at.y < -0.4 and abs(half.x - (at.y + 0.3).powi(2)) < 0.022 { return :dark }
  forewing = oval(half.rotate(direction(0.6)), 0.55, 0, 0.5, 0.32)
  if forewing < 1 {
    return stripes(forewing * 6, [:white, :cherry, :caramel, :blueberry, :blueberry, :dark])
  }

  hindwing = oval(half.rotate(direction(-0.85)), 0.52, 0, 0.44, 0.27)
  if hindwing < 1 {
    return stripes(hindwing * 5, [:white, :rose, :rose, :cherry, :dark])
  }

  stripes(at.length() * 7, [:white, :pistachio])
}

fn cat(at: Vec2) -> Kind {
  half = mirrored(at)
  if oval(half, 0.3, 0, 0.04, 0.12) < 1 { return :dark }
  eye = oval(half, 0.3, 0, 0.19, 0.16)
  if eye < 1 {
    return if eye < 0.8 { :pistachio } else { :dark }
  }

  if 0.2 < at.y < 0.33 - half.x { return :cherry }
  whisker = (at.y - 0.34) / max(half.x, 0.1)
  if 0.36 < half.x < 0.95 and abs(abs(whisker) - 0.13) * half.x < 0.016 { return :white }
  if half.x < 0.025 and 0.3 < at.y < 0.5 { return :dark }
  if oval(half, 0.14, 0.39, 0.19, 0.16) < 1 { return :white }
  if oval(half, 0, 0.14, 0.76, 0.62) < 1 {
    return if at.y < -0.18 - half.x * 0.5 {
      stripes(half.x * 14 + 0.5, [:milk, :caramel])
    } else {
      :caramel
    }
  }

  in_ear = at.y + 0.88 - max(0.6 - half.x, (half.x - 0.6) * 6)
  if at.y < 0 and in_ear > 0 {
    return if in_ear > 0.2 and half.x < 0.58 { :rose } else { :caramel }
  }

  stripes((at.x + at.y) * 5, [:blueberry, :dark])
}
