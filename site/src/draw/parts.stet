// The machinery is all made of rounded rectangles, which one shader draws.
import gpu
import graphics { RenderPass }
import shading { Quad, Rgb, Rgba, Vec2, abs, black, saturate, smoothstep, vec2 }
import ./shapes { coverage, lit, rounded_box, shadow_way }
import ./shot { Shot }

// A solid part has a beveled edge, a soft one fades out as a shadow does, and an outline is a line.
pub type Finish = solid | soft | outline

// `edge` is the width of its bevel, its fade or its line.
pub data Part {
  middle: Vec2,
  half_size: Vec2,
  heading: Vec2 = vec2(1, 0),
  radius: F32,
  color: Rgb,
  opacity: F32 = 1,
  finish: Finish = :solid,
  edge: F32 = 30,
}

pub fn slab(middle: Vec2, half_size: Vec2, radius: F32, color: Rgb, bevel: F32 = 30) -> Part {
  Part { middle, half_size, radius, color, edge: bevel }
}

pub fn disc(middle: Vec2, radius: F32, color: Rgb, bevel: F32 = 30) -> Part {
  slab(middle, vec2(radius, radius), radius, color, bevel: bevel)
}

pub fn rod(from: Vec2, to: Vec2, radius: F32, color: Rgb) -> Part {
  half_size = vec2((to - from).length() / 2 + radius, radius)
  heading = (to - from).normalize() else vec2(1, 0)
  Part { middle: from.mix(to, 0.5), half_size, heading, radius, color, edge: radius }
}

// The shadow that this part casts from a height.
pub fn Part.shadow(self, height: F32, opacity: F32 = 0.7) -> Part {
  middle = @middle + shadow_way * height
  Part { ..self, middle, color: black, opacity, finish: :soft, edge: 15 + height * 0.5 }
}

pub fn Part.glow(self, width: F32, opacity: F32) -> Part {
  Part { ..self, opacity, finish: :soft, edge: width }
}

pub fn Part.outlined(self, width: F32, opacity: F32 = 1) -> Part {
  Part { ..self, opacity, finish: :outline, edge: width }
}

pub fn draw(edit pass: RenderPass, shot: Shot, take parts: List<Part>) {
  parts.retain(part => shot.shows(part.middle, part.half_size.x + part.half_size.y + part.edge))
  pixel_width = shot.pixel
  pass.draw_quads(
    gpu.Buffer.of(parts),
    :alpha,
    part => part.quad(pixel_width),
    (pixel, part) => part.color_at(pixel.position_2d(), pixel_width),
  )
}

fn Part.quad(self, pixel: F32) -> Quad {
  reach = @half_size + pixel + (if @finish == :solid { 0 } else { @edge })
  Quad { center: @middle, across: @heading * reach.x, down: @heading.perpendicular() * reach.y }
}

fn Part.distance_to(self, at: Vec2) -> F32 {
  offset = at - @middle
  rounded_box(vec2(offset.dot(@heading), offset.cross(@heading)), @half_size, @radius)
}

fn Part.color_at(self, at: Vec2, pixel: F32) -> Rgba {
  distance = @distance_to(at)
  match @finish {
    :soft => @color.with_alpha(smoothstep(@edge + pixel, -@edge - pixel, distance) * @opacity)
    :outline => @color.with_alpha(coverage(abs(distance) - @edge / 2, pixel) * @opacity)
    :solid => {
      inward =
        vec2(distance - @distance_to(at + vec2(2, 0)), distance - @distance_to(at + vec2(0, 2))) / 2
      steepness = saturate(1 + distance / @edge)
      color = lit(@color, inward * (steepness + steepness.powi(4)) * 0.9, 0.45)
      color.with_alpha(coverage(distance, pixel) * @opacity)
    }
  }
}
