// Draws the belts a slat at a time. The GPU lays out each slat's chocolates.
import gpu
import graphics { RenderPass, Texture }
import shading { Rgb, Rgba, Vec2, abs, black, smoothstep, srgb, vec2 }
import ../rules/factory { Factory }
import ../rules/floor { lane_count }
import ../rules/layout
import ../rules/track { Pocket, Slat, Track, ticks_per_stop }
import ./atlas
import ./shapes { brass, corner_of, coverage, lit, over }
import ./shot { Shot, Time, vec }

const belt_color = srgb(0x4d5560)
const half_width = F32(floor.belt_half_width)
const rail_width: F32 = 56
const shadow_width: F32 = 220

// No setting of the switches makes more loops than this.
pub const loop_colors: [Rgb] = [
  srgb(0x2f80ff), srgb(0xff5c9e), srgb(0x2fc050), srgb(0xe8b020), srgb(0x7a30d8), srgb(0x40e0e0),
  srgb(0xd01810), srgb(0xb8b8b8),
]

// A line across the belt. `across` reaches from its middle to the edge by the last lane.
data Edge { middle: Vec2, across: Vec2 }

// A slat's edges and center line, and four bits for each lane: 0 if it's empty, or else its kind
// plus 1.
data SlatView {
  back: Edge,
  center: Edge,
  front: Edge,
  low_lanes: u32,
  high_lanes: u32,
  id: u32,
  loop_color: Rgb,
}

// Just after a change, the slats are drawn partway from where they would have been. Changes may
// come faster than their swings end, so there's a list of those, oldest first.
pub data Swing { from: Track, progress: F32 = 0 }

pub fn draw(
  edit pass: RenderPass,
  shot: Shot,
  factory: Factory,
  swings: [Swing],
  sweets: Texture,
  shows_loops: Bool,
) {
  var level = List<SlatView>(), raised = List<SlatView>()
  for seen in slats_in_view(shot, factory, swings) {
    stop = factory.track.stop_of(Int(seen.id), shot.time.tick)
    if stop.shape == :overpass { raised.push(seen) } else { level.push(seen) }
  }

  draw_slats(edit pass, shot, level, sweets, shows_loops)
  draw_slats(edit pass, shot, raised, sweets, shows_loops)
}

// Where a pocket is drawn.
pub fn place_of(time: Time, belts: Track, swings: [Swing], pocket: Pocket) -> Vec2 {
  swung_edge(time, belts, swings, pocket / lane_count, 0).place_in_lane(u32(pocket % lane_count))
}

// A swinging slat may be far from its stop, so none is left out until the swings are over.
fn slats_in_view(shot: Shot, factory: Factory, swings: [Swing]) -> List<SlatView> {
  var views = List<SlatView>()
  for slat in 0..layout.slat_count {
    stop = factory.track.stop_of(slat, shot.time.tick)
    if swings.is_empty() and not shot.shows(vec(stop.pose.middle), 1200) { continue }
    views.push(slat_view(shot.time, factory, swings, slat))
  }

  views
}

fn slat_view(time: Time, factory: Factory, swings: [Swing], slat: Slat) -> SlatView {
  SlatView {
    back: swung_edge(time, factory.track, swings, slat, -0.5),
    center: swung_edge(time, factory.track, swings, slat, 0),
    front: swung_edge(time, factory.track, swings, slat, 0.5),
    low_lanes: packed_lanes(factory, slat, 0, 8),
    high_lanes: packed_lanes(factory, slat, 8, lane_count),
    id: u32(slat),
    loop_color: loop_colors[factory.track.ring_of(slat)],
  }
}

// The latest swing starts from wherever the earlier ones have got to.
fn swung_edge(time: Time, belts: Track, swings: [Swing], slat: Slat, stops_ahead: F32) -> Edge {
  to = edge_of(time, belts, slat, stops_ahead)
  latest = swings.last() else return to
  from = swung_edge(time, latest.from, swings[..swings.size - 1], slat, stops_ahead)
  part = smoothstep(0, 1, latest.progress)
  Edge { middle: from.middle.mix(to.middle, part), across: from.across.mix(to.across, part) }
}

// A slat's edge is where its middle would be half a stop away, so neighbors meet even on a bend.
fn edge_of(time: Time, belts: Track, slat: Slat, stops_ahead: F32) -> Edge {
  flip: F32 = if belts.is_flipped(slat) { -1 } else { 1 }
  progress = time.cycle(ticks_per_stop) + stops_ahead * flip
  tick = time.tick + progress.floor().to_int_clamped(-1, 1) * ticks_per_stop
  (behind, ahead) =
    (belts.stop_of(slat, tick).pose, belts.stop_of(slat, tick + ticks_per_stop).pose)
  part = shading.fract(progress)
  Edge {
    middle: vec(behind.middle).mix(vec(ahead.middle), part),
    across: vec(behind.across).mix(vec(ahead.across), part) * flip,
  }
}

fn packed_lanes(factory: Factory, slat: Slat, from: track.Lane, to: Int) -> u32 {
  var bits: u32 = 0
  for lane in reverse from..to {
    bits = bits <<% 4
    if factory.pockets[track.pocket_of(slat, lane)] is some(kind) { bits |= atlas.loose(kind) + 1 }
  }

  bits
}

fn Edge.place_in_lane(self, lane: u32) -> Vec2 {
  @middle + @across * ((F32(lane) * 2 + 1) / F32(lane_count) - 1)
}

fn draw_slats(
  edit pass: RenderPass,
  shot: Shot,
  views: [SlatView],
  sweets: Texture,
  shows_loops: Bool,
) {
  slats = gpu.Buffer.of(views)
  draw_surfaces(edit pass, shot, slats)
  draw_chocolates(edit pass, shot, slats, sweets)
  if shows_loops { draw_loop_colors(edit pass, shot, slats) }
}

// From afar each loop is plainly one color. Close up it's only tinted, so that its chocolates show.
fn draw_loop_colors(edit pass: RenderPass, shot: Shot, slats: gpu.Buffer<SlatView>) {
  (camera, opacity) = (shot.camera, 0.12 + shot.remoteness() * 0.65)
  pass.draw(
    :triangle_strip,
    4,
    slats.size,
    :alpha,
    (number, index) => {
      (slat, corner) = (try slats.items().get(index), corner_of(number))
      edge = if corner.y == 0 { slat.back } else { slat.front }
      (camera.project(edge.middle + edge.across * (corner.x * 2 - 1)), slat.loop_color)
    },
    (_, color, _) => color.with_alpha(opacity),
  )
}

fn draw_surfaces(edit pass: RenderPass, shot: Shot, slats: gpu.Buffer<SlatView>) {
  (camera, pixel) = (shot.camera, shot.pixel)
  pass.draw(
    :triangle_strip,
    4,
    slats.size,
    :premultiplied,
    (number, index) => {
      (slat, corner) = (try slats.items().get(index), corner_of(number))
      edge = if corner.y == 0 { slat.back } else { slat.front }
      offset = (corner.x * 2 - 1) * (half_width + rail_width + shadow_width)
      (camera.project(edge.middle + edge.across * (offset / half_width)), vec2(offset, corner.y))
    },
    (_, at, _) => surface_color(at.x, at.y, pixel),
  )
}

// `offset` is measured from the middle of the belt, and `along` runs from 0.0 to 1.0 over a slat.
fn surface_color(offset: F32, along: F32, pixel: F32) -> Rgba {
  outside = abs(offset) - half_width - 8
  seam = smoothstep(0.42, 0.5, abs(along - 0.5)) * smoothstep(30, 6, pixel)

  // From far away the belt is darker, or its gray would wash out the colors of the chocolates.
  dimming = 1 - smoothstep(8, 32, pixel) * 0.7
  surface = belt_color * dimming * (1 - seam * 0.3) * (1 - smoothstep(-90, 0, outside) * 0.35)
  on_rail = shading.clamp(outside / rail_width * 2 - 1, -1, 1) * shading.sign(offset)
  shadow = black.with_alpha(smoothstep(rail_width + shadow_width - 8, 0, outside).powi(2) * 0.85)
  railed = over(
    shadow,
    lit(brass, vec2(0, abs(on_rail) * 1.6 - 0.5), 0.6),
    coverage(outside - rail_width, pixel),
  )
  over(railed, surface, coverage(outside, pixel))
}

fn draw_chocolates(
  edit pass: RenderPass,
  shot: Shot,
  slats: gpu.Buffer<SlatView>,
  sweets: Texture,
) {
  (camera, pixel) = (shot.camera, shot.pixel)
  pass.draw(
    :triangle_strip,
    4,
    slats.size * lane_count,
    :premultiplied,
    (number, index) => {
      slat = try slats.items().get(u32.wrap(index) / lane_count)
      lane = u32.wrap(index) % lane_count
      code = ((if lane < 8 { slat.low_lanes } else { slat.high_lanes }) >> (lane % 8 * 4)) & 15
      if code == 0 { return none }

      angle = (((slat.id *% lane_count +% lane) *% 2_654_435_761) >> 16) % atlas.angle_count
      uv = corner_of(number)
      at = slat.center.place_in_lane(lane) + (uv - 0.5) * atlas.sprite_width
      (camera.project(at), (uv, atlas.turned(code -% 1, angle)))
    },
    (_, (uv, sprite), _) => atlas.sample(sweets, sprite, uv, pixel),
  )
}
