// Draws the cartons on the lines and on display, and a sketch of each tile that has none yet.
import gpu
import graphics { RenderPass, Texture }
import shading { Rgb, Rgba, Vec2, black, fract, smoothstep, srgb, vec2 }
import ../flights { carton_seen_on, flight_ticks, has_landed, staying_cartons }
import ../rules/carton { Carton, Hollow, Tile, hollow_count, hollows_across }
import ../rules/display
import ../rules/orders { Cell }
import ../rules/world { World }
import ../wipes { Wipes }
import ./atlas { Look, Sprite }
import ./shapes { brass, coverage, over, rounded_box, shadow_way }
import ./shot { Shot, Time, vec }

// By this long after a carton lands, the parcel of the one that it replaced is out from under it.
const sliding_ticks = 30

const half_width = F32(carton.width / 2)
const pink = srgb(0xff4fd0)

// Waiting paint has stripes this far apart, so they join up from tile to tile.
const hatch_gap = F32(carton.width / 2)

// `lift` runs from 0.0 at rest to 1.0 at the top of its flight.
data CartonView { middle: Vec2, rim: Rgb, lift: F32 = 0, shadow: F32 = 0 }

// Each view has 25 of the sprites, in the same order.
data Batch { views: List<CartonView> = [], sprites: List<Sprite> = [] }

pub fn draw_at_rest(
  edit pass: RenderPass,
  shot: Shot,
  world: World,
  wiped: Wipes,
  sweets: Texture,
) {
  var batch = Batch {}
  for place in world.factory.berths {
    box = place else continue
    middle = flights.middle_of(shot.time, box.ride, box.tile)
    if not shot.shows(middle, half_width * 2) { continue }
    batch.add(CartonView { middle, rim: rim_of(box), shadow: 0.8 }, box, :empty)
  }

  staying = staying_cartons(shot.time, world)
  for tile in 0..carton.tile_count {
    if shot.shows(vec(display.tile_middle(tile)), half_width) {
      batch.add_tile(shot.time, world, wiped, staying, tile)
    }
  }

  batch.draw(edit pass, shot, sweets)
}

// Draws the cartons that are in the air, and those that a parcel is sliding out from under.
pub fn draw_over_parcels(
  edit pass: RenderPass,
  shot: Shot,
  world: World,
  wiped: Wipes,
  sweets: Texture,
) {
  var batch = Batch {}
  staying = staying_cartons(shot.time, world)
  for shipment in world.shipments {
    if shipment.is_replaced and 0 <= shot.time.tick - flights.wrapped_at(shipment) < sliding_ticks {
      batch.add_tile(shot.time, world, wiped, staying, shipment.box.tile)
    }
  }

  for box in staying { batch.add_if_flying(shot.time, box) }
  for place in world.factory.display {
    if place is some(box) { batch.add_if_flying(shot.time, box) }
  }

  batch.draw(edit pass, shot, sweets)
}

fn rim_of(box: Carton) -> Rgb {
  if box.has_pink_rim { pink } else { brass }
}

// A rim dims once it has landed, so that the picture shows and not the grid.
fn rim_on_display(time: Time, box: Carton) -> Rgb {
  gleam = smoothstep(90, 0, time.since(box.ride.ends_at() + flight_ticks))
  (brass * 0.14).mix(rim_of(box), gleam)
}

fn sprite_of(hollow: Hollow, unfilled: Look) -> Sprite {
  atlas.hollow(hollow.meant_for, if hollow.holds is none { unfilled } else { :filled })
}

// A hollow of the display shows a dab while it's waiting for the kind that the viewer has asked
// for, by paint or by a wipe. Otherwise it shows what the carton that's seen there has.
fn sprite_on_display(hollow: Hollow, cell: Cell, is_wiped: Bool) -> Sprite {
  is_waiting = (cell.paint is not none or is_wiped) and hollow.meant_for != cell.wanted()
  if is_waiting { atlas.hollow(cell.wanted(), :dab) } else { sprite_of(hollow, :gap) }
}

// Where no carton is seen, all paint is waiting, and a wipe just brings back the picture's sketch.
fn sprite_without_carton(cell: Cell) -> Sprite {
  atlas.hollow(cell.wanted(), if cell.paint is none { :sketch } else { :dab })
}

fn Batch.add(edit self, seen: CartonView, box: Carton, unfilled: Look) {
  @views.push(seen)
  for hollow in box.hollows { @sprites.push(sprite_of(hollow, unfilled)) }
}

fn Batch.add_if_flying(edit self, time: Time, box: Carton) {
  if has_landed(time, box.ride) { return }
  (middle, lift) = (flights.middle_of(time, box.ride, box.tile), flights.lift_of(time, box.ride))
  @add(CartonView { middle, rim: rim_of(box), lift, shadow: 0.6 }, box, :gap)
}

fn Batch.add_tile(
  edit self,
  time: Time,
  world: World,
  wiped: Wipes,
  staying: [Carton],
  tile: Tile,
) {
  (middle, cells) = (vec(display.tile_middle(tile)), world.orders.cells_of(tile))
  if carton_seen_on(time, world, staying, tile) is some(box) {
    @views.push(CartonView { middle, rim: rim_on_display(time, box) })
    for id, cell in cells {
      @sprites.push(sprite_on_display(box.hollows[id], cell, wiped.has(tile, id)))
    }
  } else {
    @views.push(CartonView { middle, rim: brass * 0.02 })
    for cell in cells { @sprites.push(sprite_without_carton(cell)) }
  }
}

fn Batch.draw(self, edit pass: RenderPass, shot: Shot, sweets: Texture) {
  (views, sprites) = (gpu.Buffer.of(@views), gpu.Buffer.of(@sprites))
  (camera, pixel) = (shot.camera, shot.pixel)
  pass.draw(
    :triangle_strip,
    4,
    views.size,
    :premultiplied,
    (number, index) => {
      seen = try views.items().get(index)
      at = (shapes.corner_of(number) * 2 - 1) * (half_width + seen.shadow * (90 + seen.lift * 600))
      (camera.project(seen.middle + at * (1 + seen.lift * 0.7)), at)
    },
    (_, at, index) => {
      on_grid = (at / atlas.sprite_width + 2.5).map(part => shading.clamp(part, 0, 4.999))
      hollow =
        u32(on_grid.y.to_int_clamped(0, 4)) * hollows_across + u32(on_grid.x.to_int_clamped(0, 4))
      sprite = try sprites.items().get(u32.wrap(index) *% hollow_count +% hollow)
      color = atlas.sample(sweets, sprite, on_grid.map(fract), pixel).rgb()
      inside = if atlas.is_dab(sprite) { hatched(color, sprite, at, pixel) } else { color }
      (try views.items().get(index)).color_at(at, inside, pixel)
    },
  )
}

// From afar, a dab would pass for a chocolate. Close up it's plainly a flat dot, so the stripes
// fade.
fn hatched(color: Rgb, sprite: Sprite, at: Vec2, pixel: F32) -> Rgb {
  // Black leaves a kind's hue as it is. It wouldn't show on dark chocolate, which gets pale lines.
  (ink, share) = if sprite == atlas.hollow(:dark, :dab) {
    (shapes.steel * 0.4, F32(0.14))
  } else {
    (black, F32(0.38))
  }

  from_middle = (fract((at.x + at.y) / hatch_gap) - 0.5).abs()
  stripe = coverage((from_middle - share / 2) * hatch_gap, pixel)
  color.mix(ink, stripe * smoothstep(2, 5, pixel))
}

fn CartonView.color_at(self, at: Vec2, inside: Rgb, pixel: F32) -> Rgba {
  half_size = vec2(half_width, half_width)
  from_edge = rounded_box(at, half_size, 40)
  rim = @rim * (1 - at.dot(shadow_way) / half_width * 0.35)
  color = rim.mix(inside, coverage(from_edge + 26, pixel))

  // Tiles meet edge to edge, and rims that are thinner than a pixel would make a moiré.
  if @shadow == 0 {
    return color.mix((inside * 1.25).mix(rim, 0.05), smoothstep(18, 36, pixel)).opaque()
  }

  blur = 25 + @lift * 70
  shade = smoothstep(blur, -blur, rounded_box(at - shadow_way * (45 + @lift * 300), half_size, 60))
  over(black.with_alpha(shade * @shadow), color, coverage(from_edge, pixel))
}
