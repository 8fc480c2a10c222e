// The machinery that stays put: the lines, the presses that fold cartons, the hoppers, and the
// display's frames.
import math { tau }
import shading { Vec2, direction, srgb, vec2 }
import ../rules/carton
import ../rules/display
import ../rules/factory { Factory }
import ../rules/ledger
import ../rules/floor { Line }
import ../rules/hoppers
import ../rules/kinds { Kind, kind_count }
import ../rules/recipe { Recipe }
import ./numerals
import ./parts { Part, disc, rod, slab }
import ./shapes { brass, cream, iron, plum, steel }
import ./shot { Time, vec }
import ./sweets

const line_color = srgb(0xd9c3a5)
const velvet = srgb(0x1c0f12)
const heat_color = srgb(0xff6a10)
const cleat_gap = F32(carton.speed * carton.ticks_between_cartons * floor.line_count)

pub const carousel_radius: F32 = 460

// The parts that cartons rest on.
pub fn below_cartons(time: Time, factory: Factory) -> List<Part> {
  var all = List<Part>()
  for line in 0..floor.line_count { add_line(edit all, time, line) }
  for line, is_failing in ledger.lines_leaving_gaps(factory) {
    add_lamp(edit all, time, line, is_failing)
  }

  for panel in 0..display.panel_count { add_frame(edit all, vec(display.panel_middle(panel))) }
  all
}

// The parts that cartons and chocolates pass under.
pub fn above_cartons(time: Time, recipes: [Recipe]) -> List<Part> {
  var all = List<Part>()
  for line in 0..floor.line_count {
    add_press(edit all, time, line)
    add_number(edit all, line)
  }

  for id, place in hoppers.places { add_hopper(edit all, time, vec(place), recipes[id]) }
  all
}

// Runs from 0.0 to 1.0 between the start of one of this line's cartons and the next.
fn beat_of(time: Time, line: Line) -> F32 {
  turn = time.cycle(carton.ticks_between_cartons * floor.line_count)
  shading.fract(turn - F32(line) / F32(floor.line_count))
}

fn add_line(edit all: List<Part>, time: Time, line: Line) {
  y = F32(floor.line_y(line))
  (start, end) = (vec2(F32(floor.line_start_x), y), vec2(F32(carton.line_end_x) + 480, y))
  half_size = vec2((end.x - start.x) / 2, F32(floor.line_half_width))
  bed = slab(start.mix(end, 0.5), half_size + 30, 160, plum, bevel: 50)
  all.extend([bed.shadow(150), bed, slab(bed.middle, half_size - 22, 110, line_color, bevel: 8)])

  // A cleat pushes each carton along.
  for k in 0..carton.berth_count / floor.line_count {
    x = start.x + (F32(k) + beat_of(time, line)) * cleat_gap - F32(carton.width / 2 + 24)
    all.push(rod(vec2(x, y - 240), vec2(x, y + 240), 22, plum))
  }
}

fn add_lamp(edit all: List<Part>, time: Time, line: Line, is_lit: Bool) {
  middle = vec2(F32(carton.line_end_x) + 760, F32(floor.line_y(line)))
  mount = disc(middle, 200, brass, bevel: 60)
  all.extend([mount.shadow(120), mount])
  if is_lit {
    pulse = 0.4 + shading.sin(time.cycle(70) * tau) * 0.2
    all.push(disc(middle, 260, shapes.gap_color).glow(260, pulse))
  }

  all.push(disc(middle, 140, if is_lit { shapes.gap_color } else { iron }, bevel: 130))
}

fn add_frame(edit all: List<Part>, middle: Vec2) {
  inside = vec2(1, 1) * F32(display.panel_width / 2)
  frame = slab(middle, inside + 380, 260, brass, bevel: 190)
  all.extend([frame.shadow(260), frame, slab(middle, inside + 130, 90, velvet, bevel: 4)])
}

// A press stamps once for each carton that comes out of it.
fn add_press(edit all: List<Part>, time: Time, line: Line) {
  middle = vec2(F32(floor.line_start_x) - 200, F32(floor.line_y(line)))
  housing = slab(middle, vec2(600, 560), 200, plum, bevel: 150)
  lift = shading.sin(beat_of(time, line) * tau / 2)
  ram = slab(middle, vec2(250, 250) + lift * 70, 70, brass, bevel: 80)
  all.extend([housing.shadow(200), housing, slab(middle, vec2(380, 380), 110, iron, bevel: 6)])
  all.extend([ram.shadow(lift * 110), ram, disc(middle, 110 + lift * 30, cream, bevel: 90)])
}

// The sign is on the back of the press, and large enough to read with all the belts in view.
fn add_number(edit all: List<Part>, line: Line) {
  middle = vec2(F32(floor.line_start_x) - 1060, F32(floor.line_y(line)))
  sign = slab(middle, vec2(430, 520), 200, cream, bevel: 40)
  all.extend([sign.shadow(200), sign])
  all.extend(numerals.of_line(line, middle, 640, iron))
}

fn add_hopper(edit all: List<Part>, time: Time, middle: Vec2, recipe: Recipe) {
  half_size = vec2(F32(hoppers.half_length), F32(hoppers.half_width))
  housing =
    slab(middle, half_size, 130, if recipe.is_melting { heat_color } else { plum }, bevel: 120)
  all.extend([housing.shadow(190), housing])
  for y in [F32(-560), 560] {
    all.push(rod(middle + vec2(-260, y), middle + vec2(260, y), 34, brass))
  }

  add_carousel(edit all, time, middle, recipe, 1)
}

// A hopper's carousel has a vat for each kind of its recipe, and glows while Melt is on.
pub fn add_carousel(edit all: List<Part>, time: Time, middle: Vec2, recipe: Recipe, scale: F32) {
  if recipe.is_melting {
    flicker = 0.85 + shading.sin(time.cycle(50) * tau) * 0.15
    all.push(disc(middle, (carousel_radius + 190) * scale, heat_color).glow(130 * scale, flicker))
  }

  all.push(disc(middle, carousel_radius * scale, brass, bevel: 40))
  all.push(disc(middle, (carousel_radius - 32) * scale, iron, bevel: 6))
  for kind in Kind.all {
    if not recipe.has(kind) { continue }
    way = direction((time.cycle(420) + F32(Int(kind)) / F32(kind_count)) * tau)
    vat = middle + way * (300 * scale)
    all.push(rod(middle, vat, 14 * scale, steel))

    // Without its rim, a vat of dark chocolate would be lost on the iron.
    all.push(disc(vat, 116 * scale, steel))
    all.push(disc(vat, 102 * scale, sweets.color_of(kind), bevel: 80))
  }

  all.push(disc(middle, 95 * scale, brass, bevel: 90))
}
