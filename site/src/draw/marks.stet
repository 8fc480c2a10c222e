// Marks on what the chosen tool can act on, with the one under the pointer picked out.
import shading { Rgb, Vec2, srgb, vec2, white }
import ../flights
import ../rules/hoppers { HopperId }
import ../rules/layout
import ../rules/sockets
import ../rules/world { World }
import ../tools { Brush, Target, Tool }
import ./machines
import ./parts { Part, disc, rod, slab }
import ./shapes { iron }
import ./shot { Shot, vec }
import ./sweets

const picked_color = srgb(0xffd23c)

pub fn for_tool(
  shot: Shot,
  world: World,
  tool: Tool,
  brush: Brush,
  hopper: HopperId,
  target: Target?,
) -> List<Part> {
  var all = List<Part>()
  match tool {
    :look => if target is some(:carton(ride, tile)) {
      mark_carton(edit all, shot, flights.middle_of(shot.time, ride, tile))
    }
    :arms => mark_sockets(edit all, shot, world, target)
    :reverse => mark_directions(edit all, shot, world, target)
    :reroute => {
      mark_switches(edit all, shot, target)
      mark_directions(edit all, shot, world, target)
    }
    :paint => if target is some(:picture(place)) { mark_brush(edit all, shot, brush, vec(place)) }
    :hoppers => {
      mark_directions(edit all, shot, world, target)
      mark_hoppers(edit all, shot, world, hopper, target)
    }
  }

  all
}

fn line_width(shot: Shot) -> F32 { max(shot.pixel * 2.5, 30) }

fn mark_carton(edit all: List<Part>, shot: Shot, middle: Vec2) {
  all.push(slab(middle, vec2(440, 440), 140, picked_color).outlined(line_width(shot)))
}

fn mark_sockets(edit all: List<Part>, shot: Shot, world: World, target: Target?) {
  for id, socket in sockets.all {
    if not world.crew.posts[id].is_staffed { add_plus(edit all, vec(socket.base)) }
    if target == :socket(id) {
      all.push(disc(vec(socket.base), 260, picked_color).outlined(line_width(shot)))
    }
  }
}

fn add_plus(edit all: List<Part>, middle: Vec2) {
  all.push(disc(middle, 150, picked_color))
  for way in [vec2(70, 0), vec2(0, 70)] { all.push(rod(middle - way, middle + way, 22, iron)) }
}

// The arrows are at the joints between pieces, where no line or hopper is in the way.
fn mark_directions(edit all: List<Part>, shot: Shot, world: World, target: Target?) {
  scale = 1 + shot.remoteness() * 0.4
  for ring, stops in world.factory.track.loops {
    color = if target is some(:belt(spot)) and spot.ring == ring { picked_color } else { white }
    for index, stop in stops {
      if index > 0 and stops[index - 1].piece == stop.piece { continue }
      add_arrow(
        edit all,
        vec(stop.pose.middle),
        vec(stop.pose.across).normalize_or_zero(),
        color,
        scale,
      )
    }
  }
}

// `right` is to the right of the way that the arrow points.
fn add_arrow(edit all: List<Part>, middle: Vec2, right: Vec2, color: Rgb, scale: F32) {
  (sign, ahead) = (disc(middle, 400 * scale, color, bevel: 60), right.perpendicular() * -scale)
  all.extend([sign.shadow(90), sign])
  for side in [F32(-190), 190] {
    all.push(
      rod(
        middle + ahead * 150,
        middle - ahead * 70 + right * (side * scale),
        55 * scale * scale,
        iron,
      )
    )
  }
}

fn mark_switches(edit all: List<Part>, shot: Shot, target: Target?) {
  half_size = vec2(F32(layout.gap_length / 2), F32(layout.switch_half_height))
  for index, switch in layout.switches {
    is_picked = target == :switch(index)
    area = slab(vec(switch.center()), half_size, 700, if is_picked { picked_color } else { white })
    all.push(area.glow(10, if is_picked { 0.1 } else { 0.03 }))
    all.push(area.outlined(line_width(shot)))
  }
}

fn mark_brush(edit all: List<Part>, shot: Shot, brush: Brush, middle: Vec2) {
  radius = F32(brush.size.radius)
  all.push(disc(middle, radius, white).outlined(shot.pixel * 5))
  all.push(disc(middle, radius, brush.kind.map(sweets.color_of) else iron).outlined(shot.pixel * 3))
}

// From afar the carousels are enlarged, so that their recipes can be read. The chosen one is
// ringed.
fn mark_hoppers(edit all: List<Part>, shot: Shot, world: World, chosen: HopperId, target: Target?) {
  scale = 1 + shot.remoteness() * 0.8
  for id, place in hoppers.places {
    machines.add_carousel(edit all, shot.time, vec(place), world.hoppers.recipes[id], scale)
    if id != chosen and target != :hopper(id) { continue }
    radius = (machines.carousel_radius + 280) * scale
    all.push(disc(vec(place), radius, iron).outlined(line_width(shot) * 1.8))
    all.push(
      disc(vec(place), radius, if id == chosen { picked_color } else { white })
        .outlined(line_width(shot))
    )
  }
}
