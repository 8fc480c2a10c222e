// The viewer's tools, and what each one would act on at a place.
import ./rules/carton { Ride, Tile }
import ./rules/display
import ./rules/floor { Point }
import ./rules/hoppers { HopperId }
import ./rules/kinds { Kind, kind_count }
import ./rules/layout
import ./rules/sockets { SocketId }
import ./rules/track { Spot, Track }
import ./rules/world { World }

// This takes in its rails.
const overpass_half_width = floor.belt_half_width + 60

// From afar a hopper is smaller than a fingertip, so a tap this near to one will do.
const hopper_reach = 3000

pub table Tool | label: Str | hint: Str {
  look         | "Look"     | "Drag to move, scroll or pinch to zoom, and tap a box to ride along with it."
  arms         | "Arms"     | "Tap a socket to add or remove an arm. A blue lamp marks a line that leaves gaps."
  reverse      | "Reverse"  | "Tap a belt to run its whole loop the other way."
  reroute      | "Reroute"  | "Tap a switch to make its belts cross, turn back or run straight."
  paint        | "Paint"    | "Paint on the display. Boxes with pink rims will rush your order down the lines."
  hoppers      | "Hoppers"  | "Tap a hopper, and choose its recipe."
}

pub fn Tool.shows_loops(self) -> Bool { self is :reverse | :reroute | :hoppers }

pub table BrushSize | label: Str     | radius: Int {
  fine              | "Fine brush"   | 90
  medium            | "Medium brush" | 300
  broad             | "Broad brush"  | 800
}

// A brush with no kind wipes paint off.
pub data Brush { kind: Kind? = Kind.white, size: BrushSize = :medium }

// A pointer can move a long way between events, so this dabs all along the way.
pub fn Brush.stroke(self, edit world: World, from: Point, to: Point) {
  dabs = from.distance_squared(to).isqrt() * 2 / @size.radius + 1
  for dab in 0..=dabs { world.paint(from.toward(to, dab, dabs), @size.radius, @kind) }
}

// What the buttons of a hopper's panel do.
pub type Adjustment = toggle(Kind) | set_every_kind(Bool) | toggle_melt | give_to_all

pub fn Adjustment.apply(self, edit world: World, id: HopperId) {
  var recipe = copy world.hoppers.recipes[id]
  match self {
    :toggle(kind) => recipe.kinds[Int(kind)] = not recipe.has(kind)
    :set_every_kind(is_made) => recipe.kinds = [is_made; kind_count]
    :toggle_melt => recipe.is_melting = not recipe.is_melting
    :give_to_all => for other in 0..hoppers.count { world.set_recipe(other, recipe) }
  }

  world.set_recipe(id, recipe)
}

pub type Target =
  | carton(Ride, Tile)
  | socket(SocketId)
  | belt(Spot)
  | switch(Size)
  | picture(Point)
  | hopper(HopperId)

pub fn Tool.target_at(self, world: World, place: Point) -> Target? {
  match self {
    :look => carton_at(world, place)
    :arms => :socket(try sockets.nearest(place))
    :reverse => :belt(try belt_at(world.factory.track, place))
    :reroute => :switch(try layout.switches.find_where(switch => switch.covers(place)))
    :paint => if display.covers(place) { :picture(place) } else { none }
    :hoppers => :hopper(try hopper_near(place))
  }
}

fn hopper_near(place: Point) -> HopperId? {
  nearest = try hoppers.places.min_by(at => at.distance_squared(place))
  if not nearest.is_within(hopper_reach, place) { return none }
  HopperId.of(try hoppers.places.find(nearest))
}

// The nearest belt, unless an overpass lies on top of that one here.
fn belt_at(belts: Track, place: Point) -> Spot? {
  overpasses = belts.spots_where(
    stop => stop.shape == :overpass and stop.pose.middle.is_within(overpass_half_width, place)
  )
  overpasses.first() else try belts.nearest_spot(place, floor.belt_half_width + 200)
}

fn carton_at(world: World, place: Point) -> Target? {
  for berth in world.factory.berths {
    if berth is some(box)
        and box.ride.middle(world.factory.now).is_within(carton.width * 7 / 10, place) {
      return :carton(box.ride, box.tile)
    }
  }

  none
}
