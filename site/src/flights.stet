// Where each carton is seen. The factory puts one on display as it leaves its line, but the viewer
// sees it fly there, and sees the one that it replaces until it has landed.
import math { pi }
import shading { Vec2, sin, smoothstep }
import ./draw/shot { Time, vec }
import ./rules/carton { Carton, Ride, Tile }
import ./rules/display
import ./rules/floor { Tick }
import ./rules/world { Shipment, World }

// A carton takes this long to be lifted from the end of its line to its tile.
pub const flight_ticks = 130

// When a carton that has been shipped turns into a parcel.
pub fn wrapped_at(shipment: Shipment) -> Tick {
  if shipment.is_replaced { shipment.tick + flight_ticks } else { shipment.tick }
}

// The cartons that have been shipped, and aren't yet wrapped.
pub fn staying_cartons(time: Time, world: World) -> List<Carton> {
  world.shipments.filter_map(shipment => if time.tick < wrapped_at(shipment) {
    shipment.box
  } else {
    none
  })
}

pub fn carton_seen_on(time: Time, world: World, staying: [Carton], tile: Tile) -> read Carton? {
  if world.factory.display[tile] is some(box) and has_landed(time, box.ride) { return box }
  for box in staying {
    if box.tile == tile and has_landed(time, box.ride) { return box }
  }

  none
}

pub fn has_landed(time: Time, ride: Ride) -> Bool { time.tick >= ride.ends_at() + flight_ticks }

// How much of its flight a carton has made, from 0.0 to 1.0.
fn flown(time: Time, ride: Ride) -> F32 {
  smoothstep(0, F32(flight_ticks), time.since(ride.ends_at()))
}

pub fn lift_of(time: Time, ride: Ride) -> F32 { sin(flown(time, ride) * pi) }

// Where a carton is, whether that's on its line, in the air or on display.
pub fn middle_of(time: Time, ride: Ride, tile: Tile) -> Vec2 {
  on_line = time.place_on(tick => ride.middle(tick))
  on_line.mix(vec(display.tile_middle(tile)), flown(time, ride))
}
