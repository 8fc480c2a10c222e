// A carton that's shipped gets a lid and a ribbon, and flies away to the right.
import shading { Vec2, direction, smoothstep, vec2 }
import ../flights
import ../rules/carton
import ../rules/world { Shipment }
import ./parts { Part, disc, slab }
import ./shapes { brass, plum }
import ./shot { Time }

const wrapping_ticks: F32 = 45

// A tile may be cleared before its carton has landed, so a parcel carries on along that path. One
// that's replaced is under the new carton, and leaves at once.
pub fn leaving(time: Time, shipments: [Shipment]) -> List<Part> {
  shipments.flat_map(shipment => {
    (box, age) = (shipment.box, time.since(flights.wrapped_at(shipment)))
    if age < 0 { return [] }
    flown = if shipment.is_replaced { age } else { max(age - wrapping_ticks, 0) }
    middle = flights.middle_of(time, box.ride, box.tile) + vec2(flown * flown * 1.2, 0)
    lift = max(smoothstep(0, 50, flown), flights.lift_of(time, box.ride))
    parcel(middle, lift, direction(flown * flown * 0.00006))
  })
}

fn parcel(middle: Vec2, lift: F32, heading: Vec2) -> List<Part> {
  half = F32(carton.width / 2) * (1 + lift * 0.5)
  lid = Part { ..slab(middle, vec2(half, half), 40, plum * 1.6, bevel: 50), heading }
  ribbon = Part { ..slab(middle, vec2(half, half * 0.16), 4, brass, bevel: 14), heading }
  bow = heading.rotate(direction(0.8)) * (half * 0.32)
  [
    lid.shadow(30 + lift * 400),
    lid,
    ribbon,
    Part { ..ribbon, heading: heading.perpendicular() },
    disc(middle + bow, half * 0.22, brass * 1.3).outlined(half * 0.12),
    disc(middle - bow, half * 0.22, brass * 1.3).outlined(half * 0.12),
    disc(middle, half * 0.17, brass * 1.3, bevel: 50),
  ]
}
