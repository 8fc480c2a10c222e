import ../rules/world { shipments_kept }

test "a parcel starts on its tile, and is far off before the world forgets it" {
  shipments = [Shipment { tile: 0, tick: 1000 }]
  expect leaving(Time { tick: 1000 }, shipments)[1].middle == vec(display.tile_middle(0))
  forgotten = Time { tick: 1000 + shipments_kept / 2 * carton.ticks_between_cartons }
  expect leaving(forgotten, shipments).all(part => part.middle.x > 100_000)
}
