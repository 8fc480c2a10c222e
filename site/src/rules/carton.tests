test "a carton's hollows ride along its line, in rows from the top left" {
  ride = Ride { line: 1, starts_at: 50 }
  expect ride.place_of(12, 50) == Point { x: -2700, y: 4500 }
  expect ride.place_of(1, 150) == Point { x: -1900 - 116, y: 4500 - 232 }
  expect ride.middle(ride.ends_at()).x == line_end_x
}

test "a hollow accepts one chocolate, of its own kind" {
  var carton =
    Carton(Order { tile: 0, assortment: [Kind.rose; 25] }, Ride { line: 0, starts_at: 0 })
  expect not carton.hollows[3].accepts(:dark)
  carton.put(3, :rose)
  expect not carton.hollows[3].accepts(:rose) and carton.hollows[4].accepts(:rose)
  expect (carton.count_of(:rose), carton.count_of(:dark), carton.gap_count()) == (1, 0, 24)
}
