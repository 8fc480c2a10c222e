// A Track panics unless this holds, so it's tried for all 59,049 settings.
test "however the switches are set, each piece is on just one loop" {
  set_time_limit(5m)
  var routes = Routes([Setting.through; 10])
  for number in 0..Setting.all.size.pow(10) {
    for switch in 0..10 {
      routes.settings[switch] = Setting.all[number / Setting.all.size.pow(switch) % 3]
    }

    // After a switch is thrown, the pieces may point either way.
    turned = number % routes.is_backward.size
    routes.is_backward[turned] = not routes.is_backward[turned]

    pieces = layout.pieces(routes.settings)
    var visits = List.filled(pieces.size, 0)
    loops = routes.legs_of_loops(pieces)
    for legs in loops {
      for leg in legs { visits[leg.piece] += 1 }
    }

    expect visits.all(count => count == 1) and pieces.sum(piece => piece.slats) == layout.slat_count

    // The picture has this many colors for them.
    expect loops.size <= 8
  }
}
