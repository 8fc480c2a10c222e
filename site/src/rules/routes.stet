// How the switches are set and which way each piece runs, and the loops that this makes.
import ./floor { Point }
import ./layout { Piece, Pose, Setting, Shape }

// `is_backward` has an item for each piece. All the pieces of a loop run the same way round it.
pub type Routes { pub readonly settings: List<Setting>, pub readonly is_backward: List<Bool> }

// A place for a slat on a loop, with its pose's `across` to the right of the way that the loop
// runs. Its station is a number that stays the same when the routes change.
pub data Stop { station: Size, piece: Size, shape: Shape, pose: Pose, is_backward: Bool }
  where is_near_floor(pose.middle) and is_near_floor(pose.across)

// The belts are under 30,000 long. Any limit shows that placing a pocket can't overflow.
fn is_near_floor(point: Point) -> Bool {
  -100_000 < point.x < 100_000 and -100_000 < point.y < 100_000
}

// A piece, and the way that a loop runs along it.
data Leg { piece: Size, is_backward: Bool }

pub fn Routes.new(settings: [Setting]) -> Routes {
  pieces = layout.pieces(settings)
  var routes = Routes { settings, is_backward: List.filled(pieces.size, false) }
  routes.align(pieces)
  routes
}

// These very routes, unless the floor has other switches or pieces, or two pieces run against each
// other.
pub fn Routes.of(settings: [Setting], is_backward: [Bool]) -> Routes? {
  claim if result is some(routes) {
    routes.settings == settings and routes.is_backward == is_backward
  }

  if settings.size != layout.switches.size { return none }
  pieces = layout.pieces(settings)
  if is_backward.size != pieces.size { return none }
  for piece in 0..pieces.size {
    next = leg_after(pieces, Leg { piece, is_backward: is_backward[piece] })
    if next.is_backward != is_backward[next.piece] { return none }
  }

  Routes { settings, is_backward }
}

pub fn Routes.with_switch_thrown(self, switch: Size) -> Routes {
  var routes = self
  routes.settings[switch] = @settings[switch].next()
  routes.align(layout.pieces(routes.settings))
  routes
}

// Reverses the whole loop that this piece is part of.
pub fn Routes.with_loop_reversed(self, piece: Size) -> Routes {
  var routes = self
  for leg in trace(layout.pieces(@settings), Leg { piece, is_backward: not @is_backward[piece] }) {
    routes.is_backward[leg.piece] = leg.is_backward
  }

  routes
}

// A switch may join belts that were running against each other. The longer part then has its way.
fn Routes.align(edit self, pieces: [Piece]) {
  for legs in @legs_of_loops(pieces) {
    votes_to_turn = legs.sum(leg => {
      pieces[leg.piece].slats * (if leg.is_backward == @is_backward[leg.piece] { -1 } else { 1 })
    })

    for leg in legs {
      @is_backward[leg.piece] = leg.is_backward != (votes_to_turn > 0)
    }
  }
}

fn Routes.legs_of_loops(self, pieces: [Piece]) -> List<List<Leg>> {
  var loops = List<List<Leg>>()
  for piece in 0..pieces.size {
    if loops.any(legs => legs.any(leg => leg.piece == piece)) { continue }
    loops.push(trace(pieces, Leg { piece, is_backward: @is_backward[piece] }))
  }

  loops
}

// Follows the belt from one piece until it comes back.
fn trace(pieces: [Piece], first: Leg) -> List<Leg> {
  var legs: List<Leg> = [first]
  loop {
    next = leg_after(pieces, legs[legs.size - 1])
    if next.piece == first.piece { return legs }
    legs.push(next)
  }
}

fn leg_after(pieces: [Piece], leg: Leg) -> Leg {
  joint = if leg.is_backward { pieces[leg.piece].from } else { pieces[leg.piece].to }
  for index, piece in pieces {
    if index != leg.piece and (piece.from == joint or piece.to == joint) {
      return Leg { piece: index, is_backward: piece.to == joint }
    }
  }

  panic("a belt has a loose end")
}

// The stops of each loop, in the order that a slat comes to them.
pub fn Routes.loops(self) -> List<List<Stop>> {
  pieces = layout.pieces(@settings)
  @legs_of_loops(pieces).map(legs => legs.flat_map(leg => leg.stops(pieces)))
}

fn Leg.stops(self, pieces: [Piece]) -> List<Stop> {
  (piece, first_station) = (pieces[@piece], pieces[..@piece].sum(earlier => earlier.slats))
  List.filled_by(piece.slats, step => {
    slat = if @is_backward { piece.slats - 1 - step } else { step }
    Stop {
      station: first_station + slat,
      piece: @piece,
      shape: piece.shape,
      pose: if @is_backward { piece.pose(slat).turned_around() } else { piece.pose(slat) },
      is_backward: @is_backward,
    }
  })
}
