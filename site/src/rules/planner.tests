import ./carton { Order }
import ./crew { Crew }
import ./helpers { plain_track }
import ./hoppers { Hoppers }
import ./kinds { Kind }
import ./layout { Setting }
import ./routes { Routes }

// This socket is above the first line, at x = 3900.
const socket_id = 6

// Cartons for roses and then for cherries are coming to the socket, beside full belts.
fn busy_factory(until: Tick, is_primed: Bool = true) -> Factory {
  var factory = Factory(plain_track(), sockets.all.map(socket => socket.base))
  var feed = Hoppers(factory.track, 1)
  if is_primed { feed.prime(edit factory) }
  while factory.now < until {
    if factory.now == 0 {
      factory.load(9, 0, Order { tile: 0, assortment: [Kind.rose; 25] })
    }

    if factory.now == 80 {
      factory.load(2, 0, Order { tile: 1, assortment: [Kind.cherry; 25] })
    }

    factory.advance()
  }

  factory
}

fn chosen(factory: Factory) -> Plan? {
  choose(factory, socket_id, approaches(factory.track, sockets.all[socket_id]), 0)
}

test "an arm favors the carton that's about to leave, until it's too late for that one" {
  factory = busy_factory(730)
  plan = chosen(factory) else panic("no plan")
  expect plan.kind == :rose and plan.berth == 9

  // It could have served the other one instead.
  socket = sockets.all[socket_id]
  offers = best_offers(
    factory,
    socket,
    approaches(factory.track, socket),
    plan.start,
    0,
    [true; kind_count],
  )
  expect quickest_plan(factory, socket, 2, plan.start, offers) is not none

  expect chosen(busy_factory(800))?.kind == :cherry
}

test "an arm has no plan without a carton in range, or without chocolates" {
  expect chosen(busy_factory(300)) is none
  expect chosen(busy_factory(730, is_primed: false)) is none
}

test "nothing is picked from under a line, a hopper, a socket or an overpass" {
  belts = Track(Routes([Setting.cross; 10]))
  overpasses =
    belts.spots_where(stop => stop.shape == :overpass).map(spot => belts.stop_at(spot).pose.middle)
  for socket in sockets.all {
    for approach in approaches(belts, socket) {
      expect (approach.place.y - floor.line_y(socket.line)).abs() > floor.line_half_width + 50
      expect sockets.all.all(other => not other.base.is_within(165, approach.place))
      expect hoppers.places.all(at => not at.is_within(hoppers.half_length, approach.place))
      if belts.stop_at(approach.spot).shape == :underpass {
        expect overpasses.all(middle => not middle.is_within(floor.belt_half_width, approach.place))
      }
    }
  }
}

test "only a socket that has an arm works, and an arm that's taken away finishes its plan" {
  var factory = busy_factory(600)
  var arms = Crew(factory.track)
  arms.set_staffed(socket_id, true, factory)
  while factory.arms[socket_id].held() is none {
    arms.assign(edit factory)
    factory.advance()
  }

  arms.set_staffed(socket_id, false, factory)
  for _ in 0..300 {
    arms.assign(edit factory)
    factory.advance()
  }

  expect factory.berths[9]?.gap_count() == 24 and factory.berths[2]?.gap_count() == 25
}
