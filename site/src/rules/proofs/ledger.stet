// The factory's books balance for each kind. These add them up, to the totals that the page shows.
part of ledger

import ../arm { Arm }
import ../carton { Carton, Hollow }
import ../factory { Factory, count_in }
import ../kinds { Kind }

proof fn kinds_add_up(factory: Factory) {
  claim factory.made.sum()
    == factory.pockets.count(held => held is not none)
      + factory.arms.count(picker => picker.held() is not none)
      + factory.berths.sum(chocolates_in)
      + factory.display.sum(chocolates_in)
      + factory.shipped.sum()
      + factory.melted.sum()

  pockets_add_up(factory.pockets)
  hands_add_up(factory.arms)
  cartons_add_up(factory.berths)
  cartons_add_up(factory.display)
}

proof fn pockets_add_up(pockets: [Kind?]) {
  claim pockets.count(held => held is not none)
    == Kind.all.sum(kind => pockets.count(held => held == kind))

  if pockets.size > 0 { pockets_add_up(pockets[..pockets.size - 1]) }
}

proof fn hands_add_up(arms: [Arm]) {
  claim arms.count(picker => picker.held() is not none)
    == Kind.all.sum(kind => arms.count(picker => picker.held() == kind))

  if arms.size > 0 { hands_add_up(arms[..arms.size - 1]) }
}

proof fn hollows_add_up(hollows: [Hollow]) {
  claim hollows.size - hollows.count(hollow => hollow.holds is none)
    == Kind.all.sum(kind => hollows.count(hollow => hollow.holds == kind))

  if hollows.size > 0 { hollows_add_up(hollows[..hollows.size - 1]) }
}

proof fn cartons_add_up(places: [Carton?]) {
  claim places.sum(chocolates_in)
    == Kind.all.sum(kind => places.sum(place => count_in(place, kind)))

  if places.size > 0 { cartons_add_up(places[..places.size - 1]) }
  if places.last() is some(some(box)) { hollows_add_up(box.hollows) }
}
