// The figures that the page shows. Each is counted afresh, and none is worked out from the others.
import ./carton { Carton }
import ./factory { Factory }
import ./floor

part proofs/ledger

pub data Ledger {
  made: Int = 0,
  on_belts: Int = 0,
  in_hands: Int = 0,
  on_lines: Int = 0,
  on_display: Int = 0,
  shipped: Int = 0,
  melted: Int = 0,
  gaps: Int = 0,
}

pub fn Ledger.of(factory: Factory) -> Ledger {
  claim result.made
    == result.on_belts
      + result.in_hands
      + result.on_lines
      + result.on_display
      + result.shipped
      + result.melted
  claim result.made == factory.made.sum() and result.shipped == factory.shipped.sum()
  claim result.melted == factory.melted.sum()

  // Each hollow on display is counted once, as a chocolate or as a gap.
  claim result.on_display + result.gaps
    == carton.hollow_count * factory.display.count(place => place is not none)

  proof kinds_add_up(factory)
  Ledger {
    made: factory.made.sum(),
    on_belts: factory.pockets.count(held => held is not none),
    in_hands: factory.arms.count(picker => picker.held() is not none),
    on_lines: factory.berths.sum(chocolates_in),
    on_display: factory.display.sum(chocolates_in),
    shipped: factory.shipped.sum(),
    melted: factory.melted.sum(),
    gaps: factory.display.sum(place => place?.gap_count() else 0),
  }
}

fn chocolates_in(place: Carton?) -> Int {
  if place is some(box) { carton.hollow_count - box.gap_count() } else { 0 }
}

// For each line, whether a carton came off it with a gap in the last ten seconds.
pub fn lines_leaving_gaps(factory: Factory) -> [Bool; floor.line_count] {
  claim every line, last in factory.last_gaps {
    result[line] == (last is some(tick) and factory.now < tick + 600)
  }

  var is_failing = [false; floor.line_count]
  for line, last in factory.last_gaps {
    is_failing[line] = last is some(tick) and factory.now - tick < 10 * floor.ticks_per_second
  }

  is_failing
}
