import test_tabs { css, wait }
import ./rules/helpers { first_visit }
import ./rules/ledger { Ledger }
import ./viewer { open_paused }

with test_tabs

test "the ledger shows where every chocolate is, and grows as fast as the chosen speed" {
  set_time_limit(15m)
  viewer = open_paused()
  counted = Ledger.of(first_visit().factory)
  expect viewer.tab.texts(css("h1")) == ["The Assortment Line"]
  expect viewer.tab.texts(css(".ledger dt")) == [
    "made", "on belts", "in hand", "in boxes", "on display", "shipped", "melted", "arms", "gaps",
  ]
  opening = viewer.figures()
  expect opening == [
    counted.made,
    counted.on_belts,
    counted.in_hands,
    counted.on_lines,
    counted.on_display,
    0,
    0,
    6 * 20 + 15,
    counted.gaps,
  ]

  // 132 cartons have finished by the opening, and 15 more finish in each second at this speed.
  expect opening[4] + opening[8] == 132 * 25
  viewer.tab.click("4×")
  wait(2s)
  viewer.tab.click("Pause")
  wait(2s)
  later = viewer.figures()
  expect later[4] + later[8] == 162 * 25 and later[0] == later[1..7].sum()
}
