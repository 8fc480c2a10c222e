import test_tabs { css }
import ./viewer { open_without_gpu }

with test_tabs

test "the keys choose tools, pause and tour, and the help explains them" {
  set_time_limit(15m)
  viewer = open_without_gpu()
  expect viewer.pressed() == ["Look", "Tour", "1×"]
  viewer.tab.press("4")
  expect viewer.pressed() == ["Reroute", "1×"]
  expect viewer.tab.has_text(css(".hint"), "Tap a switch")
  viewer.tab.press("p")
  expect viewer.tab.is_visible("Play")
  viewer.tab.press("t")
  expect viewer.tab.is_visible("Pause") and viewer.pressed() == ["Look", "Tour", "1×"]

  viewer.tab.click("Help")
  expect viewer.tab.has_text(css("dialog"), "Missed sweets come around again.")
    and viewer.tab.is_visible("Place arms")
  for words in [
    "takes the change at once",
    "While Melt is on",
    "A kind is cut off",
    "Set the hoppers",
    "the line report",
  ] {
    expect viewer.tab.has_text(css("dialog"), words)
  }

  viewer.tab.click("Close")
  expect not viewer.tab.is_visible("Place arms")
}
