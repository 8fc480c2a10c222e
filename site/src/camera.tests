const window = vec2(800, 600)
const close = Framing { middle: vec2(5000, 4000), size: vec2(4000, 1000) }

test "a framing fits the window whichever way is tighter" {
  expect (close.place_under(vec2(0, 0), window) - vec2(3000, 2500)).length() < 1
  expect (close.camera(vec2(800, 100)).top_left - vec2(1000, 3500)).length() < 1
}

test "what's under a gesture stays under it" {
  moved = close.moved_by(Motion { x: 130, y: 180, dx: 30, dy: -20, scale: 1.5 }, window)
  expect (
    moved.place_under(vec2(130, 180), window) - close.place_under(vec2(100, 200), window)
  ).length() < 1
  expect (moved.scale(window) - 0.3).abs() < 0.001
}

test "the factory can't be dragged or zoomed out of sight" {
  expect close.moved_by(Motion { x: 0, y: 0, dx: 1e6 }, window).middle.x > -3000
  expect close.moved_by(Motion { x: 0, y: 0, scale: 0 }, window).size.x < 57_001
}

test "a glide starts and ends where it should" {
  expect (close.toward(everything, 0, window).middle - close.middle).length() < 1
  expect (
    close.toward(everything, 1, window).camera(window).top_left - everything.camera(window).top_left
  ).length() < 1
}

test "a wide window that shows the display uses its spare room for the belts" {
  wide = vec2(1600, 900)
  seen = display.kept_inside(wide).camera(wide)
  expect (seen.top_left.x + seen.size.x - 52_200).abs() < 1
}
