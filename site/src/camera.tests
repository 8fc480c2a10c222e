const window = vec2(800, 600)
const close = Framing { middle: vec2(5000, 4000), size: vec2(4000, 1000) }

// Where a place on the floor is in a window of this size.
pub fn pixel_in(framing: Framing, size: Vec2, place: Vec2) -> Vec2 {
  (place - framing.middle) * framing.scale(size) + size / 2
}

test "a framing fits the window whichever way is tighter" {
  expect (close.place_under(vec2(0, 0), window) - vec2(3000, 2500)).length() < 1
  expect (close.camera(vec2(800, 100)).top_left - vec2(1000, 3500)).length() < 1
}

test "what's under a gesture stays under it" {
  moved = close.moved_by(Motion { x: 130, y: 180, dx: 30, dy: -20, scale: 1.5 }, window)
  expect (
    moved.place_under(vec2(130, 180), window) - close.place_under(vec2(100, 200), window)
  ).length() < 1
  expect (moved.scale(window) - 0.3).abs() < 0.001
}

test "the factory can't be dragged or zoomed out of sight" {
  expect close.moved_by(Motion { x: 0, y: 0, dx: 1e6 }, window).middle.x > -3000
  expect close.moved_by(Motion { x: 0, y: 0, scale: 0 }, window).size.x < 57_001
}

test "a glide starts and ends where it should" {
  expect (close.toward(everything, 0, window).middle - close.middle).length() < 1
  expect (
    close.toward(everything, 1, window).camera(window).top_left - everything.camera(window).top_left
  ).length() < 1
}

test "a wide window that shows the display uses its spare room for the belts" {
  wide = vec2(1600, 900)
  seen = display.kept_inside(wide).camera(wide)
  expect (seen.top_left.x + seen.size.x - 52_200).abs() < 1
}

// Where the outer corners of the panels' frames are in a window.
fn frame_corners(framing: Framing, size: Vec2) -> (Vec2, Vec2) {
  (middle, reach) = (vec2(39_400, 10_500), F32(10_790 + 380))
  (pixel_in(framing, size, middle - reach), pixel_in(framing, size, middle + reach))
}

test "the whole display fits between the controls, and the next gesture doesn't jolt it" {
  size = vec2(each<F32>(280, 320, 390, 760, 1280, 2560), each<F32>(390, 640, 760, 1440))
  (top, bottom) = (each<F32>(50, 130), size.y - each<F32>(20, 100, 180))
  fitted = between(:display, top, bottom, size)
  for framing in [
    fitted.kept_inside(size),
    fitted.kept_inside(size).moved_by(Motion { x: 9, y: 9 }, size),
  ] {
    (first, last) = frame_corners(framing, size)
    expect first.x >= 0 and first.y >= top and last.x <= size.x and last.y <= bottom

    // It's no smaller than it has to be.
    expect last.y - first.y > min(min(bottom - top, size.x) * 0.94, size.y * 0.76)
  }
}

test "the display has its usual framing if the controls are clear of that" {
  phone = vec2(390, 760)
  expect between(:display, 96, 564, phone) == display.kept_inside(phone)
}

test "the display is still shown if the controls leave no room" {
  (first, last) = frame_corners(between(:display, 150, 140, window).kept_inside(window), window)
  expect first.y >= 150 and 250 < last.y < 300
}
