import ./rules/helpers { paint_all }

test "a wipe marks just the hollows that it takes paint from, however long its stroke" (
  size: BrushSize,
  start: (i8, i8),
  moved: (i8, i8),
  stride: u8,
) {
  set_time_limit(2m)
  from = Point { x: display.middle.x + Int(start.0) * 83, y: display.middle.y + Int(start.1) * 83 }
  to = Point { x: from.x + Int(moved.0) * stride, y: from.y + Int(moved.1) * stride }

  // The stroke starts on a spot that has no paint.
  var world = World(1), wipes = Wipes()
  paint_all(edit world, :rose)
  world.paint(from, 60, none)

  before = world.orders.all_paint()
  wipes.wipe(edit world, size, from, to)
  after = world.orders.all_paint()
  expect wipes.is_wiped == List.filled_by(before.size, i => before[i] != after[i])
}
