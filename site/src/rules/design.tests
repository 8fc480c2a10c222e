import ./carton { ticks_between_cartons }
import ./display
import ./helpers { Change, make, on_lines, only, set_line_arms }
import ./world { World }

fn reloaded(world: World) -> World {
  var next = World(1)
  design = Design.read(world.design().written()) else panic("it can't be read")
  expect next.adopt(design)
  next
}

fn expect_same_floor(one: World, other: World) {
  // Each stop has its place, and the way that the belt runs there.
  expect one.factory.track.loops == other.factory.track.loops
  expect one.factory.track.routes.settings == other.factory.track.routes.settings
  expect one.hoppers.recipes == other.hoppers.recipes
  for id, post in one.crew.posts { expect other.crew.posts[id].is_staffed == post.is_staffed }
  for tile in 0..tile_count {
    for hollow, cell in one.orders.cells_of(tile) {
      expect other.orders.cells_of(tile)[hollow].paint == cell.paint
    }
  }
}

test "whatever the viewer makes comes back, and the factory runs on it" (changes: [Change; 8]) {
  set_time_limit(2m)
  var world = World(1)
  for change in changes { make(edit world, change) }
  var next = reloaded(world)
  expect_same_floor(next, world)
  next.run(200)
  expect next.design() == world.design()
}

test "switches and directions come back, though each throw depended on those before it" {
  var world = World(1)
  for change in [Change.throw(0), :throw(4), :throw(4), :reverse(0), :throw(7)] {
    make(edit world, change)
  }

  expect world.factory.track.routes.settings == [
    :turn_back, :through, :turn_back, :through, :through, :through, :cross, :through, :cross,
    :through,
  ]
  expect_same_floor(reloaded(world), world)
  expect_same_floor(reloaded(reloaded(world)), world)
}

test "a design takes effect just as if the viewer had made it at that moment" {
  set_time_limit(2m)
  var opening = World(1)
  opening.run(1000)

  // Each list is tried by itself, since belts that haven't changed don't have to settle.
  changes = each<List<Change>>(
    [],
    [:set_arm(3, true), :set_arm(0, false), :paint(900, :blueberry)],
    [:throw(2), :reverse(1)],
    [:set_recipe(2, only([:dark, :rose], is_melting: true))],
  )
  var by_hand = copy opening, restored = copy opening
  for change in changes { make(edit by_hand, change) }
  expect restored.adopt(by_hand.design())
  by_hand.run(300)
  restored.run(300)
  expect restored.factory == by_hand.factory and restored.crew.posts == by_hand.crew.posts
}

test "just the tiles whose assortment the paint changes are rushed" {
  var world = World(1)

  // The heart is already cherries at tile 119, and the paint on tile 500 is wiped off again.
  for tile in [900, 119, 500, 3] { world.paint(display.tile_middle(tile), 60, :cherry) }
  world.paint(display.tile_middle(500), 60, none)
  var next = reloaded(world)
  expect next.orders.rush == [3, 900]
  next.run(3 * ticks_between_cartons)
  expect on_lines(next.factory).map(box => (Int(box.tile), box.has_pink_rim))
    == [(3, true), (900, true), (119, false)]
}

test "none of a design is used if its belts can't exist" {
  var world = World(1)
  opening = world.design()
  var design = Design {
    ..opening,
    paint: opening.paint.map(_ => some(Kind.rose)),
    has_arm: opening.has_arm.map(_ => true),
    recipes: [only([:rose]); hoppers.count],
  }

  match each(0..6) {
    0 => design.settings.push(:cross)
    1 => design.settings.truncate(9)
    2 => design.is_backward.push(false)
    3 => design.is_backward.clear()
    // A piece runs against the rest of its loop, or a switch joins belts that meet head on.
    4 => design.is_backward[5] = not design.is_backward[5]
    else => design.settings[1] = :cross
  }

  expect not world.adopt(design)
  expect world.design() == opening and world.orders.rush.is_empty()
}

const opening_recipe = `{"kinds":[true,true,true,true,true,true,true,true],"is_melting":false}`

pub fn with_nine_hoppers(text: Str) -> Text {
  text.replace(`"recipes":[`, `"recipes":[` + opening_recipe + ",")
}

test "text that isn't a whole design can't be read" {
  text = World(1).design().written()
  expect Design.read(text) is not none
  for damaged in [
    "",
    "nonsense",
    "null",
    "\{}",
    "[".repeat(100_000),
    text.first_bytes(text.size - 1),
    text.replace(`"paint":[`, `"paint":[null,`),
    text.replace(`"paint":[null`, `"paint":["toffee"`),
    text.replace(`"has_arm":[true,`, `"has_arm":[`),
    text.replace("turn_back", "sideways"),
    with_nine_hoppers(text),
    text.replace(`"recipes":[` + opening_recipe + ",", `"recipes":[`),
    text.replace(`"kinds":[true,`, `"kinds":[`),
    text.replace(`,"is_melting":false`, ""),
  ] {
    expect Design.read(damaged) is none
  }
}

fn flags(digits: Str) -> Text {
  digits.bytes.map(digit => if digit == '1' { "true" } else { "false" }).join(",")
}

// What the page kept before hoppers had recipes, with the third line full of arms, the fourth
// switch thrown, and a dab in the middle of tile 900.
pub fn kept_without_recipes() -> Text {
  paint = "null,".repeat(22_512) + `"blueberry"` + ",null".repeat(3087)
  has_arm = flags(
    "1110011001100110011001100110011001100111100110011001100110011001100110011001"
      + "1111111111111111111111111111111111111111100110011001100110011001100110011001"
      + "1110011001100110011001100110011001100111100110011001100110011001100110011001"
      + "11100110011001100110011001100110011001"
  )
  settings =
    `"cross","through","turn_back","cross","cross","through","cross","turn_back","cross","through"`
  is_backward = flags("0000000011000110000000111111111111000111000111100001101111011001")
  """
    \{"paint":[{paint}],"has_arm":[{has_arm}],"settings":[{settings}],"is_backward":[{is_backward}]}
    """
}

pub fn made_without_recipes() -> World {
  var world = World(1)
  set_line_arms(edit world, 2, true)
  world.throw_switch(3)
  world.paint(display.tile_middle(900), 60, :blueberry)
  world
}

test "a design that was kept without recipes is restored, with the hoppers as they start" {
  var world = World(1)
  expect world.adopt(Design.read(kept_without_recipes()) else panic("it can't be read"))
  expect_same_floor(world, made_without_recipes())
  expect world.hoppers.recipes.all(told => told == only(Kind.all))
}
