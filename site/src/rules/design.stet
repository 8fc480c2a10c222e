// What the viewer has made of the floor, which is all that's kept from one visit to the next.
import json { Json }
import ./carton { hollow_count, tile_count }
import ./hoppers
import ./kinds { Kind }
import ./layout { Setting }
import ./recipe { Recipe }
import ./sockets

// These have an item for each hollow of the display, each socket, each switch, each piece of belt
// and each hopper. What's read may be anything, so `Routes.of` has to pass the switches and pieces.
// A design that was kept before hoppers had recipes has none.
pub data Design {
  paint: List<Kind?>,
  has_arm: List<Bool>,
  settings: List<Setting>,
  is_backward: List<Bool>,
  recipes: [Recipe; hoppers.count] = [recipe.opening; hoppers.count],
} where paint.size == tile_count * hollow_count and has_arm.size == sockets.count

Design is Json { is_saved = true }

pub fn Design.written(self) -> Text {
  claim Design.read(result) == self

  json.encode(self)
}

pub fn Design.read(text: Str) -> Design? { json.try_decode<Design>(text) }
