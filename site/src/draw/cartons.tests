import random
import ../playback { Playback }
import ../rules/helpers { corner_tile, first_visit, give_all, only, paint_all, set_every_arm }
import ../rules/kinds { Kind }
import ../tools { Brush, BrushSize }

test "a finished painting has no stripes, even where a carton is flying in" {
  set_time_limit(5m)
  var world = first_visit()
  paint_all(edit world, :cherry)
  world.run(3600)
  give_all(edit world, only([:cherry], is_melting: true))
  world.run(9 * 3600)
  for _ in 0..200 {
    var batch = Batch {}
    time = Time { tick: world.factory.now, fraction: 0.999 }
    staying = staying_cartons(time, world)
    for tile in 0..carton.tile_count { batch.add_tile(time, world, Wipes(), staying, tile) }
    expect staying.size >= 8 and not batch.sprites.any(atlas.is_dab)
    world.run(1)
  }
}

fn sprites_shown(playback: Playback, tile: Tile) -> List<Sprite> {
  var batch = Batch {}
  (time, world) = (playback.time(), playback.world)
  batch.add_tile(time, world, playback.wipes, staying_cartons(time, world), tile)
  batch.sprites
}

test "a wipe of paint that has landed shows at once as waiting, until the right carton lands" {
  set_time_limit(2m)
  (tile, corners) = (corner_tile, [0, 4, 20, 24])
  var playback = Playback()
  playback.tap(:picture(display.tile_middle(tile)), Brush { kind: :cherry })
  playback.advance(70, 1)
  landed = sprites_shown(playback, tile)
  expect landed.count(sprite => sprite == atlas.hollow(:cherry, :filled)) == 21

  playback.tap(:picture(display.tile_middle(tile)), Brush { kind: none })
  playback.advance(1, 0)
  wiped = sprites_shown(playback, tile)
  expect wiped.count(sprite => sprite == atlas.hollow(:blueberry, :dab)) == 19
  expect wiped.count(sprite => sprite == atlas.hollow(:dark, :dab)) == 2
  expect corners.all(hollow => wiped[hollow] == landed[hollow])

  // The new carton comes down the third line, which leaves two gaps in it.
  playback.advance(70, 1)
  cells = playback.world.orders.cells_of(tile)
  expect sprites_shown(playback, tile) == List.filled_by(hollow_count, hollow => {
    atlas.hollow(cells[hollow].picture, if hollow is 13 | 19 { :gap } else { :filled })
  })

  expect playback.world.factory.display[tile]?.ride.line == 2
}

// These are the first to get a new picture, which they do about 270 seconds into a shift.
const first_tiles: [Tile] = [119, 120, 135, 136]

test "whatever is painted and wiped, a hollow shows what the viewer asked for, and no other is marked" {
  set_time_limit(5m)
  var rng = random.new(each(0..4)), playback = Playback(0)
  set_every_arm(edit playback.world, false)
  playback.advance(100, 1)

  // The hollows that have ever had paint, and those that have had it over today's picture.
  var ever_painted = Set<(Tile, Int)>(), lately_painted = Set<(Tile, Int)>(), waiting_wipes = 0
  for second in 0..400 {
    before = first_tiles.map(tile => playback.world.orders.cells_of(tile).map(cell => cell.picture))
    playback.advance(1, 1)
    if second < 250 and rng.below(6) == 0 {
      kind: Kind? = if rng.below(2) == 0 { none } else { Kind.all[rng.below(8)] }
      place = display.place_of(first_tiles[rng.below(4)], rng.below(hollow_count))
      playback.tap(:picture(place), Brush { kind, size: BrushSize.all[rng.below(2)] })
    }

    for index, tile in first_tiles {
      shown = sprites_shown(playback, tile)
      for hollow, cell in playback.world.orders.cells_of(tile) {
        if cell.picture != before[index][hollow] { _ = lately_painted.swap_remove((tile, hollow)) }
        if cell.paint is not none {
          ever_painted.add((tile, hollow))
          lately_painted.add((tile, hollow))
        }

        is_wanted_kind = Look.all.any(look => shown[hollow] == atlas.hollow(cell.wanted(), look))
        expect is_wanted_kind or not lately_painted.has((tile, hollow))
        if not atlas.is_dab(shown[hollow]) { continue }
        expect is_wanted_kind and ever_painted.has((tile, hollow)) and second < 399
        waiting_wipes += Int(cell.paint is none)
      }
    }
  }

  expect waiting_wipes > 100
}

test "a wipe isn't marked on a sketch, nor again under the next picture once its carton has landed" {
  set_time_limit(2m)
  var playback = Playback(0)
  set_every_arm(edit playback.world, false)
  (sketch, place) = (sprites_shown(playback, 119), display.place_of(119, 0))
  playback.stroke(Brush { kind: :blueberry, size: :fine }, place, place)
  playback.advance(40, 1)
  playback.stroke(Brush { kind: none, size: :fine }, place, place)
  expect sprites_shown(playback, 119) == sketch
  playback.advance(30, 1)
  expect sprites_shown(playback, 119)[0] == atlas.hollow(:cherry, :dab)

  // This paint keeps the carton on its tile when the picture changes.
  playback.tap(:picture(display.place_of(119, 24)), Brush { kind: :cherry, size: :fine })
  for _ in 0..23 { playback.advance(10, 1) }
  expect playback.world.orders.cells_of(119)[0].wanted() != :cherry
  expect sprites_shown(playback, 119) == List.filled(hollow_count, atlas.hollow(:cherry, :gap))
}
