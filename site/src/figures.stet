// What the panels say about the world, as it was when it was last counted.
import ./rules/hoppers
import ./rules/ledger { Ledger }
import ./rules/recipe
import ./rules/report { LineReport }
import ./rules/world { World }

pub var ledger = Ledger {}
pub var arm_count = 0
pub var lines: List<LineReport> = []
pub var recipes = [recipe.opening; hoppers.count]

pub fn count(world: World) {
  @ledger = Ledger.of(world.factory)
  @arm_count = world.crew.posts.count(post => post.is_staffed)
  @lines = report.of_lines(world)
  @recipes = world.hoppers.recipes
}
