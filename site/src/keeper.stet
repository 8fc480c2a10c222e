// Keeps the viewer's design in the browser. It's read just once a visit and always written whole,
// so no tab changes another's floor, and no two tabs' designs are ever mixed.
import ./rules/design { Design }
import ./rules/world { World }

pub const key = "assortment-line-design"

pub table Trouble | notice: Str {
  not_restored    | "Your design couldn't be restored."
  not_kept        | "Your changes aren't being kept."
}

pub var trouble: Trouble? = none

pub fn restore(edit world: World) {
  text = Storage.get(:local, key) else return
  is_restored = Design.read(text) is some(design) and world.adopt(design)
  if not is_restored { @trouble = :not_restored }
}

pub fn keep(design: Design) { note_outcome(Storage.set(:local, key, design.written())) }

pub fn forget() { note_outcome(Storage.set(:local, key, none)) }

fn note_outcome(is_kept: Bool) {
  @trouble = if is_kept { none } else { :not_kept }
}
