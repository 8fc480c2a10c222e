// Keeps the viewer's design in the browser. It's restored just once a visit and always written
// whole, so no tab changes another's floor, and no two tabs' designs are ever mixed.
import ./rules/design { Design }
import ./rules/world { World }

pub const key = "assortment-line-design"

// A change is withheld when what's kept isn't this tab's own. That's either the text that this tab
// couldn't restore, or one that another tab has kept since.
pub table Trouble         | notice: Str {
  restore_failed          | "Your design couldn't be restored."
  write_failed            | "Your changes aren't being kept."
  withheld_for_unrestored | "Your changes aren't being kept, because your design couldn't be restored."
  withheld_for_other_tab  | "Your changes aren't being kept, because another tab has changed the design."
}

// `own` is the text that this tab last restored or kept, and `unrestored` one that it couldn't
// restore. `withheld` is this tab's design, while what's kept is in its way.
type Keeper {
  own: Text? = none,
  unrestored: Text? = none,
  withheld: Text? = none,
  trouble: Trouble? = none,
}

var keeper = Keeper {}
pub live trouble = @keeper.trouble
pub live is_withholding = @keeper.withheld is not none

pub fn restore(edit world: World) { @keeper.restore(edit world) }

pub fn keep(design: Design) { @keeper.keep(design.written()) }

// Keeps this tab's design in place of whatever is kept.
pub fn overrule() { @keeper.overrule() }

pub fn forget() { @keeper.write(none) }

fn Keeper.restore(edit self, edit world: World) {
  claim @own == old @own
    or (World.adopt returned true and last Storage.get returned kept and @own == kept)

  text = Storage.get(:local, key) else return
  if Design.read(text) is some(design) and world.adopt(design) {
    @own = text
  } else {
    (@unrestored, @trouble) = (text, :restore_failed)
  }
}

fn Keeper.keep(edit self, take text: Text) {
  // It writes just when nothing is kept, or what's kept is this tab's own.
  claim before Storage.set(_, _, _) {
    last Storage.get(:local, key) returned kept and (kept is none or kept == old @own)
  }

  claim last Storage.get(:local, key) returned kept
    and if kept is none or kept == old @own {
      Storage.set called
    } else {
      @own == old @own and @withheld == text and @trouble is not none
    }

  kept = Storage.get(:local, key)
  if kept is none or kept == @own { return @write(text) }
  @trouble = if kept == @unrestored { :withheld_for_unrestored } else { :withheld_for_other_tab }
  @withheld = text
}

fn Keeper.overrule(edit self) {
  text = @withheld.take() else return
  @write(text)
}

fn Keeper.write(edit self, take text: Text?) {
  claim @own == if Storage.set returned true { text } else { old @own }

  is_kept = Storage.set(:local, key, text)
  if is_kept { @own = text }
  (@withheld, @trouble) = (none, if is_kept { none } else { :write_failed })
}
