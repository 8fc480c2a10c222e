// Keeps the viewer's design in the browser. It's restored just once a visit and always written
// whole, so no tab changes another's floor, and no two tabs' designs are ever mixed.
import ./rules/design { Design }
import ./rules/world { World }

pub const key = "assortment-line-design"

pub table Trouble | notice: Str {
  not_restored    | "Your design couldn't be restored."
  not_kept        | "Your changes aren't being kept."
  unreadable      | "Your changes aren't being kept, because your design couldn't be restored."
  overtaken       | "Your changes aren't being kept, because another tab has changed the design."
}

// `own` is the text that this tab last restored or kept, and `unread` one that it couldn't restore.
// `withheld` is this tab's design, while what's kept is in its way.
type Keeper {
  own: Text? = none,
  unread: Text? = none,
  withheld: Text? = none,
  trouble: Trouble? = none,
}

var keeper = Keeper {}
pub live trouble = @keeper.trouble
pub live is_withholding = @keeper.withheld is not none

pub fn restore(edit world: World) { @keeper.restore(edit world) }

pub fn keep(design: Design) { @keeper.keep(design.written()) }

// Keeps this tab's design in place of whatever is kept.
pub fn overrule() { @keeper.overrule() }

pub fn forget() { @keeper.write(none) }

fn Keeper.restore(edit self, edit world: World) {
  claim @own == old @own
    or (World.adopt returned true and last Storage.get returned kept and @own == kept)

  text = Storage.get(:local, key) else return
  if Design.read(text) is some(design) and world.adopt(design) {
    @own = text
  } else {
    (@unread, @trouble) = (text, :not_restored)
  }
}

fn Keeper.keep(edit self, take text: Text) {
  // It writes just when nothing is kept, or what's kept is this tab's own.
  claim before Storage.set(_, _, _) {
    last Storage.get(:local, key) returned kept and (kept is none or kept == old @own)
  }

  claim last Storage.get(:local, key) returned kept
    and if kept is none or kept == old @own {
      Storage.set called
    } else {
      @own == old @own and @withheld == text and @trouble is not none
    }

  kept = Storage.get(:local, key)
  if kept is none or kept == @own { return @write(text) }
  @trouble = if kept == @unread { :unreadable } else { :overtaken }
  @withheld = text
}

fn Keeper.overrule(edit self) {
  text = @withheld.take() else return
  @write(text)
}

fn Keeper.write(edit self, take text: Text?) {
  claim @own == if Storage.set returned true { text } else { old @own }

  is_kept = Storage.set(:local, key, text)
  if is_kept { @own = text }
  (@withheld, @trouble) = (none, if is_kept { none } else { :not_kept })
}
