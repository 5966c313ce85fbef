// The sketch on the sheet and the one that's kept, as they're saved in the browser.
import storage
import ../rules/desk { Desk }
import ../rules/objects
import ../sample/sample
import ./history

// Earlier versions of the page saved the scene here. It's only read, as the scene to start from.
live inherited = storage.slot("scene", sample.venice())

// The desk is saved in the browser, in the area that outlasts a crash. If another tab changes it,
// Undo here would erase that tab's work.
live saved =
  storage.slot("scene", Desk(@inherited.value), area: :unsent, on.outside_change: history.forget())

pub live desk = @saved.value
pub live scene = @desk.sheet()
pub live objects_on_sheet = objects.of(@scene)
pub live can_bring_back = @desk.kept is not none

// If this tab has missed another's save, it shows that instead, and so wipes out nothing. Changes
// come here by way of history.stet, so that they can be undone.
internal fn save(next: Desk) {
  seen = copy @desk
  @saved.change(newest => if newest == seen { newest = copy next })
}

// Takes in any save of another tab's that this one has missed.
internal fn read_again() { @saved.read_again() }
