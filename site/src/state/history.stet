// Undo and Redo. Every change that this tab makes to the sketch comes through here.
import extra/undo { History }
import ../rules/desk { Desk }
import ../rules/scene { Scene }
import ./pointer
import ./selection
import ./sketch

var steps = History<Desk>.new(max_steps: 200)
pub live can_undo = @steps.can_undo()
pub live can_redo = @steps.can_redo()

// Changes that come one after another, from one input to one object, are one step to undo. A pause
// ends the burst, so that Undo can come back to wherever things were left.
internal data Burst { input: Input, id: Int }
internal type Input = slider | arrow_keys

const longest_pause = 1s
var burst: Burst? = none
var changed_at = Clock.monotonic()

// Changes the sketch on the sheet, and returns whether that now shows this scene. It doesn't during
// a gesture, or if this tab had missed another's save.
internal fn commit(next: Scene, burst: Burst? = none) -> Bool {
  if next != sketch.scene { take_step(sketch.desk.revised(next), burst: burst) }
  sketch.scene == next
}

// A gesture can't outlive a change to the scene, so nothing else changes it while one is under way.
internal fn take_step(next: Desk, burst: Burst? = none) {
  if pointer.is_pressed { return }
  now = Clock.monotonic()
  goes_on = burst is not none and burst == @burst and now - @changed_at <= longest_pause
  if not goes_on { @steps.record(sketch.desk) }
  show(next)
  if sketch.desk == next { @burst = burst }
  @changed_at = now
}

pub fn undo() {
  if pointer.is_pressed { return pointer.give_up() }
  var earlier = copy sketch.desk
  if @steps.undo(edit earlier) { show(earlier) }
}

pub fn redo() {
  if pointer.is_pressed { return }
  var later = copy sketch.desk
  if @steps.redo(edit later) { show(later) }
}

internal fn forget() {
  @steps.clear()
  drop_work_in_hand()
}

fn show(next: Desk) {
  sketch.save(next)
  drop_work_in_hand()
}

// A gesture can't go on once the scene has changed under it, and a selection needs its own object.
fn drop_work_in_hand() {
  @burst = none
  pointer.give_up()
  pointer.forget_meeting()
  selection.follow_sketch()
}
