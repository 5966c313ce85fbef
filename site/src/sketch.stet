// The sketch that's being worked on, and the pointer's work on it.
import storage
import extra/undo { History }
import ./rules/bending
import ./rules/desk { Desk }
import ./rules/geometry { Level, Point }
import ./rules/gesture { Gesture, Hand, Meeting, Outcome }
import ./rules/placing
import ./rules/objects { Object }
import ./rules/scene { Scene }
import ./rules/selection { Selection }
import ./rules/tools { Brush }
import ./sample/sample
import ./water/wake { Hull }

// Only the pointer that began a gesture can go on with it, so a second finger does nothing.
data Press { pointer: Int, gesture: Gesture }

// Earlier versions of the page kept the scene here. It's only read, as the scene to start from.
live inherited = storage.slot("scene", sample.venice())

// The desk is saved in the browser, in the area that outlasts a crash. If another tab changes it,
// Undo here would erase that tab's work.
live saved =
  storage.slot("scene", Desk(@inherited.value), area: :unsent, on.outside_change: forget_history())

live desk = @saved.value
pub live scene = @desk.sheet()
pub live can_bring_back = @desk.kept is not none

pub var brush = Brush {}
var press: Press? = none
var selection: Selection? = none
pub live selected_id = @selection?.id
pub var meeting: Meeting? = none
pub var history = History<Desk>.new(max_steps: 200)

// Changes that come one after another in the same burst, as from a slider, are one step to undo.
// A pause ends the burst, so that Undo can come back to wherever things were left.
data Burst { input: Input, id: Int }
type Input = slider | arrow_keys
const longest_pause = 1s
var burst: Burst? = none
var changed_at = Clock.monotonic()

pub live objects_on_sheet = objects.of(@scene)

// The picture shows how things would be if the pointer were let go now.
live outcome: Outcome? = @press.map(press => press.gesture.outcome(@scene))

pub live shown_objects = if @outcome is some(outcome) {
  objects.of(outcome.scene)
} else {
  @objects_on_sheet
}

pub live shown_land = @outcome?.scene.land else @scene.land

live subject_id = if @outcome is some(outcome) { outcome.subject } else { @selected_id }
pub live selected: Object? = @shown_objects.first_where(object => object.id == @subject_id)

// The water follows the selected object, and makes a wake whenever that moves.
pub live hull: Hull? = @selected?.hull()

pub fn set_brush(brush: Brush) {
  if brush.tool != @brush.tool { @meeting = none }
  @brush = brush
}

pub fn select(id: Int?) { @selection = id.map(it => Selection(@desk, it)) }

// Returns whether the sheet now shows this scene. It doesn't during a gesture, or if this tab had
// missed another's save.
fn commit(next: Scene, burst: Burst? = none) -> Bool {
  if next != @scene { take_step(@desk.revised(next), burst: burst) }
  @scene == next
}

// A gesture can't outlive a change to the scene, so nothing else changes it while one is under way.
fn take_step(next: Desk, burst: Burst? = none) {
  if @press is not none { return }
  now = Clock.monotonic()
  goes_on = burst is not none and burst == @burst and now - @changed_at <= longest_pause
  if not goes_on { @history.record(@desk) }
  show(next)
  if @desk == next { @burst = burst }
  @changed_at = now
}

// If this tab has missed another's save, it shows that instead, and so wipes out nothing.
fn show(next: Desk) {
  seen = copy @desk
  @saved.change(newest => if newest == seen { newest = copy next })
  drop_work_in_hand()
}

fn forget_history() {
  @history.clear()
  drop_work_in_hand()
}

// A gesture can't go on once the scene has changed under it, and a selection needs its own object.
fn drop_work_in_hand() {
  @press = none
  @burst = none
  @meeting = none
  @selection = @selection?.followed(@desk)
}

pub fn start_over(scene: Scene) { take_step(@desk.started_over(scene)) }

pub fn bring_back() { take_step(@desk.brought_back() else return) }

pub fn undo() {
  if @press is not none { return let_go() }
  var earlier = copy @desk
  if @history.undo(edit earlier) { show(earlier) }
}

pub fn redo() {
  if @press is not none { return }
  var later = copy @desk
  if @history.redo(edit later) { show(later) }
}

// Gives up the gesture, or else the selection.
pub fn let_go() {
  if @press is none { @selection = none }
  @press = none
}

// Shifts all of the selected object's waterline, to bring its lowest point to this row.
pub fn slide_waterline(lowest: Level) {
  change_selected((edit scene, object) => {
    line = object.waterline
    scene.set_waterline(object.id, line.shifted(0, lowest - line.lowest()))
  }, input: :slider)
}

pub fn add_bend() {
  change_selected((edit scene, object) => {
    if bending.with_bend_added(object) is some(line) { scene.set_waterline(object.id, line) }
  })
}

pub fn make_level() {
  change_selected((edit scene, object) => {
    scene.set_waterline(object.id, :level(object.waterline.lowest()))
  })
}

pub fn move(dx: Int, dy: Int) {
  change_selected((edit scene, object) => scene.move(object.id, dx, dy), input: :arrow_keys)
}

pub fn flip() {
  change_selected((edit scene, object) => scene.flip(object.id))
}

pub fn duplicate() {
  var twin: Int? = none
  is_copied = change_selected((edit scene, object) => twin = scene.duplicate(object.id))
  if is_copied { select(twin) }
}

pub fn remove() {
  change_selected((edit scene, object) => scene.remove(object.id))
}

// Makes a change to the selected object, as a step to undo. Returns whether the sheet now shows it.
fn change_selected(change: fn(edit Scene, Object), input: Input? = none) -> ignorable Bool {
  object = @objects_on_sheet.first_where(it => it.id == @selected_id) else return false
  var next = copy @scene
  change(edit next, object)
  commit(next, burst: input.map(it => Burst { input: it, id: object.id }))
}

pub fn begin(pointer: Int, at: Point, keeps_apart: Bool, blur: Int) {
  if @press is some(press) and press.pointer != pointer { return }

  // A save that was missed is better taken in now than once the stroke has been drawn.
  @saved.read_again()
  linking: placing.Linking = if keeps_apart { :apart } else { :guessed }
  match gesture.begin(@brush, at, linking, @scene, @objects_on_sheet, hand: Hand {
    selected: @selected_id,
    blur,
  }) {
    some(gesture) => @press = Press { pointer, gesture }
    none => @selection = none
  }
}

pub fn reach(pointer: Int, to: Point) {
  if @press?.pointer != pointer { return }
  (before, shown) = (@scene, @objects_on_sheet)
  if edit @press is some(press) { press.gesture.reach(to, before, shown) }
}

pub fn finish(pointer: Int) {
  if @press?.pointer != pointer { return }
  done = copy @outcome else return
  @press = none
  accept(done)
}

// Joins the last stroke to what it met if it stood apart, and the reverse.
pub fn overrule() { accept((@meeting else return).overruled()) }

fn accept(outcome: Outcome) {
  if not commit(outcome.scene) { return }
  select(outcome.subject)
  @meeting = outcome.meeting
}

pub fn interrupt(pointer: Int) {
  if @press?.pointer == pointer { @press = none }
}
