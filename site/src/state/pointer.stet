// The brush, the gesture that's under way, and what the picture shows meanwhile.
import ../rules/geometry { Point }
import ../rules/gesture { Gesture, Hand, Meeting, Outcome }
import ../rules/objects { Object }
import ../rules/placing { Linking }
import ../rules/tools { Brush }
import ../water/wake { Hull }
import ./history
import ./selection
import ./sketch

// Only the pointer that began a gesture can go on with it, so a second finger does nothing.
data Press { pointer: Int, gesture: Gesture }

pub var brush = Brush {}
var press: Press? = none
pub live is_pressed = @press is not none

// What the last stroke met, for as long as the traveler can overrule where that stroke went.
pub var meeting: Meeting? = none

// The picture shows how things would be if the pointer were let go now.
live outcome: Outcome? = @press.map(press => press.gesture.outcome(sketch.scene))

pub live shown_objects = if @outcome is some(outcome) {
  objects.of(outcome.scene)
} else {
  sketch.objects_on_sheet
}

pub live shown_land = @outcome?.scene.land else sketch.scene.land

// The object that the gesture is about, or between gestures the selected one.
live subject_id = if @outcome is some(outcome) { outcome.subject } else { selection.id }
pub live subject: Object? = @shown_objects.first_where(object => object.id == @subject_id)

// The water follows that object, and makes a wake whenever it moves.
pub live hull: Hull? = @subject?.hull()

pub fn set_brush(brush: Brush) {
  if brush.tool != @brush.tool { forget_meeting() }
  @brush = brush
}

pub fn begin(pointer: Int, at: Point, keeps_apart: Bool, blur: Int) {
  if @press is some(press) and press.pointer != pointer { return }

  // A save that was missed is better taken in now than once the stroke has been drawn.
  sketch.read_again()
  linking: Linking = if keeps_apart { :apart } else { :guessed }
  hand = Hand { selected: selection.id, blur }
  match gesture.begin(@brush, at, linking, sketch.scene, sketch.objects_on_sheet, hand: hand) {
    some(gesture) => @press = Press { pointer, gesture }
    none => selection.select(none)
  }
}

pub fn reach(pointer: Int, to: Point) {
  if @press?.pointer != pointer { return }
  (before, shown) = (sketch.scene, sketch.objects_on_sheet)
  if edit @press is some(press) { press.gesture.reach(to, before, shown) }
}

pub fn finish(pointer: Int) {
  if @press?.pointer != pointer { return }
  done = copy @outcome else return
  @press = none
  accept(done)
}

pub fn interrupt(pointer: Int) {
  if @press?.pointer == pointer { give_up() }
}

pub fn give_up() { @press = none }

// Joins the last stroke to what it met if it stood apart, and the reverse.
pub fn overrule() { accept((@meeting else return).overruled()) }

internal fn forget_meeting() { @meeting = none }

fn accept(outcome: Outcome) {
  if not history.commit(outcome.scene) { return }
  selection.select(outcome.subject)
  @meeting = outcome.meeting
}
