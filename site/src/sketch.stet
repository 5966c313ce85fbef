// The sketch that's being worked on, and the pointer's work on it.
import ./geometry { Level, Point }
import ./gesture { Gesture, Outcome }
import ./grouping
import ./objects { Object }
import ./scene { Scene }
import ./tools { Brush }
import ./wake { Hull }

// Only the pointer that began a gesture can go on with it, so a second finger does nothing.
data Press { pointer: Int, gesture: Gesture }

pub var scene = Scene()
pub var brush = Brush {}
var press: Press? = none
pub var selected_id: Int? = none

pub live kept_objects = objects.of(@scene)

// The picture shows how things would be if the pointer were let go now.
live outcome: Outcome? = @press.map(press => press.gesture.outcome(@scene))

pub live shown_objects = if @outcome is some(outcome) {
  objects.of(outcome.scene)
} else {
  @kept_objects
}

pub live shown_land = @outcome?.scene.land else @scene.land

live subject_id = if @outcome is some(outcome) { outcome.subject } else { @selected_id }
pub live selected: Object? = @shown_objects.first_where(object => object.id == @subject_id)

// The water follows the selected object, and makes a wake whenever that moves.
pub live hull: Hull? = @selected?.hull()

pub fn set_brush(brush: Brush) { @brush = brush }

pub fn select(id: Int?) { @selected_id = id }

pub fn set_waterline(id: Int, level: Level) { @scene.set_waterline(id, level) }

pub fn remove(id: Int) { @scene.remove(id) }

pub fn begin(pointer: Int, at: Point, keeps_apart: Bool) {
  if @press is not none { return }
  linking: grouping.Linking = if keeps_apart { :apart } else { :guessed }
  match gesture.begin(@brush, at, linking, @kept_objects) {
    some(gesture) => @press = Press { pointer, gesture }
    none => @selected_id = none
  }
}

pub fn reach(pointer: Int, to: Point) {
  if @press?.pointer != pointer { return }
  if edit @press is some(press) { press.gesture.reach(to) }
}

pub fn finish(pointer: Int) {
  if @press?.pointer != pointer { return }
  done = @outcome else return
  @press = none
  @scene = done.scene
  @selected_id = done.subject
}

pub fn interrupt(pointer: Int) {
  if @press?.pointer == pointer { @press = none }
}
