// The sketch that's being worked on, and the pointer's work on it.
import ./geometry { Point }
import ./gesture { Gesture }
import ./grouping
import ./objects
import ./scene { Scene }
import ./tools { Brush }

// Only the pointer that began a gesture can go on with it, so a second finger does nothing.
data Press { pointer: Int, gesture: Gesture }

pub var scene = Scene()
pub var brush = Brush {}
var press: Press? = none

// The scene as it would be if the pointer were let go now.
pub live shown = if @press is some(press) { press.gesture.outcome(@scene).scene } else { @scene }
pub live shown_objects = objects.of(@shown)

pub fn set_brush(brush: Brush) { @brush = brush }

pub fn begin(pointer: Int, at: Point, keeps_apart: Bool) {
  if @press is not none { return }
  linking: grouping.Linking = if keeps_apart { :apart } else { :guessed }
  @press = Press { pointer, gesture: gesture.begin(@brush, at, linking) }
}

pub fn reach(pointer: Int, to: Point) {
  if edit @press is some(press) and press.pointer == pointer { press.gesture.reach(to) }
}

pub fn finish(pointer: Int) {
  if @press?.pointer != pointer { return }
  @scene = @shown
  @press = none
}

pub fn interrupt(pointer: Int) {
  if @press?.pointer == pointer { @press = none }
}
