// Rubbing out whole strokes and patches of land.
import ./geometry { Point }
import ./grouping
import ./objects { Object }
import ./scene { Scene }

const reach = 6

// What a sweep has passed over, by its indexes in the scene that the sweep began on. Only what was
// on top then is taken, so a hand that trembles over a window doesn't take the wall behind it too.
pub type Sweep { at: Point, marks: List<Int> = [], patches: List<Int> = [] }

pub fn Sweep.new(at: Point, scene: Scene, shown: [Object]) -> Sweep {
  var sweep = Sweep { at }
  sweep.rub(at, scene, shown)
  sweep
}

// This rubs all along the way, so that a quick sweep doesn't jump over a thin line.
pub fn Sweep.go_to(edit self, to: Point, scene: Scene, shown: [Object]) {
  from = replace(edit @at, to)
  steps = from.distance_to(to).to_int_clamped() / reach + 1
  for step in 1..=steps {
    x = from.x + (to.x - from.x) * step / steps
    y = from.y + (to.y - from.y) * step / steps
    @rub(geometry.point_near(x, y), scene, shown)
  }
}

fn Sweep.rub(edit self, at: Point, scene: Scene, shown: [Object]) {
  if objects.at(shown, at, reach) is some(object) {
    margin = if object.is_near(at, 0) { 0 } else { reach }
    top = scene.marks.find_last_where(it => it.owner == object.id and it.stroke.is_near(at, margin))
    if top is some(index) { @marks.push_unique(index) }
  } else if scene.land.find_last_where(it => it.is_near(at, 0)) is some(index) {
    @patches.push_unique(index)
  }
}

// A sweep that took any stroke leaves the land, which it was only crossing. The highest index goes
// first, so that the others don't shift.
pub fn Sweep.erase(self, edit scene: Scene) {
  for index in reverse @marks.sorted() { grouping.erase(edit scene, index) }
  if not @marks.is_empty() { return }
  for index in reverse @patches.sorted() { scene.erase_land(index) }
}
