// What the buttons, the slider and the keys do to the sketch, or to its selected object.
import ../rules/bending
import ../rules/geometry { Level }
import ../rules/objects { Object }
import ../rules/scene { Scene }
import ./history { Burst, Input }
import ./selection
import ./sketch

pub fn start_over(scene: Scene) { history.take_step(sketch.desk.started_over(scene)) }

pub fn bring_back() { history.take_step(sketch.desk.brought_back() else return) }

// Shifts all of the waterline, to bring its lowest point to this row.
pub fn slide_waterline(lowest: Level) {
  change_selected((edit scene, object) => {
    line = object.waterline
    scene.set_waterline(object.id, line.shifted(0, lowest - line.lowest()))
  }, input: :slider)
}

pub fn add_bend() {
  change_selected((edit scene, object) => {
    if bending.with_bend_added(object) is some(line) { scene.set_waterline(object.id, line) }
  })
}

pub fn make_level() {
  change_selected((edit scene, object) => {
    scene.set_waterline(object.id, :level(object.waterline.lowest()))
  })
}

pub fn move(dx: Int, dy: Int) {
  change_selected((edit scene, object) => scene.move(object.id, dx, dy), input: :arrow_keys)
}

pub fn flip() {
  change_selected((edit scene, object) => scene.flip(object.id))
}

pub fn duplicate() {
  var twin: Int? = none
  is_copied = change_selected((edit scene, object) => twin = scene.duplicate(object.id))
  if is_copied { selection.select(twin) }
}

pub fn remove() {
  change_selected((edit scene, object) => scene.remove(object.id))
}

// Makes a change to the selected object, as a step to undo. Returns whether the sheet now shows it.
fn change_selected(change: fn(edit Scene, Object), input: Input? = none) -> ignorable Bool {
  object = sketch.objects_on_sheet.first_where(it => it.id == selection.id) else return false
  var next = copy sketch.scene
  change(edit next, object)
  history.commit(next, burst: input.map(it => Burst { input: it, id: object.id }))
}
