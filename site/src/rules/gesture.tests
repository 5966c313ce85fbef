import json
import ./helpers { at }
import ./tools { Tool }

test "a quick drag strings lamps as evenly as a slow one" {
  var gesture =
    begin(Brush { tool: :lamp }, at(100, 200), :guessed, Scene(), []) else panic("no gesture")
  gesture.reach(at(220, 200), Scene(), [])
  stroke = gesture.outcome(Scene()).scene.marks[0].stroke
  expect stroke.points == [at(100, 200), at(136, 200), at(172, 200), at(208, 200)]
}

// Places are on a coarse grid round the horizon, so that gestures often meet.
type Cell = Int where 0 <= it <= 4
data Step { tool: Tool, linking: Linking, from: (Cell, Cell), to: (Cell, Cell) }

fn on_grid(cell: (Cell, Cell)) -> Point { at(cell.0 * 50, 250 + cell.1 * 50) }

fn after(step: Step, scene: Scene) -> Scene {
  shown = objects.of(scene)
  var gesture = begin(Brush { tool: step.tool }, on_grid(step.from), step.linking, scene, shown)
    else return copy scene
  gesture.reach(on_grid(step.to), scene, shown)
  gesture.outcome(scene).scene
}

fn sizes(scene: Scene) -> List<(Int, Int)> {
  scene.marks.map(mark => (mark.stroke.bounds().width(), mark.stroke.bounds().height()))
}

// How far each mark's top is above a waterline that was set by hand.
fn freeboards(scene: Scene) -> List<Int?> {
  List.filled_by(scene.marks.size, i => {
    scene.hand_line_at(i).map(level => level - scene.marks[i].stroke.bounds().top)
  })
}

test "whatever is done, every stroke is shown once, and a move bends nothing" (steps: List<Step>) {
  var scene = Scene()
  for step in steps.first_items(20) {
    next = after(step, scene)
    expect objects.of(next).sum(object => object.strokes.size) == next.marks.size
    if step.tool == :move {
      expect sizes(next) == sizes(scene) and freeboards(next) == freeboards(scene)
    }

    scene = next
  }
}

test "whatever is done, the scene that's saved reads back the same" (steps: List<Step>) {
  var scene = Scene()
  for step in steps.first_items(20) { scene = after(step, scene) }
  expect json.try_decode<Scene>(json.encode(scene)) == scene
}
