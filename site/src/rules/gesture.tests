import json
import ./helpers { at, block, hatched_wall, line, separate_objects, through }
import ./tools { Tool }

test "a quick drag strings lamps as evenly as a slow one" {
  var gesture =
    begin(Brush { tool: :lamp }, at(100, 200), :guessed, Scene(), []) else panic("no gesture")
  gesture.reach(at(220, 200), Scene(), [])
  stroke = gesture.outcome(Scene()).scene.marks[0].stroke
  expect stroke.points == [at(100, 200), at(136, 200), at(172, 200), at(208, 200)]
}

test "a line keeps each point that's 4 or more from the last that it kept" {
  var gesture = try begin(Brush {}, at(100, 200), :guessed, Scene(), [])
  for x in [103, 104, 107, 110] { gesture.reach(at(x, 200), Scene(), []) }
  expect gesture.outcome(Scene()).scene.marks[0].stroke.points.map(it => it.x) == [100, 104, 110]
}

// Three boats, whose waterlines are guessed at 502, 510 and 505. The third is off to the side.
fn hand_lines_after_pulling(from: Point) -> List<Waterline?> {
  hulls = [block(100, 400, 300, 500), block(100, 480, 300, 508), block(600, 450, 700, 503)]
  scene = separate_objects(hulls)
  shown = objects.of(scene)
  var gesture = begin(Brush { tool: :waterline }, from, :guessed, scene, shown) else return []
  gesture.reach(at(from.x, from.y + 30), scene, shown)
  pulled = gesture.outcome(scene).scene
  List.filled_by(3, i => pulled.hand_line_at(i))
}

test "the Waterline tool pulls the closest line under the pointer, from where that line was" {
  expect hand_lines_after_pulling(at(200, 505)) == [some(Waterline.level(532)), none, none]
  expect hand_lines_after_pulling(at(200, 507)) == [none, some(Waterline.level(540)), none]
  expect hand_lines_after_pulling(at(650, 460)) == [none, none, some(Waterline.level(535))]
  expect hand_lines_after_pulling(at(450, 505)) == []
}

test "a sloping line is taken where it runs, however steeply, and is shifted whole" {
  var scene = Scene()
  id = scene.add(block(100, 100, 400, 200))
  scene.set_waterline(id, through([(100, 400), (300, 500), (302, 700)]))
  (brush, shown) = (Brush { tool: :waterline }, objects.of(scene))
  expect begin(brush, at(120, 500), :guessed, scene, shown) is none
  from = each(at(90, 400), at(200, 455), at(295, 600), at(420, 690))
  var gesture = try begin(brush, from, :guessed, scene, shown)
  gesture.reach(at(0, from.y + 60), scene, shown)
  expect gesture.outcome(scene).scene.hand_line_at(0)
    == through([(100, 450), (300, 550), (302, 750)])
}

test "of two pieces that share a line, a press takes the selected one, or else the one over it" {
  var scene = Scene()
  for left in [100, 300] {
    scene.set_waterline(
      scene.add(block(left, 300, left + 50, 400)),
      through([(100, 400), (500, 500)]),
    )
  }

  (brush, shown) = (Brush { tool: :waterline }, objects.of(scene))
  taken = [none, some(1), some(2)].map(selected => {
    begin(brush, at(320, 455), :guessed, scene, shown, hand: Hand { selected })
      ?.outcome(scene).subject
  })

  expect taken == [some(2), some(1), some(2)]
}

// Places are on a coarse grid round the horizon, so that gestures often meet.
type Cell = Int where 0 <= it <= 4
data Step { tool: Tool, linking: Linking, from: (Cell, Cell), to: (Cell, Cell), is_clumsy: Bool }

fn on_grid(cell: (Cell, Cell)) -> Point { at(cell.0 * 50, 250 + cell.1 * 50) }

fn after(step: Step, scene: Scene) -> Scene {
  shown = objects.of(scene)

  // A clumsy hand often finds a knot.
  hand = Hand { selected: shown.last()?.id, blur: if step.is_clumsy { 60 } else { 0 } }
  var gesture = begin(
    Brush { tool: step.tool },
    on_grid(step.from),
    step.linking,
    scene,
    shown,
    hand: hand,
  ) else return copy scene
  gesture.reach(on_grid(step.to), scene, shown)
  gesture.outcome(scene).scene
}

fn sizes(scene: Scene) -> List<(Int, Int)> {
  scene.marks.map(mark => (mark.stroke.bounds().width(), mark.stroke.bounds().height()))
}

// How far each mark's points are above a waterline that was set by hand.
fn freeboards(scene: Scene) -> List<List<Int>?> {
  List.filled_by(scene.marks.size, i => {
    scene.hand_line_at(i)
      .map(line => scene.marks[i].stroke.points.map(it => line.row_at(it.x) - it.y))
  })
}

test "whatever is done, every stroke is shown once, and a move bends nothing" (steps: List<Step>) {
  var scene = Scene()
  for step in steps.first_items(20) {
    next = after(step, scene)
    expect objects.of(next).sum(object => object.strokes.size) == next.marks.size
    if step.tool == :move {
      expect sizes(next) == sizes(scene) and freeboards(next) == freeboards(scene)
    }

    scene = next
  }
}

test "whatever is done, the scene that's saved reads back the same" (steps: List<Step>) {
  var scene = Scene()
  for step in steps.first_items(20) { scene = after(step, scene) }
  expect json.try_decode<Scene>(json.encode(scene)) == scene
}

// A line or a block between two places on the grid.
data Sketch { is_block: Bool, from: (Cell, Cell), to: (Cell, Cell), is_kept_apart: Bool }

fn Sketch.outcome(self, scene: Scene) -> Outcome {
  (from, to) = (on_grid(@from), on_grid(@to))
  stroke = if @is_block {
    block(from.x, from.y, to.x, to.y)
  } else {
    line([(from.x, from.y), (to.x, to.y)])
  }

  Gesture.drawing(stroke, if @is_kept_apart { :apart } else { :guessed }).outcome(scene)
}

test "overruling does the opposite, about the same object, and overruling again reverses it" (
  sketches: List<Sketch>,
) {
  var scene = Scene()
  for sketch in sketches.first_items(12) {
    outcome = sketch.outcome(scene)
    if outcome.meeting is some(first) {
      second = first.overruled().meeting else panic("the offer has gone")
      expect second.has_joined != first.has_joined and second.neighbor == first.neighbor
      expect second.overruled().scene == outcome.scene
    }

    scene = outcome.scene
  }
}

// The page works out the outcome and its objects each time that the pointer moves.
test "no tool takes long to cross a large object" {
  set_time_limit(30s)
  scene = hatched_wall(5)
  shown = objects.of(scene)
  for tool in Tool.all {
    var gesture = try begin(Brush { tool }, at(100, 100), :guessed, scene, shown)
    for to in [at(1100, 250), at(100, 450), at(1100, 550)] { gesture.reach(to, scene, shown) }
    done = gesture.outcome(scene).scene
    expect done != scene and not objects.of(done).is_empty()
  }
}
