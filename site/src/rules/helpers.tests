// Short ways for tests to write strokes, scenes and waterlines.
import ./color
import ./geometry { Column, Level, Point }
import ./objects
import ./placing
import ./scene { Scene }
import ./stroke { Stroke }
import ./waterline { Knot, Waterline }

pub fn at(x: Int, y: Int) -> Point { Point { x, y } }

// A line that's 4 wide.
pub fn line(corners: [(Int, Int)]) -> Stroke {
  points = corners.map(((x, y)) => at(x, y))
  Stroke { kind: :line, color: color.rgb(0x000000), radius: 2, points }
}

// A filled rectangle, whose ink reaches 2 beyond these edges.
pub fn block(left: Int, top: Int, right: Int, bottom: Int) -> Stroke {
  Stroke { ..line([(left, top), (right, top), (right, bottom), (left, bottom)]), kind: :shape }
}

// A filled shape, as the Shape tool draws it.
pub fn shape(corners: [(Int, Int)]) -> Stroke {
  Stroke { ..line(corners), kind: :shape, radius: 1 }
}

// A line, as the pen draws it with the Medium nib.
pub fn pen_line(corners: [(Int, Int)]) -> Stroke { Stroke { ..line(corners), radius: 3 } }

// It runs away to the left, and its waterline is guessed from (760, 361) to (1200, 621).
pub const receding_wall = shape([(760, 100), (760, 360), (1200, 620), (1200, 0)])

// These three make an arch, whose waterline is guessed at 502.
pub const left_post = line([(100, 400), (100, 500)])
pub const right_post = line([(300, 400), (300, 500)])
pub const lintel = line([(100, 400), (300, 400)])

// A scene in which each stroke is an object, whatever it touches. Their ids count up from 1.
pub fn separate_objects(strokes: [Stroke]) -> Scene {
  var scene = Scene()
  for stroke in strokes { _ = scene.add(stroke) }
  scene
}

// A scene with one object of these strokes, whose id is 1.
pub fn one_object(strokes: [Stroke]) -> Scene {
  var scene = Scene()
  for stroke in strokes { scene.join(1, scene.add(stroke)) }
  scene
}

// The scene that the page makes of these strokes, when they're drawn in turn.
pub fn drawn(strokes: [Stroke]) -> Scene {
  var scene = Scene()
  draw(edit scene, strokes)
  scene
}

pub fn draw(edit scene: Scene, strokes: [Stroke]) {
  for stroke in strokes { _ = placing.place(edit scene, stroke, :guessed) }
}

// One wall that's shaded with rows of 200 short, slanting strokes, each of which touches others.
pub fn hatched_wall(rows: Int) -> Scene {
  var scene = Scene()
  wall = scene.add(line([(100, 100)]))
  for i in 0..rows * 200 {
    (x, y) = (100 + i % 200 * 5, 100 + i / 200 * 100)
    scene.join(wall, scene.add(line(List.filled_by(40, step => (x + 2 * step, y + 3 * step)))))
  }

  scene
}

// How many strokes each object has, and its waterline, from far to near.
pub fn summary(scene: Scene) -> List<(Int, Int)> {
  objects.of(scene).map(object => (object.strokes.size, Int(object.waterline.lowest())))
}

// Whether a block that's drawn next joins the object that's there. Its ink reaches just to these
// edges.
pub fn joins(strokes: [Stroke], left: Int, top: Int, right: Int, bottom: Int) -> Bool {
  objects.of(drawn(strokes + [block(left + 2, top + 2, right - 2, bottom - 2)])).size == 1
}

pub fn through(places: [(Int, Int)]) -> Waterline {
  :through(places.map(((x, y)) => Knot { x, y }))
}

type Run = Int where 1 <= it <= 400

// A waterline for a test to generate. It starts on the sheet, and may run off it.
pub data Course { start: Column, row: Level, pieces: List<(Run, Level)> }

pub fn Course.line(self) -> Waterline {
  if @pieces.is_empty() { return :level(@row) }
  var places: List<(Int, Int)> = [(@start, @row)]
  for (run, row) in @pieces.first_items(5) { places.push((places[places.size - 1].0 + run, row)) }
  through(places)
}
