// A scene's objects as the page shows them, each with its waterline, and which is nearer.
import ../water/wake { Hull }
import ./geometry { Bounds, Level, Point }
import ./guess
import ./scene { Scene }
import ./stroke { Stroke }
import ./waterline { Waterline }

pub data Object {
  key id: Int,
  strokes: List<Stroke>,
  waterline: Waterline,
  is_set_by_hand: Bool,
  rank: Int,  // How many of the others were begun before it.
}

pub fn of(scene: Scene) -> List<Object> {
  // Every stroke's object is listed, and no object is listed twice.
  claim every mark in scene.marks {
    any object in result { object.id == mark.owner }
  }

  claim every j in 0..result.size {
    every i in 0..j { result[i].id != result[j].id }
  }

  // An object has its own strokes, and no others.
  claim every object in result {
    scene.has(object.id) and object.strokes == scene.strokes_of(object.id)
  }

  // A waterline that was set by hand is the one that's used.
  claim every object in result {
    scene.hand_line(object.id) is none or scene.hand_line(object.id) == object.waterline
  }

  claim every object in result {
    object.is_set_by_hand == (scene.hand_line(object.id) is not none)
  }

  // The lower its waterline comes on the sheet, the later an object is listed.
  claim every j in 0..result.size {
    every i in 0..j { result[i].waterline.lowest() <= result[j].waterline.lowest() }
  }

  var objects = List<Object>()
  for mark in scene.marks {
    if not objects.any(object => object.id == mark.owner) {
      objects.push(one(scene, mark.owner, objects.size))
    }
  }

  objects.sort_by(object => object.waterline.lowest())
  objects
}

fn one(scene: Scene, id: Int, rank: Int) -> Object {
  strokes = scene.strokes_of(id)
  by_hand = scene.hand_line(id)
  line = by_hand else guess.of(strokes)
  Object { id, strokes, waterline: line, is_set_by_hand: by_hand is not none, rank }
}

pub fn Object.bounds(self) -> Bounds { stroke.bounds_of(@strokes) }

// In a column, the object whose line is lower is nearer, or on a tie the one that was begun later.
pub fn Object.nearness_at(self, x: Int) -> (Level, Int) { (@waterline.row_at(x), @rank) }

pub fn Object.is_near(self, point: Point, reach: Int) -> Bool {
  @strokes.any(stroke => stroke.is_near(point, reach))
}

pub fn Object.touches(self, stroke: Stroke) -> Bool { @strokes.any(own => own.touches(stroke)) }

// Something in the sky has no hull. A flip must leave a hull as it was, or there would be a wake.
// So the broadest nib counts at both ends, and a middle between two columns takes the lower row.
pub fn Object.hull(self) -> Hull? {
  if @bounds().bottom < geometry.horizon { return none }
  broadest = @strokes.map(stroke => stroke.radius).max() else panic("an object has strokes")
  body = stroke.edges_of(@strokes).grown(broadest)
  x = body.center().x
  row = max(@waterline.row_at(x), @waterline.row_at(body.opposite(x)))
  Hull { id: @id, x, waterline: row, length: body.width() }
}

// The object that shows at the point, or else the nearest one that's within `reach` of it.
pub fn at(objects: [Object], point: Point, reach: Int) -> read Object? {
  // If any has ink at the point, the one that's picked has too, and no other that has is nearer
  // there.
  claim every object in objects {
    if object.is_near(point, 0) {
      result is some(picked)
        and picked.is_near(point, 0)
        and object.waterline.row_at(point.x) <= picked.waterline.row_at(point.x)
    }
  }

  margin = if objects.any(object => object.is_near(point, 0)) { 0 } else { reach }
  if not objects.any(object => object.is_near(point, margin)) { return none }
  objects.max_by(object => (object.is_near(point, margin), object.nearness_at(point.x)))
}
