// A scene's objects as the page shows them, each with its waterline, from the farthest to the
// nearest.
import ../water/wake { Hull }
import ./geometry { Bounds, Level, Point }
import ./scene { Scene }
import ./stroke { Stroke }
import ./guess

pub data Object { key id: Int, strokes: List<Stroke>, waterline: Level, is_set_by_hand: Bool }

pub fn of(scene: Scene) -> List<Object> {
  // Every stroke's object is listed, and no object is listed twice.
  claim every mark in scene.marks {
    any object in result { object.id == mark.owner }
  }

  claim every j in 0..result.size {
    every i in 0..j { result[i].id != result[j].id }
  }

  // An object has its own strokes, and no others.
  claim every object in result {
    scene.has(object.id) and object.strokes == scene.strokes_of(object.id)
  }

  // A waterline that was set by hand is the one that's used.
  claim every object in result {
    scene.hand_lines.get(object.id) is none or scene.hand_lines.get(object.id) == object.waterline
  }

  claim every object in result { object.is_set_by_hand == scene.hand_lines.has(object.id) }

  // The lower its waterline is on the sheet, the nearer an object is, and the later it comes.
  claim every j in 0..result.size {
    every i in 0..j { result[i].waterline <= result[j].waterline }
  }

  var objects = List<Object>()
  for mark in scene.marks {
    if not objects.any(object => object.id == mark.owner) { objects.push(one(scene, mark.owner)) }
  }

  objects.sort_by(object => object.waterline)
  objects
}

fn one(scene: Scene, id: Int) -> Object {
  strokes = scene.strokes_of(id)
  by_hand = scene.hand_lines.get(id)
  level = by_hand else guess.level(strokes)
  Object { id, strokes, waterline: level, is_set_by_hand: by_hand is not none }
}

pub fn Object.bounds(self) -> Bounds { stroke.bounds_of(@strokes) }

pub fn Object.is_near(self, point: Point, reach: Int) -> Bool {
  @strokes.any(stroke => stroke.is_near(point, reach))
}

pub fn Object.touches(self, stroke: Stroke) -> Bool { @strokes.any(own => own.touches(stroke)) }

// Something in the sky has no hull.
pub fn Object.hull(self) -> Hull? {
  bounds = @bounds()
  if bounds.bottom < geometry.horizon { return none }
  Hull { id: @id, x: bounds.center().x, waterline: @waterline, length: bounds.width() }
}

// The object that shows at the point, or else the nearest one that's within `reach` of it.
pub fn at(objects: [Object], point: Point, reach: Int) -> read Object? {
  margin = if objects.any(object => object.is_near(point, 0)) { 0 } else { reach }
  objects.last_where(object => object.is_near(point, margin))
}
