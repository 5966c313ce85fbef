// The sheet that a scene is drawn on, and measurements on it. As on a canvas, y grows downward,
// which here is also toward the viewer.

pub const width = 1200
pub const height = 750

// The sky is above this row, and the water runs from it to the bottom of the sheet.
pub const horizon = 310

pub type Column = Int where 0 <= it <= width
pub type Row = Int where 0 <= it <= height

// A row that's on the water, and so can be a waterline.
pub type Level = Int where horizon <= it <= height

pub data Point { x: Column, y: Row }

// The point on the sheet that's closest to (x, y).
pub fn point_near(x: Int, y: Int) -> Point { Point { x: x.clamp(0, width), y: y.clamp(0, height) } }

// The level that's closest to the row y.
pub fn level_near(y: Int) -> Level { y.clamp(horizon, height) }

pub fn Point.distance_to(self, other: Point) -> F64 { F64(@x - other.x).hypot(F64(@y - other.y)) }

// A rectangle, which includes its edges. It may stick out of the sheet.
pub data Bounds { left: Int, top: Int, right: Int, bottom: Int }

pub fn bounds_of(points: [Point]) -> Bounds {
  claim every point in points {
    result.left <= point.x <= result.right and result.top <= point.y <= result.bottom
  }

  claim 0 <= result.left and result.right <= width and 0 <= result.top and result.bottom <= height

  // Each edge has a point on it.
  claim if not points.is_empty() {
    (any point in points { point.x == result.left })
      and (any point in points { point.x == result.right })
      and (any point in points { point.y == result.top })
      and (any point in points { point.y == result.bottom })
  }

  var left: Int = width, top: Int = height, right = 0, bottom = 0
  for point in points {
    (left, right) = (min(left, point.x), max(right, point.x))
    (top, bottom) = (min(top, point.y), max(bottom, point.y))
  }

  Bounds { left, top, right, bottom }
}

pub fn Bounds.width(self) -> Int { @right - @left }
pub fn Bounds.height(self) -> Int { @bottom - @top }

pub fn Bounds.center(self) -> Point { point_near((@left + @right) / 2, (@top + @bottom) / 2) }

// The column that's as far from the right edge as x is from the left.
pub fn Bounds.opposite(self, x: Int) -> Int { @left + @right - x }

pub fn Bounds.union(self, other: Bounds) -> Bounds {
  Bounds {
    left: min(@left, other.left),
    top: min(@top, other.top),
    right: max(@right, other.right),
    bottom: max(@bottom, other.bottom),
  }
}

pub fn Bounds.grown(self, margin: Int) -> Bounds {
  Bounds {
    left: @left - margin,
    top: @top - margin,
    right: @right + margin,
    bottom: @bottom + margin,
  }
}

pub fn Bounds.overlaps(self, other: Bounds) -> Bool {
  @left <= other.right and other.left <= @right and @top <= other.bottom and other.top <= @bottom
}

pub data Segment { from: Point, to: Point }

pub fn Segment.bounds(self) -> Bounds { bounds_of([@from, @to]) }

pub fn Segment.distance_to(self, point: Point) -> F64 {
  (dx, dy) = (F64(@to.x - @from.x), F64(@to.y - @from.y))
  (px, py) = (F64(point.x - @from.x), F64(point.y - @from.y))
  length_squared = dx * dx + dy * dy
  if length_squared == 0.0 { return px.hypot(py) }
  along = ((px * dx + py * dy) / length_squared).clamp(0.0, 1.0)
  (px - along * dx).hypot(py - along * dy)
}

// The shortest distance between any two of their points.
pub fn Segment.gap_to(self, other: Segment) -> F64 {
  if @separates(other) and other.separates(self) { return 0.0 }
  min(
    min(@distance_to(other.from), @distance_to(other.to)),
    min(other.distance_to(@from), other.distance_to(@to)),
  )
}

// Whether the other's ends are on opposite sides of the line through this one.
fn Segment.separates(self, other: Segment) -> Bool { @side_of(other.from) * @side_of(other.to) < 0 }

fn Segment.side_of(self, point: Point) -> Int {
  (@to.x - @from.x) * (point.y - @from.y) - (@to.y - @from.y) * (point.x - @from.x)
}

// Where it crosses the row y. Its bottom end doesn't count, so a path that passes through a row at
// a corner crosses it once.
pub fn Segment.crossing(self, y: Int) -> F64? {
  if (@from.y <= y) == (@to.y <= y) { return none }
  F64(@from.x) + F64((y - @from.y) * (@to.x - @from.x)) / F64(@to.y - @from.y)
}

// Whether a closed path winds round the point. A canvas fills a path by the same rule, so a loop
// that's drawn twice over is still solid.
pub fn encloses(edges: [Segment], point: Point) -> Bool {
  var turns = 0
  for edge in edges {
    x = edge.crossing(point.y) else continue
    if x > F64(point.x) {
      turns += if edge.to.y > edge.from.y { 1 } else { -1 }
    }
  }

  turns != 0
}
