// One mark of the pen, and what it touches.
import ./color { Color }
import ./geometry { Bounds, Point, Segment }

// Marks that miss each other by no more than this were meant to touch.
const slack = 3

// A shape is a path that's closed and filled in. Lamps are a wire with a light at each point.
pub type Kind = line | shape | lamps

pub type Radius = Int where 1 <= it <= 20
pub type Points = List<Point> where it.size > 0

pub data Stroke { kind: Kind, color: Color, radius: Radius, points: Points }

// The rectangle that holds all of its ink.
pub fn Stroke.bounds(self) -> Bounds { geometry.bounds_of(@points).grown(@radius) }

pub fn bounds_of(strokes: [Stroke]) -> Bounds {
  var bounds = geometry.bounds_of([])
  for stroke in strokes { bounds = bounds.union(stroke.bounds()) }
  bounds
}

// The rectangle round the points that were drawn, whatever the nibs.
pub fn edges_of(strokes: [Stroke]) -> Bounds {
  geometry.bounds_of(strokes.flat_map(stroke => stroke.points))
}

// A dot is one segment, of no length.
pub fn Stroke.segments(self) -> List<Segment> {
  is_closed = @kind == :shape or @points.size == 1
  count = if is_closed { @points.size } else { @points.size - 1 }
  List.filled_by(count, i => Segment { from: @points[i], to: @points[(i + 1) % @points.size] })
}

fn Stroke.surrounds(self, point: Point) -> Bool {
  @kind == :shape and geometry.encloses(@segments(), point)
}

// Whether its ink is at the point, or no further from it than `reach`.
pub fn Stroke.is_near(self, point: Point, reach: Int) -> Bool {
  if not @bounds().grown(reach).overlaps(geometry.bounds_of([point])) { return false }
  @surrounds(point) or @segments().any(edge => edge.distance_to(point) <= F64(@radius + reach))
}

// Two strokes can touch only if these overlap.
pub fn Stroke.halo(self) -> Bounds { @bounds().grown(slack) }

pub fn Stroke.touches(self, other: Stroke) -> Bool {
  (mine, theirs) = (@halo(), other.halo())
  if not mine.overlaps(theirs) { return false }
  if @surrounds(other.points[0]) or other.surrounds(@points[0]) { return true }

  reach = @radius + other.radius + slack
  their_edges = other.segments_within(mine.grown(other.radius)).map(edge => (edge, edge.bounds()))
  @segments_within(theirs.grown(@radius)).any(edge => {
    area = edge.bounds().grown(reach)
    their_edges.any(((their_edge, their_area)) => {
      area.overlaps(their_area) and edge.gap_to(their_edge) <= F64(reach)
    })
  })
}

fn Stroke.segments_within(self, area: Bounds) -> List<Segment> {
  @segments().filter(edge => edge.bounds().overlaps(area))
}

// Going by (dx, dy) would leave all of its points on the sheet.
pub spec fn Stroke.has_room(self, dx: Int, dy: Int) -> Bool {
  every point in @points {
    0 <= point.x + dx <= geometry.width and 0 <= point.y + dy <= geometry.height
  }
}

// It's the same stroke, with every point just (dx, dy) from where it was.
pub spec fn is_translated(before: Stroke, after: Stroke, dx: Int, dy: Int) -> Bool {
  (after.kind, after.color, after.radius) == (before.kind, before.color, before.radius)
    and after.points.size == before.points.size
    and every i, point in before.points {
      after.points[i].x == point.x + dx and after.points[i].y == point.y + dy
    }
}

pub fn Stroke.shifted(self, dx: Int, dy: Int) -> Stroke {
  claim if @has_room(dx, dy) { is_translated(self, result, dx, dy) }

  Stroke { ..self, points: @points.map(point => geometry.point_near(point.x + dx, point.y + dy)) }
}

// It's the same stroke, with every point on its row, and as far from `right` as it was from `left`.
pub spec fn is_flipped(before: Stroke, after: Stroke, left: Int, right: Int) -> Bool {
  (after.kind, after.color, after.radius) == (before.kind, before.color, before.radius)
    and after.points.size == before.points.size
    and every i, point in before.points {
      right - after.points[i].x == point.x - left and after.points[i].y == point.y
    }
}

// The same stroke, turned over from left to right between these edges.
pub fn Stroke.flipped(self, edges: Bounds) -> Stroke {
  claim is_flipped(self, result, edges.left, edges.right)

  Stroke { ..self, points: @points.map(point => Point { ..point, x: edges.opposite(point.x) }) }
}

// Whether flipping would lay it on its own path.
pub fn Stroke.is_symmetric(self, edges: Bounds) -> Bool {
  claim if result {
    every point in @points {
      any twin in @points {
        edges.right - twin.x == point.x - edges.left and twin.y == point.y
      }
    }
  }

  @flipped(edges).path() == @path()
}

// Its segments, in a form that doesn't depend on where the pen began or which way round it went.
fn Stroke.path(self) -> List<(Int, Int, Int, Int)> {
  claim every point in @points {
    any step in result {
      (step.0, step.1) == (point.x, point.y) or (step.2, step.3) == (point.x, point.y)
    }
  }

  claim every step in result {
    (any point in @points { (step.0, step.1) == (point.x, point.y) })
      and any point in @points { (step.2, step.3) == (point.x, point.y) }
  }

  forward = @segments().map(it => (Int(it.from.x), Int(it.from.y), Int(it.to.x), Int(it.to.y)))
  prove every i, point in @points {
    if i < forward.size {
      (forward[i].0, forward[i].1) == (point.x, point.y)
    } else {
      (forward[i - 1].2, forward[i - 1].3) == (point.x, point.y)
    }
  }

  backward = forward.map(it => (it.2, it.3, it.0, it.1))
  [forward.sorted(), backward.sorted()].min() else panic("there are two ways round")
}
