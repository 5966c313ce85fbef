// The line along which an object meets the water.
import ./geometry { Bounds, Column, Level, height, horizon }

// A point of a waterline. It travels with its object, which may carry it off the side of the sheet.
pub data Knot { x: Int, y: Level }

pub type Knots = List<Knot> where it.size >= 2 and runs_rightward(it)

fn runs_rightward(knots: [Knot]) -> Bool {
  for i in 1..knots.size {
    if knots[i - 1].x >= knots[i].x { return false }
  }

  true
}

// A line through knots runs straight from each to the next, and level beyond its ends.
pub type Waterline = level(Level) | through(Knots)

// The row that the line passes through in this column.
pub fn Waterline.row_at(self, x: Int) -> Level {
  claim match self {
    :level(row) => result == row
    :through(knots) => passes(knots, x, result)
  }

  match self {
    :level(row) => row
    :through(knots) => row_among(knots, x)
  }
}

// The line is level beyond its ends. Between two knots it's straight, and is on this row or less
// than a row below.
spec fn passes(knots: Knots, x: Int, row: Int) -> Bool {
  (first, last) = (knots[0], knots[knots.size - 1])
  (x > first.x or row == first.y) and (x < last.x or row == last.y) and every i in 1..knots.size {
    (from, to) = (knots[i - 1], knots[i])
    (run, fall) = (to.x - from.x, (to.y - from.y) * (x - from.x))
    if from.x <= x < to.x { (row - from.y) * run <= fall < (row - from.y + 1) * run }
  }
}

fn row_among(knots: Knots, x: Int) -> Level {
  next = knots.find_where(knot => knot.x > x) else return knots[knots.size - 1].y
  if next == 0 { return knots[0].y }
  (from, to) = (knots[next - 1], knots[next])
  from.y + ((to.y - from.y) * (x - from.x)).floor_div(to.x - from.x)
}

// The row where it comes nearest to the viewer.
pub fn Waterline.lowest(self) -> Level {
  claim match self {
    :level(row) => result == row
    :through(knots) => (every knot in knots { knot.y <= result })
      and any knot in knots { knot.y == result }
  }

  match self {
    :level(row) => row
    :through(knots) => knots.map(knot => knot.y).max() else panic("a line has knots")
  }
}

pub fn Waterline.highest(self) -> Level {
  match self {
    :level(row) => row
    :through(knots) => knots.map(knot => knot.y).min() else panic("a line has knots")
  }
}

// Its own knots, and one more at `left` or `right` if it's level by there.
pub fn Waterline.spanning(self, left: Int, right: Int) -> List<Knot> {
  :through(knots) =
    self else return [Knot { x: left, y: @lowest() }, Knot { x: right, y: @lowest() }]

  (first, last) = (knots[0], knots[knots.size - 1])
  var course: List<Knot> = knots
  if left < first.x { course.insert(0, Knot { ..first, x: left }) }
  if right > last.x { course.push(Knot { ..last, x: right }) }
  course
}

// The columns from `first` up to `end`, in all of which a waterline is on one row.
pub data Strip { waterline: Level, first: Column = 0, end: Column = geometry.width }
  where first <= end

pub inline fn Strip.has(self, x: Int) -> Bool { @first <= x < @end }

// Makes column x part of the strips, which go from left to right.
pub fn add_column(edit strips: List<Strip>, x: Column, row: Level) {
  claim strips.last() is some(strip) and strip.has(x)
  claim every i, was in old strips { strips[i].first == was.first and strips[i].end >= was.end }

  if edit strips.last() is some(strip) and strip.waterline == row and strip.end == x {
    strip.end = x + 1
  } else {
    strips.push(Strip { waterline: row, first: x, end: x + 1 })
  }
}

// The line from `first` up to `end`, as a flight of level steps.
pub fn Waterline.strips(self, first: Column, end: Column) -> List<Strip> {
  // Each column is in just one strip, which is on the line's row there.
  claim every x in first..end {
    any strip in result { strip.has(x) }
  }

  claim every j in 0..result.size {
    every i in 0..j { result[i].end <= result[j].first }
  }

  claim every strip in result {
    every x in strip.first..strip.end { strip.waterline == @row_at(x) }
  }

  var strips = List<Strip>()
  for x in first..end { add_column(edit strips, x, @row_at(x)) }
  strips
}

// Whether the two are on the same row in every column, whatever knots they have.
pub fn Waterline.coincides_with(self, other: Waterline) -> Bool {
  claim result == every x: Int { @row_at(x) == other.row_at(x) }

  if self == other { return true }
  (mine, theirs) = (@ends(), other.ends())
  (left, right) = (min(mine.0, theirs.0), max(mine.1, theirs.1))
  for x in left..=right {
    if @row_at(x) != other.row_at(x) { return false }
  }

  prove @row_at(left) == other.row_at(left) and @row_at(right) == other.row_at(right)
  true
}

// The columns beyond which it's level.
fn Waterline.ends(self) -> (Int, Int) {
  :through(knots) = self else return (0, 0)
  (knots[0].x, knots[knots.size - 1].x)
}

// Going down by dy would leave all of it on the water.
pub spec fn Waterline.has_room(self, dy: Int) -> Bool {
  match self {
    :level(row) => horizon <= row + dy <= height
    :through(knots) => every knot in knots { horizon <= knot.y + dy <= height }
  }
}

// It's the same line, with every point just (dx, dy) from where it was.
pub spec fn is_translated(before: Waterline, after: Waterline, dx: Int, dy: Int) -> Bool {
  match before {
    :level(row) => after is :level(now) and now == row + dy
    :through(knots) => after is :through(moved)
      and moved.size == knots.size
      and every i, knot in knots { moved[i].x == knot.x + dx and moved[i].y == knot.y + dy }
  }
}

// How much of dy it can go down by, before any point would leave the water.
pub fn Waterline.allowed_drop(self, dy: Int) -> Int {
  claim @has_room(result) and min(0, dy) <= result <= max(0, dy)
  claim result == dy or not @has_room(if dy > 0 { result + 1 } else { result - 1 })
  claim if @has_room(dy) { result == dy }

  dy.clamp(horizon - @highest(), height - @lowest())
}

// The same shape, as far toward (dx, dy) as the water allows.
pub fn Waterline.shifted(self, dx: Int, dy: Int) -> Waterline {
  claim is_translated(self, result, dx, @allowed_drop(dy))

  down = @allowed_drop(dy)
  match self {
    :level(row) => :level(row + down)
    :through(knots) => :through(knots.map(knot => Knot { x: knot.x + dx, y: knot.y + down }))
  }
}

// It's the same line, with every point on its row, and as far from `right` as it was from `left`.
pub spec fn is_flipped(before: Waterline, after: Waterline, left: Int, right: Int) -> Bool {
  match before {
    :level(_) => after == before
    :through(knots) => after is :through(turned)
      and turned.size == knots.size
      and every i, knot in knots {
        twin = turned[knots.size - 1 - i]
        right - twin.x == knot.x - left and twin.y == knot.y
      }
  }
}

// A line's knots, turned over from left to right between these edges.
pub fn flipped(knots: Knots, edges: Bounds) -> Knots {
  claim is_flipped(:through(knots), :through(result), edges.left, edges.right)

  knots.reversed().map(knot => Knot { ..knot, x: edges.opposite(knot.x) })
}
