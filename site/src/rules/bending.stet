// Changing the shape of a waterline by hand.
import ./geometry { Point, height, horizon, width }
import ./objects { Object }
import ./stroke
import ./waterline { Knot, Knots, Waterline }

// Two knots that were closer than this would leave no line between them to take hold of.
const least_width = 40

// The knots that can be dragged. A level line's are at its object's edges, unless that's narrow.
pub fn knots_of(object: Object) -> Knots? {
  match object.waterline {
    :through(knots) => knots
    :level(y) => {
      edges = stroke.edges_of(object.strokes)
      if object.bounds().width() < least_width or edges.left == edges.right { return none }
      [Knot { x: edges.left, y }, Knot { x: edges.right, y }]
    }
  }
}

// The index of the closest knot, if it's within reach. A finger's reach may cover a whole piece, so
// the middle third of one is kept for shifting the line.
pub fn knot_at(knots: Knots, at: Point, reach: Int) -> Int? {
  for i in 1..knots.size {
    (before, after) = (at.x - knots[i - 1].x, knots[i].x - at.x)
    if before + after >= least_width and before < 2 * after and after < 2 * before { return none }
  }

  distances = knots.map(knot => F64(knot.x - at.x).hypot(F64(knot.y - at.y)))
  closest = try distances.min()
  if closest <= F64(reach) { distances.find(closest) } else { none }
}

// Where the pointer's drag would take a knot, if nothing were in the way.
pub fn pulled(knot: Knot, from: Point, to: Point) -> (Int, Int) {
  (followed(knot.x, from.x, to.x, width), followed(knot.y, from.y, to.y, height))
}

// A knot keeps its distance from the pointer. But a pointer that leaves the sheet is heard at the
// edge, and takes the knot right up to that.
fn followed(start: Int, from: Int, to: Int, edge: Int) -> Int {
  if to != from and (to == 0 or to == edge) { to } else { (start + to - from).clamp(0, edge) }
}

// Only that knot has moved. It's as near to (x, y) as it can be while it's on the water, and a
// column short of its neighbors.
pub spec fn is_bent(before: Knots, after: Knots, index: Int, x: Int, y: Int) -> Bool {
  after.size == before.size
    and (every i, knot in before { i == index or after[i] == knot })
    and after[index].y == min(max(y, horizon), height)
    and if index > 0 and x <= before[index - 1].x {
      after[index].x == before[index - 1].x + 1
    } else if index < before.size - 1 and x >= before[index + 1].x {
      after[index].x == before[index + 1].x - 1
    } else {
      after[index].x == x
    }
}

pub fn with_knot_at(knots: Knots, index: Int, x: Int, y: Int) -> Knots {
  require 0 <= index < knots.size
  claim is_bent(knots, result, index, x, y)

  var column = x
  if index > 0 { column = max(column, knots[index - 1].x + 1) }
  if index < knots.size - 1 { column = min(column, knots[index + 1].x - 1) }
  var bent: List<Knot> = knots
  bent[index] = Knot { x: column, y: geometry.level_near(y) }
  bent
}

// What Add a bend makes of the object's line, if that can be bent.
pub fn with_bend_added(object: Object) -> Waterline? {
  :through(try with_bend(try knots_of(object)))
}

spec fn piece_width(knots: Knots, piece: Int) -> Int { knots[piece + 1].x - knots[piece].x }

// The piece is the leftmost of the widest, and has gained a knot in its middle.
spec fn is_halved(before: Knots, after: Knots, piece: Int) -> Bool {
  (every other in 0..piece { piece_width(before, other) < piece_width(before, piece) })
    and (every other in piece..before.size - 1 {
      piece_width(before, other) <= piece_width(before, piece)
    })
    and after.size == before.size + 1
    and (every i, knot in before {
      after[if i <= piece { i } else { i + 1 }] == knot
    })
    and after[piece + 1].x == before[piece].x + piece_width(before, piece) / 2
    and after[piece + 1].y == Waterline.through(before).row_at(after[piece + 1].x)
}

// Puts a knot on the line, in the middle of its widest piece. There's no such line if no column is
// free between any two knots.
fn with_bend(knots: Knots) -> Knots? {
  claim (result is none) == every piece in 0..knots.size - 1 { piece_width(knots, piece) == 1 }
  claim if result is some(bent) {
    any piece in 0..knots.size - 1 { is_halved(knots, bent, piece) }
  }

  var piece = 0
  for i in 1..knots.size - 1 {
    invariant 0 <= piece < i and every other in 0..i {
      piece_width(knots, other) < piece_width(knots, piece) + if other < piece { 0 } else { 1 }
    }

    if knots[i + 1].x - knots[i].x > knots[piece + 1].x - knots[piece].x { piece = i }
  }

  x = knots[piece].x + (knots[piece + 1].x - knots[piece].x) / 2
  if x == knots[piece].x { return none }
  var bent: List<Knot> = knots
  bent.insert(piece + 1, Knot { x, y: Waterline.through(knots).row_at(x) })
  bent
}
