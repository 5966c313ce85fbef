// Which objects are round a stroke, and which of them is innermost. A sketched house often has no
// floor, so it's enough to be on both sides of the stroke and over it.
import ./geometry { Bounds }
import ./objects { Object }
import ./stroke { Stroke }

// How far it is from the middle of a stroke to an outline, straight left, right and up.
data Gaps { left: Int, right: Int, above: Int }

// Both are round the stroke, and the first is closer to it on the left, on the right and above.
spec fn is_inside(inner: Object, outer: Object, stroke: Stroke) -> Bool {
  gaps_to(inner, stroke.bounds()) is some(near)
    and gaps_to(outer, stroke.bounds()) is some(far)
    and near.left < far.left
    and near.right < far.right
    and near.above < far.above
}

// The objects that are round the stroke, from the innermost outward. That goes by the sum of their
// three gaps, and those that tie stay in order.
pub fn outlines_round(stroke: Stroke, objects: [Object]) -> List<Object> {
  claim is_permutation(result, objects.filter(it => gaps_to(it, stroke.bounds()) is not none))
  claim every j in 0..result.size {
    every i in 0..j { not is_inside(result[j], result[i], stroke) }
  }

  bounds = stroke.bounds()
  objects.filter(it => gaps_to(it, bounds) is not none).sorted_by(object => {
    gaps = gaps_to(object, bounds) else panic("it's round the stroke")
    gaps.left + gaps.right + gaps.above
  })
}

fn gaps_to(object: Object, area: Bounds) -> Gaps? {
  if not object.bounds().overlaps(area) { return none }
  middle = area.center()
  var across = List<Int>(), down = List<Int>()
  for edge in object.strokes.flat_map(it => it.segments()) {
    from = (edge.from.x - middle.x, edge.from.y - middle.y)
    to = (edge.to.x - middle.x, edge.to.y - middle.y)
    add_crossings(edit across, from, to)
    add_crossings(edit down, (from.1, from.0), (to.1, to.0))
  }

  Gaps {
    left: -(try across.filter(x => x <= 0).max()),
    right: try across.filter(x => x >= 0).min(),
    above: -(try down.filter(y => y <= 0).max()),
  }
}

// Adds where an edge meets an axis. Each end is how far along the axis it is, and how far off it.
// This uses whole numbers, so that rounding can't let an axis slip between two edges.
fn add_crossings(edit places: List<Int>, from: (Int, Int), to: (Int, Int)) {
  if from.1 == 0 { places.push(from.0) }
  if to.1 == 0 { places.push(to.0) }
  if from.1 * to.1 < 0 {
    places.push(from.0 + (to.0 - from.0) * from.1 / (from.1 - to.1))
  }
}
