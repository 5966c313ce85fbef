// Where the ink of some strokes begins and ends in each column.
import ./geometry { Column, Segment }
import ./stroke { Stroke }

// The ink reaches a nib's radius above and below the path that the pen took through the column.
pub data Extent { x: Column, top: Int, bottom: Int }

// Which row a slanting edge counts as being on, where it passes between two. The two ways differ by
// a row where the pen was going up the sheet, and swapping them would move guessed waterlines.
type Rounding =
  | upward
  | toward_start  // Toward the row that the pen was coming from.

// One extent for each column that has any ink, from left to right. This always rounds upward, or a
// string that's stretched under the ink would have kinks.
pub fn of(strokes: [Stroke]) -> List<Extent> {
  var tops = List.filled(geometry.width + 1, geometry.height)
  var bottoms = List.filled(geometry.width + 1, 0)
  trace_ink(strokes, :upward, (x, top, bottom) => {
    tops[x] = min(tops[x], top)
    bottoms[x] = max(bottoms[x], bottom)
  })

  var extents = List<Extent>()
  for x, bottom in bottoms {
    if bottom > 0 { extents.push(Extent { x, top: tops[x], bottom }) }
  }

  extents
}

// The row of the lowest ink in each column that has any, as the level guess measures it. These may
// be a row under the bottoms that `of` gives, and depend on which way the pen went. So a hull's
// line may differ by a row if it's drawn the other way round, though never if it's flipped.
pub fn underside(strokes: [Stroke]) -> List<Int> {
  var bottoms = List.filled(geometry.width + 1, 0)
  trace_ink(strokes, :toward_start, (x, _, bottom) => bottoms[x] = max(bottoms[x], bottom))
  bottoms.filter(row => row > 0)
}

// Calls `visit` with the column, the top and the bottom of each edge's ink in each of its columns.
inline fn trace_ink(strokes: [Stroke], rounding: Rounding, visit: fn(Int, Int, Int)) {
  for stroke in strokes {
    for edge in stroke.segments() {
      for x in min(edge.from.x, edge.to.x)..=max(edge.from.x, edge.to.x) {
        (top, bottom) = rows_of(edge, x, rounding)
        visit(x, top - stroke.radius, bottom + stroke.radius)
      }
    }
  }
}

inline fn rows_of(edge: Segment, x: Int, rounding: Rounding) -> (Int, Int) {
  Segment { from, to } = edge
  if from.x == to.x { return (min(from.y, to.y), max(from.y, to.y)) }
  (fall, run) = ((x - from.x) * (to.y - from.y), to.x - from.x)
  row = from.y + match rounding {
    :upward => fall.floor_div(run)
    :toward_start => fall / run
  }

  (row, row)
}
