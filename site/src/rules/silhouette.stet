// Where the ink of some strokes begins and ends in each column.
import ./geometry { Column, Segment }
import ./stroke { Stroke }

// The ink reaches a nib's radius above and below the path that the pen took through the column.
pub data Extent { x: Column, top: Int, bottom: Int }

// One extent for each column that has any ink, from left to right.
pub fn of(strokes: [Stroke]) -> List<Extent> {
  var tops = List.filled(geometry.width + 1, geometry.height)
  var bottoms = List.filled(geometry.width + 1, 0)
  for stroke in strokes {
    for edge in stroke.segments() {
      for x in min(edge.from.x, edge.to.x)..=max(edge.from.x, edge.to.x) {
        (top, bottom) = rows_of(edge, x)
        tops[x] = min(tops[x], top - stroke.radius)
        bottoms[x] = max(bottoms[x], bottom + stroke.radius)
      }
    }
  }

  var extents = List<Extent>()
  for x, bottom in bottoms {
    if bottom > 0 { extents.push(Extent { x, top: tops[x], bottom }) }
  }

  extents
}

// A slanting edge's rows are never rounded downward, or a string under them would have kinks.
inline fn rows_of(edge: Segment, x: Int) -> (Int, Int) {
  Segment { from, to } = edge
  if from.x == to.x { return (min(from.y, to.y), max(from.y, to.y)) }
  row = from.y + ((x - from.x) * (to.y - from.y)).floor_div(to.x - from.x)
  (row, row)
}
