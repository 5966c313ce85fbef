// Guessing where an object meets the water.
import ./geometry { Level, Segment }
import ./stroke { Stroke }

// An oar, or a wall that overshoots its corner, may dip this far into the water.
const deepest_dip = 18

// The base of an object is the lowest row that this share of its width reaches down to.
const base_percent = 15

// An object rests on its base, if that's close to its lowest ink. Otherwise it stands on legs, as a
// bridge or a lamp post does, and meets the water at their feet. Whatever is in the sky is as far
// off as can be, and so is mirrored in the horizon.
pub fn level(strokes: [Stroke]) -> Level {
  rows = underside(strokes).sorted().reversed()
  foot = rows.first() else return geometry.horizon
  base = rows[rows.size * base_percent / 100]
  is_dipping = foot - base <= min(deepest_dip, stroke.bounds_of(strokes).height() / 4)
  geometry.level_near(if is_dipping { base } else { foot })
}

// The row of the lowest ink, for each column that has any.
fn underside(strokes: [Stroke]) -> List<Int> {
  var lowest = List.filled(geometry.width + 1, 0)
  for stroke in strokes {
    for edge in stroke.segments() {
      for x in min(edge.from.x, edge.to.x)..=max(edge.from.x, edge.to.x) {
        lowest[x] = max(lowest[x], lowest_row(edge, x) + stroke.radius)
      }
    }
  }

  lowest.filter(row => row > 0)
}

fn lowest_row(edge: Segment, x: Int) -> Int {
  if edge.from.x == edge.to.x { return max(edge.from.y, edge.to.y) }
  edge.from.y + (x - edge.from.x) * (edge.to.y - edge.from.y) / (edge.to.x - edge.from.x)
}
