// A stroke as an SVG path, which a canvas can draw too.
import ../rules/geometry { Point }
import ../rules/stroke { Stroke }

// A corner is rounded over this length at most. That makes a freehand line's short steps into a
// curve, and leaves a wall's long edges straight.
const rounding = 3.0

pub fn of(stroke: Stroke) -> Text {
  points = if stroke.kind == :shape { closed(stroke.points) } else { copy stroke.points }
  (first, last) = (points[0], points[points.size - 1])
  var path = "M{first.x} {first.y}"
  for i in 1..points.size - 1 {
    corner = points[i]
    path.add(
      "L{toward(corner, points[i - 1])}Q{corner.x} {corner.y} {toward(corner, points[i + 1])}"
    )
  }

  // A canvas draws nothing for a path of no length, so a dot is given a little.
  path.add("L{last.x} {last.y}h0.01")
  if stroke.kind == :shape { path.add("Z") }
  path
}

// This starts and ends halfway along the closing edge, so that every corner is rounded alike.
fn closed(points: [Point]) -> List<Point> {
  middle = geometry.bounds_of([points[0], points[points.size - 1]]).center()
  [middle] + points + [middle]
}

fn toward(corner: Point, neighbor: Point) -> Text {
  share = min(0.5, rounding / max(1.0, corner.distance_to(neighbor)))
  x = F64(corner.x) + share * F64(neighbor.x - corner.x)
  y = F64(corner.y) + share * F64(neighbor.y - corner.y)
  "{x.to_fixed(1)} {y.to_fixed(1)}"
}
