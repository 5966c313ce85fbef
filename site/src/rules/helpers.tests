// Short ways for tests to write strokes.
import ./color
import ./geometry { Point }
import ./stroke { Stroke }

pub fn at(x: Int, y: Int) -> Point { Point { x, y } }

// A line that's 4 wide.
pub fn line(corners: [(Int, Int)]) -> Stroke {
  points = corners.map(((x, y)) => at(x, y))
  Stroke { kind: :line, color: color.rgb(0x000000), radius: 2, points }
}

// A filled rectangle, whose ink reaches 2 beyond these edges.
pub fn block(left: Int, top: Int, right: Int, bottom: Int) -> Stroke {
  Stroke { ..line([(left, top), (right, top), (right, bottom), (left, bottom)]), kind: :shape }
}
