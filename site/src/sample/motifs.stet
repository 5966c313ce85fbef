// The strokes that the sample scene is made of. They're ordinary ones, with a little hand shake.
import math { pi }
import ../rules/color
import ../rules/geometry { Bounds, Point }
import ../rules/stroke { Radius, Stroke }
import ../rules/tools { Paint }

pub type Corner = (Int, Int)

pub const stone = 0xf6e6cf
pub const shadow = 0x3a2c3c
const lit = 0xf2b84b  // This is the Gold paint, which stays bright at night.

pub fn shape(paint: u32, corners: [Corner]) -> Stroke {
  Stroke { kind: :shape, color: color.rgb(paint), radius: 1, points: by_hand(corners) }
}

pub fn line(paint: u32, radius: Radius, corners: [Corner]) -> Stroke {
  Stroke { kind: :line, color: color.rgb(paint), radius, points: by_hand(corners) }
}

pub fn block(paint: u32, left: Int, top: Int, right: Int, bottom: Int) -> Stroke {
  shape(paint, [(left, bottom), (left, top), (right, top), (right, bottom)])
}

pub fn lamps(radius: Radius, places: [Corner]) -> Stroke {
  points = places.map(((x, y)) => geometry.point_near(x, y))
  Stroke { kind: :lamps, color: Paint.gold.color, radius, points }
}

pub fn land(radius: Radius, corners: [Corner]) -> Stroke {
  Stroke { ..shape(stone, corners), radius }
}

// A long edge strays by a pixel here and there.
fn by_hand(corners: [Corner]) -> List<Point> {
  var points = List<Point>()
  for i, (x, y) in corners {
    points.push(geometry.point_near(x, y))
    (next_x, next_y) = corners.get(i + 1) else break
    steps = max((next_x - x).abs(), (next_y - y).abs()) / 40
    for step in 1..steps {
      shake = (x * 7 + y * 3 + step * step).floor_mod(3) - 1
      along = (x + (next_x - x) * step / steps, y + (next_y - y) * step / steps)
      points.push(geometry.point_near(along.0 + shake, along.1 + shake))
    }
  }

  points
}

// The top half of an oval that stands on the row y, from left to right.
pub fn arc(x: Int, y: Int, half_width: Int, rise: Int) -> List<Corner> {
  steps = (half_width / 2).clamp(6, 20)
  List.filled_by(steps + 1, step => {
    angle = pi * F64(step) / F64(steps)
    across = (F64(half_width) * angle.cos()).round().to_int_clamped()
    (x - across, y - (F64(rise) * angle.sin()).round().to_int_clamped())
  })
}

pub fn disk(paint: u32, x: Int, y: Int, radius: Int) -> Stroke {
  shape(paint, arc(x, y, radius, radius) + arc(x, y, -radius, -radius))
}

// A Gothic window or door, whose sill is on the row y.
pub fn lancet(paint: u32, x: Int, y: Int, half_width: Int, height: Int) -> Stroke {
  (top, inner) = (y - height, half_width * 2 / 3)
  side = [(half_width, y), (half_width, top + 2 * half_width), (inner, top + half_width)]
  left = side.map(((out, row)) => (x - out, row))
  right = side.reversed().map(((out, row)) => (x + out, row))
  shape(paint, left + [(x, top)] + right)
}

// A house of three floors, with so many windows across each.
pub fn palace(paint: u32, walls: Bounds, bays: Int) -> List<Stroke> {
  Bounds { left, top, right, bottom } = walls
  roof = [(left - 6, top), (left + 16, top - 20), (right - 16, top - 20), (right + 6, top)]
  var strokes = chimney(paint, left + 30, top) + [
    block(paint, left, top, right, bottom),
    shape(0x8f4638, roof),
    block(0x5d5a4c, left, bottom - 9, right, bottom),
  ]

  for floor in 0..3 { strokes += story(walls, floor, bays) }
  strokes
}

fn chimney(paint: u32, x: Int, y: Int) -> List<Stroke> {
  pot = [(x - 5, y - 38), (x - 11, y - 52), (x + 11, y - 52), (x + 5, y - 38)]
  [block(paint, x - 4, y - 40, x + 4, y), shape(paint, pot)]
}

// Floors count down from the top, and the last has a door on the water.
fn story(walls: Bounds, floor: Int, bays: Int) -> List<Stroke> {
  height = walls.height() / 3
  ledge = walls.top + floor * height
  var strokes: List<Stroke> = [line(stone, 2, [(walls.left, ledge + 2), (walls.right, ledge + 2)])]
  for bay in 0..bays {
    x = walls.left + walls.width() * (bay + 1) / (bays + 1)
    glass: u32 = if (bay * 2 + floor + walls.left) % 3 == 0 { lit } else { shadow }
    strokes += if floor == 2 and bay == bays / 2 {
      window(shadow, x, walls.bottom - 2, height / 7, height * 4 / 5)
    } else {
      window(glass, x, ledge + height * 3 / 4, height / 11, height / 2)
    }
  }

  strokes
}

fn window(paint: u32, x: Int, y: Int, half_width: Int, height: Int) -> List<Stroke> {
  [lancet(stone, x, y + 2, half_width + 3, height + 7), lancet(paint, x, y, half_width, height)]
}

// A striped mooring pole that stands in the water at (x, y).
pub fn pole(paint: u32, x: Int, y: Int, height: Int) -> List<Stroke> {
  (half, band) = (height / 26, height / 6)
  var strokes: List<Stroke> = [block(stone, x - half, y - height, x + half, y)]
  for stripe in 0..5 {
    top = y - height + band / 2 + stripe * band
    (left, right, slant) = (x - half, x + half, band / 2)
    strokes.push(shape(paint, [
      (left, top + slant),
      (right, top),
      (right, top + slant),
      (left, top + 2 * slant),
    ]))
  }

  strokes + [
    block(0x39413c, x - half, y - band / 2, x + half, y),
    disk(0xd9a441, x, y - height - half, half + 1),
  ]
}

// The strokes at another size and place. They're drawn round (600, 500), which moves to (x, y). A
// negative size turns them to face the other way.
pub fn placed(strokes: [Stroke], x: Int, y: Int, percent: Int) -> List<Stroke> {
  strokes.map(stroke => {
    points = stroke.points.map(point => {
      geometry.point_near(
        x + (point.x - 600) * percent / 100,
        y + (point.y - 500) * percent.abs() / 100,
      )
    })

    Stroke { ..stroke, points, radius: max(1, stroke.radius * percent.abs() / 100) }
  })
}
