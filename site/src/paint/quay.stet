// Drawing land, as a paved quay with a wall down to the water.
import browser
import ../rules/color { Color }
import ../rules/geometry { Point, height, horizon, width }
import ../rules/stroke { Stroke }
import ../water/light { Light }
import ../water/reflection { Image }
import ../water/water
import ../water/waves
import ./ink { Pen }
import ./mirror
import ./quay_wall

const wall = color.rgb(0x6d5a55)
const paving = color.rgb(0xc4ab93)

// The pen's canvas has to be empty, since the paving is kept to what's already on it.
pub fn draw(pen: Pen, land: [Stroke], light: Light) {
  pen.save()
  draw_patches(pen, land, light.shade(wall), light.shade(paving))
  draw_joints(pen, light)
  pen.restore()
}

// This leaves the pen drawing on the land alone.
fn draw_patches(pen: Pen, land: [Stroke], side: Color, top: Color) {
  for patch in land { ink.draw(pen, Stroke { ..patch, color: side }) }
  pen.global_composite_operation = :source_atop
  for patch in land {
    ink.draw(pen, Stroke { ..patch, color: top, points: patch.points.map(raised) })
  }
}

// Land that runs off the bottom of the sheet has no wall there.
fn raised(point: Point) -> Point {
  if point.y == height { return point }
  rise = 4.0 + 12.0 * waves.nearness(geometry.level_near(point.y))
  geometry.point_near(point.x, point.y - rise.to_int_clamped())
}

// The stones are laid in courses, which grow toward the viewer.
fn draw_joints(pen: Pen, light: Light) {
  pen.begin_path()
  var top = horizon, is_staggered = false
  while top < height {
    depth = (26.0 * waves.nearness(geometry.level_near(top))).to_int_clamped(4, 26)
    pen.move_to(0, top)
    pen.line_to(width, top)
    var x = if is_staggered { 2 * depth } else { 0 }
    while x < width {
      pen.move_to(x, top)
      pen.line_to(x + (x - width / 2) / 20, top + depth)
      x += 4 * depth
    }

    top += depth
    is_staggered = not is_staggered
  }

  pen.line_width = 1
  pen.stroke_style = light.shade(wall).faded(0.3)
  pen.stroke()
}

// The land from the horizon down, as a canvas's bytes. It's clear wherever there's water, red on a
// wall, and black on paving.
pub fn mask(pen: Pen, land: [Stroke]) -> List<u8> {
  pen.canvas.width = width
  pen.canvas.height = water.rows
  pen.translate(0, -horizon)
  draw_patches(pen, land, color.rgb(0xff0000), color.rgb(0x000000))
  ink.bytes_of(pen)
}

pub fn reflections(land: [Stroke], mask: [u8], light: Light) -> List<Image> {
  quay_wall.images_of(
    mask,
    stroke.bounds_of(land).grown(2),
    mirror.tinted(light.shade(wall), light),
  )
}
