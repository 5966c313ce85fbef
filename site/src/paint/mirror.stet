// Turning objects upside down about their waterlines, ready for the water to ripple them. An
// image's rows count down from the waterline, wherever that is in each column.
import browser
import ../rules/color { Color }
import ../rules/geometry { Bounds, Level }
import ../rules/objects { Object }
import ../rules/waterline { Knot, Strip, Waterline }
import ../water/lamp { Lamp }
import ../water/light { Light }
import ../water/reflection { Frame, Image }
import ../water/ripple
import ./ink { Pen, Traced }

// How much of a reflection's color comes from the water.
const water_tint = 0.26

// Whatever is below its waterline shows faintly through the water.
const sunken_opacity = 0.25

// An object's reflection, and then the streaks of any lamps that it has.
pub fn images_of(pen: Pen, object: Object, light: Light) -> List<Image> {
  var images: List<Image> = [upside_down(pen, object, light)]
  lamps = lamp.all_in(object.strokes)
  if not lamps.is_empty() { images.push(streaks(pen, lamps, object.waterline)) }
  images
}

fn tint_in(light: Light) -> Color { light.depths.mixed(light.zenith, 0.4) }

// How the water reflects a color.
pub fn tinted(paint: Color, light: Light) -> Color { paint.mixed(tint_in(light), water_tint) }

fn upside_down(pen: Pen, object: Object, light: Light) -> Image {
  bounds = object.bounds().grown(1)
  strips = strips_under(object.waterline, bounds)
  depths = strips.map(
    it => shown_depth(it.waterline, max(bounds.bottom - it.waterline, it.waterline - bounds.top))
  )
  frame = start(pen, bounds, depths)

  strokes = object.strokes.map(stroke => Traced(light.on(stroke)))
  knots = object.waterline.spanning(bounds.left, bounds.right)
  for i in 1..knots.size { mirror_piece(pen, strokes, knots[i - 1], knots[i]) }

  pen.global_composite_operation = :source_atop
  pen.fill_style = tint_in(light).faded(water_tint)
  pen.fill_rect(frame.left, 0, frame.width, frame.height)
  Image { frame, bytes: ink.bytes_of(pen), strips }
}

// Draws the columns of an object that are over one straight piece of its waterline.
fn mirror_piece(pen: Pen, strokes: [Traced], from: Knot, to: Knot) {
  pen.save()
  pen.begin_path()
  pen.rect(from.x, 0, to.x - from.x, pen.canvas.height)
  pen.clip()

  // This lays the piece along the top of the canvas.
  slope = F64(to.y - from.y) / F64(to.x - from.x)
  pen.transform(1, -slope, 0, 1, 0, slope * F64(from.x) - F64(from.y))
  pen.global_alpha = sunken_opacity
  for traced in strokes {
    if traced.reaches(from.x, to.x) and traced.area.bottom > min(from.y, to.y) { traced.draw(pen) }
  }

  pen.global_alpha = 1

  // And this turns each column over in it.
  pen.transform(1, 2.0 * slope, 0, -1, 0, 2.0 * (F64(from.y) - slope * F64(from.x)))
  for traced in strokes {
    if traced.reaches(from.x, to.x) and traced.stroke.kind != :lamps { traced.draw(pen) }
  }

  pen.restore()
}

fn streaks(pen: Pen, lamps: [Lamp], line: Waterline) -> Image {
  areas = lamps.map(lamp => lamp.streak(line.row_at(lamp.at.x)))
  var whole = areas[0]
  for area in areas { whole = whole.union(area) }
  strips = strips_under(line, whole)
  longest = areas.map(area => area.height()).max() else 0
  frame = start(pen, whole, strips.map(it => shown_depth(it.waterline, longest)))

  for i, lamp in lamps {
    // The oval begins above the waterline, so that the streak is already bright where it starts.
    oval = Bounds { ..areas[i], top: -areas[i].height() / 3, bottom: areas[i].height() }
    ink.draw_glow(pen, oval, lamp.color, 1.0)
    ink.draw_glow(pen, oval.grown(-lamp.radius), lamp.color.mixed(color.white, 0.5), 1.0)
  }

  Image { frame: Frame { ..frame, is_light: true }, bytes: ink.bytes_of(pen), strips }
}

// The line in all the columns that a ripple could bring the area to.
fn strips_under(line: Waterline, area: Bounds) -> List<Strip> {
  reached = area.grown(ripple.widest_shift + 2)
  line.strips(max(0, reached.left), min(geometry.width, reached.right))
}

// How much of a depth below this row a ripple could bring onto the sheet.
fn shown_depth(row: Level, depth: Int) -> Int {
  depth.clamp(1, geometry.height + ripple.widest_shift - row)
}

// Wipes the pen's canvas, and has it show the area's columns, down to the greatest of the depths.
fn start(pen: Pen, area: Bounds, depths: [Int]) -> Frame {
  height = depths.max() else panic("every object has a column on the sheet")
  frame = Frame { left: area.left, width: area.width(), height }
  pen.canvas.width = frame.width
  pen.canvas.height = frame.height
  pen.translate(-frame.left, 0)
  frame
}
