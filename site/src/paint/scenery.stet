// Drawing the objects themselves, in front of the water.
import browser
import ../rules/geometry { height, width }
import ../rules/objects { Object }
import ../rules/stroke { Stroke }
import ../rules/waterline { Waterline }
import ../water/light { Light }
import ./ink { Pen }

// The objects go from far to near, so that each covers the ones before it.
pub fn draw_objects(pen: Pen, objects: [Object], light: Light) {
  for object in objects {
    draw_beyond(pen, object.strokes, light, object.waterline, :sky)

    // What's below its waterline is under open water, but it still shows on land.
    if object.bounds().bottom > object.waterline.highest() {
      pen.global_composite_operation = :source_atop
      draw_beyond(pen, object.strokes, light, object.waterline, :water)
      pen.global_composite_operation = :source_over
    }
  }
}

// A side of a waterline reaches to an edge of the sheet. The lower one starts a row early, so that
// there's no seam between them.
table Side | edge: Int | overlap: Int {
  sky | 0 | 0
  water | height | 1
}

fn draw_beyond(pen: Pen, strokes: [Stroke], light: Light, line: Waterline, side: Side) {
  pen.save()
  pen.begin_path()
  for knot in line.spanning(0, width) { pen.line_to(knot.x, knot.y - side.overlap) }
  pen.line_to(width, side.edge)
  pen.line_to(0, side.edge)
  pen.clip()
  for stroke in strokes { ink.draw(pen, light.on(stroke)) }
  pen.restore()
}
