// Drawing the objects themselves, in front of the water.
import browser
import ../rules/bands { Band }
import ../rules/geometry { Bounds, height, width }
import ../rules/objects { Object }
import ../rules/stroke { Stroke }
import ../rules/waterline { Waterline }
import ../water/light { Light }
import ./ink { Pen }

// In each band the objects go from far to near, so that each covers the ones before it.
pub fn draw_objects(pen: Pen, objects: [Object], light: Light) {
  areas = objects.map(area_of)
  for band in bands.of(objects, areas) {
    pen.save()
    clip_to(pen, band)
    for i in band.order {
      if areas[i].left < band.end and band.first < areas[i].right {
        draw_object(pen, objects[i], light, band)
      }
    }

    pen.restore()
  }
}

fn area_of(object: Object) -> Bounds {
  var area = ink.area_of(object.strokes[0])
  for stroke in object.strokes { area = area.union(ink.area_of(stroke)) }
  area
}

// Bands meet between two of the canvas's own pixels, or a seam would show.
fn clip_to(pen: Pen, band: Band) {
  scale = F64(pen.canvas.width) / F64(width)
  (left, right) =
    ((F64(band.first) * scale).round() / scale, (F64(band.end) * scale).round() / scale)
  pen.begin_path()
  pen.rect(left, 0, right - left, height)
  pen.clip()
}

fn draw_object(pen: Pen, object: Object, light: Light, band: Band) {
  strokes = object.strokes.filter(stroke => ink.reaches(stroke, band.first, band.end))
  draw_beyond(pen, strokes, light, object.waterline, :sky)

  // What's below its waterline is under open water, but it still shows on land.
  if object.bounds().bottom > object.waterline.highest() {
    pen.global_composite_operation = :source_atop
    draw_beyond(pen, strokes, light, object.waterline, :water)
    pen.global_composite_operation = :source_over
  }
}

// A side of a waterline reaches to an edge of the sheet. The lower one starts a row early, so that
// there's no seam between them.
table Side | edge: Int | overlap: Int {
  sky      | 0         | 0
  water    | height    | 1
}

fn draw_beyond(pen: Pen, strokes: [Stroke], light: Light, line: Waterline, side: Side) {
  pen.save()
  pen.begin_path()
  for knot in line.spanning(0, width) { pen.line_to(knot.x, knot.y - side.overlap) }
  pen.line_to(width, side.edge)
  pen.line_to(0, side.edge)
  pen.clip()
  for stroke in strokes { ink.draw(pen, light.on(stroke)) }
  pen.restore()
}
