// Drawing the objects themselves, in front of the water.
import browser
import ../rules/bands
import ../rules/geometry { Bounds, height, width }
import ../rules/objects { Object }
import ../rules/waterline { Waterline }
import ../water/light { Light }
import ./ink { Pen, Traced }

// In each band the objects go from far to near, so that each covers the ones before it.
pub fn draw_objects(pen: Pen, objects: [Object], light: Light) {
  traced = objects.map(object => object.strokes.map(stroke => Traced(light.on(stroke))))
  areas = traced.map(strokes => area_of(strokes))
  for band in bands.of(objects, areas) {
    for i in band.order {
      area = Bounds {
        ..areas[i],
        left: max(areas[i].left, band.first),
        right: min(areas[i].right, band.end),
      }

      if area.left >= area.right { continue }
      pen.save()
      clip_to(pen, area)
      draw_object(
        pen,
        objects[i].waterline,
        traced[i].filter(it => it.reaches(area.left, area.right)),
      )
      pen.restore()
    }
  }
}

fn area_of(strokes: [Traced]) -> Bounds {
  var area = strokes[0].area
  for traced in strokes { area = area.union(traced.area) }
  area
}

// This goes between the canvas's own pixels, or a seam would show where two bands meet. It also
// spares the canvas from working out a sloping clip for the whole sheet.
fn clip_to(pen: Pen, area: Bounds) {
  scale = F64(pen.canvas.width) / F64(width)
  (left, right) = (snapped(area.left, scale), snapped(area.right, scale))
  (top, bottom) = (snapped(area.top, scale), snapped(area.bottom, scale))
  pen.begin_path()
  pen.rect(left, top, right - left, bottom - top)
  pen.clip()
}

fn snapped(place: Int, scale: F64) -> F64 { (F64(place) * scale).round() / scale }

fn draw_object(pen: Pen, line: Waterline, strokes: [Traced]) {
  draw_beyond(pen, strokes, line, :sky)

  // What's below its waterline is under open water, but it still shows on land.
  top = line.highest()
  sunken = strokes.filter(it => it.area.bottom >= top)
  if sunken.any(it => it.stroke.bounds().bottom > top) {
    pen.global_composite_operation = :source_atop
    draw_beyond(pen, sunken, line, :water)
    pen.global_composite_operation = :source_over
  }
}

// A side of a waterline reaches to an edge of the sheet. The lower one starts a row early, so that
// there's no seam between them.
table Side | edge: Int | overlap: Int {
  sky      | 0         | 0
  water    | height    | 1
}

fn draw_beyond(pen: Pen, strokes: [Traced], line: Waterline, side: Side) {
  pen.save()
  pen.begin_path()
  for knot in line.spanning(0, width) { pen.line_to(knot.x, knot.y - side.overlap) }
  pen.line_to(width, side.edge)
  pen.line_to(0, side.edge)
  pen.clip()
  for traced in strokes { traced.draw(pen) }
  pen.restore()
}
