// Drawing the objects themselves, in front of the water.
import browser
import ../rules/geometry { height, width }
import ../rules/objects { Object }
import ../water/light { Light }
import ./ink { Pen }

// The objects go from far to near, so that each covers the ones before it.
pub fn draw_objects(pen: Pen, objects: [Object], light: Light) {
  for object in objects {
    draw_rows(pen, object, light, 0, object.waterline.lowest())

    // What's below its waterline is under open water, but it still shows on land.
    if object.bounds().bottom > object.waterline.lowest() {
      pen.global_composite_operation = :source_atop
      draw_rows(pen, object, light, object.waterline.lowest() - 1, height)
      pen.global_composite_operation = :source_over
    }
  }
}

fn draw_rows(pen: Pen, object: Object, light: Light, top: Int, bottom: Int) {
  pen.save()
  pen.begin_path()
  pen.rect(0, top, width, bottom - top)
  pen.clip()
  for stroke in object.strokes { ink.draw(pen, light.on(stroke)) }
  pen.restore()
}
