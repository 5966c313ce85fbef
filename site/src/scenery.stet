// The parts of the picture that hold still: the sky behind the water, and what stands in front.
import browser
import ./geometry { height, horizon, width }
import ./ink { Pen }
import ./light { Light }
import ./objects { Object }

pub fn draw_sky(pen: Pen, light: Light) {
  sky = pen.create_linear_gradient(0, horizon, 0, 0)
  for share in [0.0, 0.4, 1.0] { sky.add_color_stop(share, light.sky(share).hex()) }
  pen.fill_style = sky
  pen.fill_rect(0, 0, width, horizon)

  // This shows only as a dark line round the land, where the water is left clear.
  pen.fill_style = light.depths.hex()
  pen.fill_rect(0, horizon, width, height - horizon)
}

// The objects go from far to near, so that each covers the ones before it.
pub fn draw_objects(pen: Pen, objects: [Object]) {
  for object in objects {
    draw_rows(pen, object, 0, object.waterline)

    // What's below its waterline is under open water, but it still shows on land.
    if object.bounds().bottom > object.waterline {
      pen.global_composite_operation = :source_atop
      draw_rows(pen, object, object.waterline - 1, height)
      pen.global_composite_operation = :source_over
    }
  }
}

fn draw_rows(pen: Pen, object: Object, top: Int, bottom: Int) {
  pen.save()
  pen.begin_path()
  pen.rect(0, top, width, bottom - top)
  pen.clip()
  for stroke in object.strokes { ink.draw(pen, stroke) }
  pen.restore()
}
