// Turning objects upside down about their waterlines, ready for the water to ripple them.
import browser
import ./geometry { Bounds, Level }
import ./ink { Pen }
import ./light { Light }
import ./objects { Object }
import ./reflection { Frame }
import ./ripple

// How much of a reflection's color comes from the water.
const water_tint = 0.3

pub data Image { frame: Frame, bytes: List<u8> }

pub fn images_of(pen: Pen, object: Object, light: Light) -> List<Image> {
  bounds = object.bounds().grown(1)
  frame =
    start(pen, object.waterline, Bounds { ..bounds, bottom: 2 * object.waterline - bounds.top })

  pen.save()
  pen.transform(1, 0, 0, -1, 0, 2 * object.waterline)
  for stroke in object.strokes { ink.draw(pen, stroke) }
  pen.restore()

  pen.global_composite_operation = :source_atop
  pen.fill_style = light.depths.faded(water_tint)
  pen.fill_rect(frame.left, frame.waterline, frame.width, frame.height)
  [Image { frame, bytes: ink.bytes_of(pen) }]
}

// Wipes the pen's canvas, and has it show the sheet from the waterline to the bottom of the area.
fn start(pen: Pen, waterline: Level, area: Bounds) -> Frame {
  bottom = area.bottom.clamp(waterline + 1, geometry.height + ripple.widest_shift)
  frame = Frame { waterline, left: area.left, width: area.width(), height: bottom - waterline }
  pen.canvas.width = frame.width
  pen.canvas.height = frame.height
  pen.translate(-frame.left, -waterline)
  frame
}
