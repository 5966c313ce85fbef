// Turning objects upside down about their waterlines, ready for the water to ripple them.
import browser
import ../rules/color
import ../rules/geometry { Bounds, Level }
import ../rules/objects { Object }
import ../water/lamp { Lamp }
import ../water/light { Light }
import ../water/reflection { Frame }
import ../water/ripple
import ./ink { Pen }

// How much of a reflection's color comes from the water.
const water_tint = 0.26

// Whatever is below its waterline shows faintly through the water.
const sunken_opacity = 0.25

pub data Image { frame: Frame, bytes: List<u8> }

// An object's reflection, and then the streaks of any lamps that it has.
pub fn images_of(pen: Pen, object: Object, light: Light) -> List<Image> {
  var images: List<Image> = [upside_down(pen, object, light)]
  lamps = lamp.all_in(object.strokes)
  if not lamps.is_empty() { images.push(streaks(pen, lamps, object.waterline.lowest())) }
  images
}

fn upside_down(pen: Pen, object: Object, light: Light) -> Image {
  bounds = object.bounds().grown(1)
  area = Bounds { ..bounds, bottom: max(bounds.bottom, 2 * object.waterline.lowest() - bounds.top) }
  frame = start(pen, object.waterline.lowest(), area)

  pen.global_alpha = sunken_opacity
  for stroke in object.strokes { ink.draw(pen, light.on(stroke)) }
  pen.global_alpha = 1

  pen.save()
  pen.transform(1, 0, 0, -1, 0, 2 * object.waterline.lowest())
  for stroke in object.strokes {
    if stroke.kind != :lamps { ink.draw(pen, light.on(stroke)) }
  }

  pen.restore()

  pen.global_composite_operation = :source_atop
  pen.fill_style = light.depths.mixed(light.zenith, 0.4).faded(water_tint)
  pen.fill_rect(frame.left, frame.waterline, frame.width, frame.height)
  Image { frame, bytes: ink.bytes_of(pen) }
}

fn streaks(pen: Pen, lamps: [Lamp], waterline: Level) -> Image {
  var area = lamps[0].streak(waterline)
  for lamp in lamps { area = area.union(lamp.streak(waterline)) }
  frame = start(pen, waterline, area)

  for lamp in lamps {
    // The oval begins above the waterline, so that the streak is already bright where it starts.
    streak = lamp.streak(waterline)
    oval = Bounds { ..streak, top: waterline - streak.height() / 3 }
    ink.draw_glow(pen, oval, lamp.color, 1.0)
    ink.draw_glow(pen, oval.grown(-lamp.radius), lamp.color.mixed(color.white, 0.5), 1.0)
  }

  Image { frame: Frame { ..frame, is_light: true }, bytes: ink.bytes_of(pen) }
}

// Wipes the pen's canvas, and has it show the sheet from the waterline to the bottom of the area.
fn start(pen: Pen, waterline: Level, area: Bounds) -> Frame {
  bottom = area.bottom.clamp(waterline + 1, geometry.height + ripple.widest_shift)
  frame = Frame { waterline, left: area.left, width: area.width(), height: bottom - waterline }
  pen.canvas.width = frame.width
  pen.canvas.height = frame.height
  pen.translate(-frame.left, -waterline)
  frame
}
