// Drawing strokes on a canvas.
import browser
import math { tau }
import ../rules/color { Color }
import ../rules/geometry { Bounds }
import ../rules/stroke { Stroke }
import ../water/lamp { Lamp }
import ./svg_path

const wire = color.rgb(0x2a2530)

// A lamp's glow reaches this many times its radius beyond its bulb.
const glow_reach = 4

pub type Pen = CanvasRenderingContext2D

// A pen for a new canvas that isn't on the page.
pub fn new_pen(is_read_back: Bool = false) -> Pen {
  document.create_element("canvas").get_context("2d", will_read_frequently: is_read_back)
    else panic("a new canvas has a 2D context")
}

// Wipes the pen's canvas, and has the whole sheet fill it at this many pixels across.
pub fn start_sheet(pen: Pen, pixels: Int) {
  pen.canvas.width = pixels
  pen.canvas.height = pixels * geometry.height / geometry.width
  pen.scale(F64(pixels) / F64(geometry.width), F64(pen.canvas.height) / F64(geometry.height))
}

// A stroke that's ready to be drawn, for making its path takes longer than drawing that. It changes
// nothing outside `area`.
pub type Traced { pub readonly stroke: Stroke, pub readonly area: Bounds, path: Path2D }

pub fn Traced.new(stroke: Stroke) -> Traced {
  area =
    stroke.bounds().grown(if stroke.kind == :lamps { 2 + glow_reach * stroke.radius } else { 2 })
  Traced { stroke, area, path: Path2D(svg_path.of(stroke)) }
}

// Whether drawing it may change any column between these.
pub fn Traced.reaches(self, left: Int, right: Int) -> Bool {
  @area.left < right and left < @area.right
}

pub fn Traced.draw(self, pen: Pen) {
  if @stroke.kind != :lamps { return draw_path(pen, @path, @stroke) }
  draw_path(pen, @path, Stroke { ..@stroke, color: wire, radius: 1 })
  for lamp in lamp.of(@stroke) { draw_lamp(pen, lamp) }
}

pub fn draw(pen: Pen, stroke: Stroke) { Traced(stroke).draw(pen) }

fn draw_path(pen: Pen, path: Path2D, stroke: Stroke) {
  pen.fill_style = stroke.color.hex()
  pen.stroke_style = stroke.color.hex()
  pen.line_width = stroke.radius * 2
  pen.line_cap = :round
  pen.line_join = :round
  if stroke.kind == :shape { pen.fill(path, :nonzero) }
  pen.stroke(path)
}

fn draw_lamp(pen: Pen, lamp: Lamp) {
  bulb = geometry.bounds_of([lamp.at]).grown(lamp.radius)
  draw_glow(pen, bulb.grown(glow_reach * lamp.radius), lamp.color, 0.55)
  pen.fill_style = lamp.color.mixed(color.white, 0.55).hex()
  pen.begin_path()
  pen.arc(lamp.at.x, lamp.at.y, lamp.radius, 0, tau)
  pen.fill()
}

// An oval of light that fills the area, and fades toward its edge.
pub fn draw_glow(pen: Pen, area: Bounds, color: Color, strength: F64) {
  glow = pen.create_radial_gradient(0, 0, 0, 0, 0, 1)
  for (distance, opacity) in [(0.0, 1.0), (0.3, 0.7), (0.65, 0.2), (1.0, 0.0)] {
    glow.add_color_stop(distance, color.faded(opacity * strength))
  }

  pen.save()
  pen.translate(F64(area.left + area.right) / 2.0, F64(area.top + area.bottom) / 2.0)
  pen.scale(F64(area.width()) / 2.0, F64(area.height()) / 2.0)
  pen.fill_style = glow
  pen.fill_rect(-1, -1, 2, 2)
  pen.restore()
}

// Four bytes for each pixel, which are red, green, blue and opacity.
pub fn bytes_of(pen: Pen) -> List<u8> {
  pen.get_image_data(0, 0, pen.canvas.width, pen.canvas.height).data.list()
}

pub fn put_bytes(pen: Pen, bytes: [u8]) {
  pen.put_image_data(ImageData(Uint8ClampedArray(bytes), pen.canvas.width, pen.canvas.height), 0, 0)
}
