// Drawing strokes on a canvas.
import browser
import ./geometry
import ./outline
import ./stroke { Stroke }

pub type Pen = CanvasRenderingContext2D

// A pen for a new canvas that isn't on the page.
pub fn new_pen(is_read_back: Bool = false) -> Pen {
  document.create_element("canvas").get_context("2d", will_read_frequently: is_read_back)
    else panic("a new canvas has a 2D context")
}

// Wipes the pen's canvas, and has the whole sheet fill it at this many pixels across.
pub fn start_sheet(pen: Pen, pixels: Int) {
  pen.canvas.width = pixels
  pen.canvas.height = pixels * geometry.height / geometry.width
  pen.scale(F64(pixels) / F64(geometry.width), F64(pen.canvas.height) / F64(geometry.height))
}

pub fn draw(pen: Pen, stroke: Stroke) {
  path = Path2D(outline.of(stroke))
  pen.fill_style = stroke.color.hex()
  pen.stroke_style = stroke.color.hex()
  pen.line_width = stroke.radius * 2
  pen.line_cap = :round
  pen.line_join = :round
  if stroke.kind == :shape { pen.fill(path, :nonzero) }
  pen.stroke(path)
}

// Four bytes for each pixel, which are red, green, blue and opacity.
pub fn bytes_of(pen: Pen) -> List<u8> {
  pen.get_image_data(0, 0, pen.canvas.width, pen.canvas.height).data.list()
}

pub fn put_bytes(pen: Pen, bytes: [u8]) {
  pen.put_image_data(ImageData(Uint8ClampedArray(bytes), pen.canvas.width, pen.canvas.height), 0, 0)
}
