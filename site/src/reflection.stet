// One object's reflection, and how reflections cover each other.
import ./geometry { Column, Level }
import ./pixel { Pixel }
import ./ripple { Ripple, widest_shift }

// A reflection is still where it meets its object, and is fully loose this far from there.
const loosening = 64

// A reflection's place and size are within this, since it's of something on the sheet.
pub type Extent = Int where -2000 <= it <= 2000

// Where a reflection lies on calm water. Its first row is at the waterline.
pub data Frame {
  waterline: Level,
  left: Extent,
  width: Extent,
  height: Extent,
  is_light: Bool = false,  // Lamplight glints on the waves that face it, and is dim between them.
}

pub type Reflection { frame: Frame, pixels: List<Pixel> }
  claim @pixels.size == @frame.width * @frame.height

// `bytes` are as a canvas gives them.
pub fn Reflection.new(frame: Frame, bytes: [u8]) -> Reflection {
  pixels = List.filled_by(frame.width * frame.height, i => {
    pixel.from_canvas(bytes.le32(i * 4) else panic("the bytes don't fill the frame"))
  })

  Reflection { frame, pixels }
}

inline fn Reflection.pixel(self, column: Int, row: Int) -> Pixel {
  is_inside = 0 <= column < @frame.width and 0 <= row < @frame.height
  if is_inside { @pixels[row * @frame.width + column] } else { pixel.clear }
}

// Whether any ripple could bring it to this row.
fn Reflection.reaches(self, y: Level) -> Bool {
  0 <= y - @frame.waterline < @frame.height + widest_shift
}

// What the water at (x, y) shows of it.
pub inline fn Reflection.seen_at(self, x: Column, y: Level, ripple: Ripple) -> Pixel {
  if not @reaches(y) { return pixel.clear }
  depth = y - @frame.waterline
  looseness = min(depth + 6, loosening)
  across = (x - @frame.left) * 16 + Int(ripple.sway) * looseness / loosening
  down = max(0, depth * 16 + Int(ripple.lift) * looseness / loosening)

  // The place is between four pixels, which are mixed so that edges glide.
  (column, row) = (across >> 4, down >> 4)
  (rightward, downward) = (u32(across & 15) * 16, u32(down & 15) * 16)
  upper = pixel.mixed(@pixel(column, row), @pixel(column + 1, row), rightward)
  lower = pixel.mixed(@pixel(column, row + 1), @pixel(column + 1, row + 1), rightward)
  seen = pixel.mixed(upper, lower, downward)
  if @frame.is_light {
    pixel.faded(seen, u32((200 - 2 * ripple.tilt).clamp(50, 256)))
  } else {
    seen
  }
}

// Lays it over one row of the water.
pub fn Reflection.cast(self, edit row: [Pixel], y: Level, ripples: [Ripple]) {
  require ripples.size == row.size <= geometry.width
  claim every x in 0..row.size {
    row[x] == pixel.over(@seen_at(x, y, ripples[x]), (old row)[x])
  }

  if not @reaches(y) { return }
  for x in max(0, @frame.left - widest_shift - 1)..min(
    row.size,
    @frame.left + @frame.width + widest_shift,
  ) {
    row[x] = pixel.over(@seen_at(x, y, ripples[x]), row[x])
  }
}

// What shows at a pixel once each reflection has been laid over the ones before it.
pub spec fn layered(
  reflections: [Reflection],
  water: Pixel,
  x: Column,
  y: Level,
  ripple: Ripple,
) -> Pixel {
  nearest = reflections.last() else return water
  farther = layered(reflections[..reflections.size - 1], water, x, y, ripple)
  pixel.over(nearest.seen_at(x, y, ripple), farther)
}

// Where a reflection is solid, it makes no difference what lies under it.
pub proof fn hides_what_is_farther(
  reflections: [Reflection],
  near: Int,
  water: Pixel,
  x: Column,
  y: Level,
  ripple: Ripple,
) {
  require 0 <= near < reflections.size
  require pixel.is_solid(reflections[near].seen_at(x, y, ripple))
  claim layered(reflections, water, x, y, ripple)
    == layered(reflections[near..], pixel.clear, x, y, ripple)

  if near < reflections.size - 1 {
    hides_what_is_farther(reflections[..reflections.size - 1], near, water, x, y, ripple)
  }
}
