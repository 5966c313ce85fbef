// Reflections, and how they cover each other. One that starts from a sloping line is cut into
// strips that each start from one row, so in any column it's as near as its line is there.
import ../rules/geometry { Column, Level }
import ../rules/waterline { Strip }
import ./pixel { Pixel }
import ./ripple { Ripple, Ripples }

// A reflection's place and size are within this, since it's of something on the sheet.
pub type Extent = Int where -2000 <= it <= 2000

// Where a reflection lies on calm water. In each column, its first row is at the waterline.
pub data Frame {
  left: Extent,
  width: Extent,
  height: Extent,
  is_light: Bool = false,  // Lamplight glints on the waves that face it, and is dim between them.
}

// A reflection as a canvas drew it, with the strips of its waterline.
pub data Image { frame: Frame, bytes: List<u8>, strips: List<Strip> }

pub type Bitmap { pub readonly frame: Frame, pixels: List<Pixel> }
  claim @pixels.size == @frame.width * @frame.height

// `bytes` are as a canvas gives them.
pub fn Bitmap.new(frame: Frame, bytes: [u8]) -> Bitmap {
  claim result.frame == frame
  claim every i, stored in result.pixels {
    bytes.le32(i * 4) is some(word) and stored == pixel.from_canvas(word)
  }

  pixels = List.filled_by(frame.width * frame.height, i => {
    pixel.from_canvas(bytes.le32(i * 4) else panic("the bytes don't fill the frame"))
  })

  Bitmap { frame, pixels }
}

inline fn Bitmap.pixel(self, column: Int, row: Int) -> Pixel {
  is_inside = 0 <= column < @frame.width and 0 <= row < @frame.height
  if is_inside { @pixels[row * @frame.width + column] } else { pixel.clear }
}

// The place (across, down) is in sixteenths of a pixel. The four pixels round it are mixed, so that
// edges glide.
inline fn Bitmap.sample(self, across: Int, down: Int) -> Pixel {
  // Mixing doesn't make the inside of a solid reflection see-through.
  claim if every dx in 0..=1 {
    every dy in 0..=1 { pixel.is_solid(@pixel((across >> 4) + dx, (down >> 4) + dy)) }
  } {
    pixel.is_solid(result)
  }

  (column, row) = (across >> 4, down >> 4)
  (rightward, downward) = (u32(across & 15) * 16, u32(down & 15) * 16)
  (a, b, c, d) = @square_at(column, row)
  if (a ^ b) | (a ^ c) | (a ^ d) == 0 { return a }
  pixel.mixed(pixel.mixed(a, b, rightward), pixel.mixed(c, d, rightward), downward)
}

inline fn Bitmap.square_at(self, column: Int, row: Int) -> (Pixel, Pixel, Pixel, Pixel) {
  if 0 <= column < @frame.width - 1 and 0 <= row < @frame.height - 1 {
    (at, below) = (row * @frame.width + column, (row + 1) * @frame.width + column)
    return (@pixels[at], @pixels[at + 1], @pixels[below], @pixels[below + 1])
  }

  (
    @pixel(column, row),
    @pixel(column + 1, row),
    @pixel(column, row + 1),
    @pixel(column + 1, row + 1),
  )
}

// One strip of a reflection. All the strips share its pixels, since a ripple shifts them sideways.
pub data Reflection { bitmap: Frozen<Bitmap>, strip: Strip }

pub fn Image.reflections(self) -> List<Reflection> {
  require @bytes.size == @frame.width * @frame.height * 4
  claim result.size == @strips.size and every i, reflection in result {
    reflection.strip == @strips[i] and reflection.bitmap.value == Bitmap(@frame, @bytes)
  }

  bitmap = Frozen.of(Bitmap(@frame, @bytes))
  @strips.map(strip => Reflection { bitmap, strip })
}

// What the water at (x, y) shows of it.
pub inline fn Reflection.seen_at(self, x: Column, y: Level, ripple: Ripple) -> Pixel {
  // No ripple lifts it above its waterline, or takes it to a column that has another.
  claim if y < @strip.waterline or x < @strip.first or x >= @strip.end { result == pixel.clear }

  // Calm water shows it just where its frame is.
  claim if ripple.sway == 0 and ripple.lift == 0 and not @bitmap.frame.is_light and @strip.has(x) {
    frame = @bitmap.frame
    (column, row) = (x - frame.left, y - @strip.waterline)
    is_inside = 0 <= column < frame.width and 0 <= row < frame.height
    result == if is_inside { @bitmap.pixels[row * frame.width + column] } else { pixel.clear }
  }

  depth = y - @strip.waterline
  if depth < 0 or not @strip.has(x) { return pixel.clear }

  // A reflection is nearly still where it meets its object, and is fully loose 58 rows from there.
  looseness = i32(min(depth + 6, 64))
  across = (x - @bitmap.frame.left) * 16 + ((ripple.sway * looseness) >> 6)
  down = max(0, depth * 16 + ((ripple.lift * looseness) >> 6))
  seen = @bitmap.sample(across, down)
  if @bitmap.frame.is_light {
    pixel.faded(seen, u32((200 - 2 * ripple.tilt).clamp(50, 256)))
  } else {
    seen
  }
}

// Lays it over one row of the water. Pixels that no ripple could bring it to are skipped.
pub fn Reflection.cast(self, edit row: [Pixel], y: Level, ripples: Ripples) {
  require row.size == geometry.width
  claim every x in 0..row.size {
    row[x] == pixel.over(@seen_at(x, y, ripples.at[x]), (old row)[x])
  }

  frame = @bitmap.frame
  if y < @strip.waterline or y >= @strip.waterline + frame.height + ripples.reach { return }
  (first, end) = (frame.left - ripples.reach - 1, frame.left + frame.width + ripples.reach)
  for x in max(@strip.first, first)..min(@strip.end, end) {
    row[x] = pixel.over(@seen_at(x, y, ripples.at[x]), row[x])
  }
}

// What shows at a pixel once each reflection has been laid over the ones before it.
pub spec fn layered(
  reflections: [Reflection],
  water: Pixel,
  x: Column,
  y: Level,
  ripple: Ripple,
) -> Pixel {
  nearest = reflections.last() else return water
  farther = layered(reflections[..reflections.size - 1], water, x, y, ripple)
  pixel.over(nearest.seen_at(x, y, ripple), farther)
}

// Where a reflection is solid, it makes no difference what lies under it.
pub proof fn hides_what_is_farther(
  reflections: [Reflection],
  near: Int,
  water: Pixel,
  x: Column,
  y: Level,
  ripple: Ripple,
) {
  require 0 <= near < reflections.size
  require pixel.is_solid(reflections[near].seen_at(x, y, ripple))
  claim layered(reflections, water, x, y, ripple)
    == layered(reflections[near..], pixel.clear, x, y, ripple)

  if near < reflections.size - 1 {
    hides_what_is_farther(reflections[..reflections.size - 1], near, water, x, y, ripple)
  }
}
