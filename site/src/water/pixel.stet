// A pixel as a canvas stores it: red in the lowest byte, then green, blue and opacity. Here the
// three colors have already been multiplied by the opacity, which makes mixing simple.
import ../rules/color { Color }

pub type Pixel = u32

// A share of something, in 256ths.
pub type Share = u32 where it <= 256

pub const clear: Pixel = 0

// This picks out every other byte, which leaves room to multiply two of them at once.
const alternate_bytes: u32 = 0x00ff00ff

pub fn of(color: Color) -> Pixel {
  0xff000000 | (u32(color.blue) << 16) | (u32(color.green) << 8) | u32(color.red)
}

pub fn is_solid(pixel: Pixel) -> Bool {
  claim result == (pixel >= 0xff000000)

  pixel >> 24 == 255
}

pub inline fn faded(pixel: Pixel, share: Share) -> Pixel {
  even = (((pixel & alternate_bytes) *% share) >> 8) & alternate_bytes
  odd = (((pixel >> 8) & alternate_bytes) *% share) & ~alternate_bytes
  even | odd
}

// The pixel that's `share` of the way from one to the other.
pub inline fn mixed(from: Pixel, to: Pixel, share: Share) -> Pixel {
  claim if share == 0 or from == to { result == from }
  claim if is_solid(from) and is_solid(to) { is_solid(result) }

  rest = 256 - share
  even = (from & alternate_bytes) *% rest +% (to & alternate_bytes) *% share
  odd = ((from >> 8) & alternate_bytes) *% rest +% ((to >> 8) & alternate_bytes) *% share
  prove if is_solid(from) and is_solid(to) { odd >= 0xff000000 } by {
    keeps_opacity((from >> 8) & alternate_bytes, (to >> 8) & alternate_bytes, share)
  }

  ((even >> 8) & alternate_bytes) | (odd & ~alternate_bytes)
}

// Two full opacities mix to a full one, whatever the greens beside them.
proof fn keeps_opacity(from: u32, to: u32, share: Share) {
  require 0xff0000 <= from <= 0xff00ff and 0xff0000 <= to <= 0xff00ff
  claim from *% (256 - share) +% to *% share >= 0xff000000
}

pub inline fn over(top: Pixel, under: Pixel) -> Pixel {
  claim if is_solid(top) { result == top }
  claim if top == clear { result == under }

  if top == clear { return under }
  if is_solid(top) { return top }
  top +% faded(under, 256 - (top >> 24))
}

// A canvas hands over its pixels with the opacity not yet multiplied in.
pub fn from_canvas(word: u32) -> Pixel {
  claim if is_solid(word) { result == word }
  claim if word >> 24 == 0 { result == clear }

  opacity = word >> 24
  (faded(word, opacity + 1) & 0x00ffffff) | (opacity << 24)
}

expect of(color.rgb(0x112233)) == 0xff332211
expect mixed(0xff000000, 0xff80c840, 64) == 0xff203210
expect over(from_canvas(0x800000ff), 0xffff0000) == 0xff7f0080

test "a pixel over a solid one is solid, and no byte spills into the next" (
  top: u32,
  under: Color,
) {
  result = over(from_canvas(top), of(under))
  expect is_solid(result)
  opacity = Int(top >> 24)
  green = (Int((top >> 8) & 255) * opacity + Int(under.green) * (255 - opacity)) / 255
  expect (Int((result >> 8) & 255) - green).abs() <= 2
}
