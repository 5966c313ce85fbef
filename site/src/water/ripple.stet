// What the slope of the water does to the light at each pixel.
import ../rules/geometry { Level, horizon, width }
import ./pixel { Share }
import ./waves { Slope, cell_width }

// A ripple shifts a reflection by no more than this many pixels.
pub const widest_shift = 40

// Shifts are in sixteenths of a pixel.
pub type Shift = i32 where -16 * widest_shift <= it <= 16 * widest_shift

// A slope in 256ths.
pub type Tilt = i32 where -1024 <= it <= 1024

pub data Ripple {
  sway: Shift = 0,
  lift: Shift = 0,
  tilt: Tilt = 0,  // How far the water leans toward the viewer.
  gap: Share = 0,  // How much open water shows through the reflections.
}

// How strongly a slope shifts and breaks a reflection on this row, in 256ths.
pub fn roughness(y: Level) -> Int { 20 + (y - horizon) * 236 / (geometry.height - horizon) }

pub proof fn is_rougher_in_the_foreground(far: Level, near: Level) {
  claim if far + 2 <= near { 0 < roughness(far) < roughness(near) }
}

// The same slope never shifts or tears a reflection less when it's nearer.
pub proof fn breaks_up_no_less_in_the_foreground(slope: Slope, far: Level, near: Level) {
  require far <= near

  spec there = ripple_for(slope, i32(roughness(far)))
  spec here = ripple_for(slope, i32(roughness(near)))
  claim there.sway.abs() <= here.sway.abs() and there.lift.abs() <= here.lift.abs()
  claim there.gap <= here.gap
}

// One ripple for each pixel of a row. None of them shifts anything by more than `reach` pixels.
pub type Ripples { pub readonly at: List<Ripple>, pub readonly reach: Int }
  claim @at.size == width and 0 <= @reach <= widest_shift + 1
  claim every ripple in @at { ripple.shift() <= 16 * @reach }

inline fn Ripple.shift(self) -> u32 { max(@sway.abs(), @lift.abs()) }

// The ripples are worked out at the cells, and blended in between.
pub fn along(y: Level, slopes: [Slope]) -> Ripples {
  rough = i32(roughness(y))
  at_cells = slopes.map(slope => ripple_for(slope, rough))
  var at = List.filled(width, Ripple {})
  for cell in 0..width / cell_width {
    (from, to) = (at_cells[cell], at_cells[cell + 1])
    for step in 0..cell_width { at[cell * cell_width + step] = blended(from, to, i32(step)) }
  }

  widest = at.map(ripple => ripple.shift()).max() else 0
  Ripples { at, reach: Int(widest) / 16 + 1 }
}

inline fn ripple_for(slope: Slope, rough: i32) -> Ripple {
  (across, toward) = (in_256ths(slope.across), in_256ths(slope.toward))

  // Any slope gives a reflection some sheen, and a steep one in rough water tears it open.
  sheen = (toward + 128) >> 3
  tear = (toward + rough - 270) * 3
  Ripple {
    sway: ((across * rough) >> 8).clamp(-16 * widest_shift, 16 * widest_shift),
    lift: ((toward * rough) >> 7).clamp(-16 * widest_shift, 16 * widest_shift),
    tilt: toward,
    gap: u32(max(sheen, tear).clamp(0, 230)),
  }
}

inline fn in_256ths(slope: F32) -> Tilt { i32((slope * 256.0).to_int_clamped(-1024, 1024)) }

inline fn blended(from: Ripple, to: Ripple, step: i32) -> Ripple {
  Ripple {
    sway: between(from.sway, to.sway, step),
    lift: between(from.lift, to.lift, step),
    tilt: between(from.tilt, to.tilt, step),
    gap: u32(between(i32(from.gap), i32(to.gap), step)),
  }
}

inline fn between(from: i32, to: i32, step: i32) -> i32 { from + (((to - from) * step) >> 2) }

test "the same slope shifts and tears a reflection more at each step toward the viewer" {
  slopes = List.filled(waves.cell_count, Slope { across: 0.5, toward: 0.75 })
  [far, middle, near] =
    [320, 530, 740].map(y => along(y, slopes).at[600]) else panic("there are three")
  expect 0 < far.sway < middle.sway < near.sway and 0 < far.lift < middle.lift < near.lift
  expect far.gap < middle.gap < near.gap
}
