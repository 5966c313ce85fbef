// The waves that a moving boat leaves behind. They spread over a grid by the wave equation.
import math { tau }
import ../rules/geometry { Column, Level, horizon }
import ./waves { Slope, cell_count, cell_width }

const cell_height = 2
const grid_rows: Int = (geometry.height - horizon) / cell_height + 2
const step_seconds = 1.0 / 60.0

// A boat that's under way raises this many crests a second.
const crest_rate = 3.2

// How much of its speed the water keeps at each step. Land keeps none, so waves bounce off it.
const water_momentum: F32 = 0.992

// By this long after the last push, nothing can be seen of it.
const seconds_to_settle = 24.0

// Where an object sits in the water.
pub data Hull { id: Int, x: Column, waterline: Level, length: Int }

pub type Wake {
  heights: List<F32> = flat(),
  speeds: List<F32> = flat(),
  momentum: List<F32> = List.filled(cell_count * grid_rows, water_momentum),
  hull: Hull? = none,
  churn: F64 = 0.0,  // How hard the hull is pushing, which fades once it has stopped.
  time: F64 = 0.0,
  time_due: F64 = 0.0,
  settles_at: F64 = 0.0,
}

fn flat() -> List<F32> { List.filled(cell_count * grid_rows, F32(0.0)) }

pub fn Wake.new() -> Wake { Wake {} }

pub fn Wake.set_shores(edit self, is_land: fn(Int, Level) -> Bool) {
  for at, edit kept in @momentum {
    x = min(at % cell_count * cell_width, geometry.width - 1)
    y = min(horizon + at / cell_count * cell_height, geometry.height - 1)
    kept = if is_land(x, y) { 0.0 } else { water_momentum }
    if kept == 0.0 { @heights[at] = 0.0 }
  }
}

// Lets time pass. The hull pushes the water if it has moved since the last call.
pub fn Wake.advance(edit self, seconds: F64, hull: Hull?) {
  @follow(hull)
  @time_due += seconds
  while @time + step_seconds <= @time_due {
    @time += step_seconds
    if @is_settled() { continue }
    @push()
    @spread()
  }
}

fn Wake.is_settled(self) -> Bool { @time >= @settles_at }

fn Wake.follow(edit self, hull: Hull?) {
  before = replace(edit @hull, hull)
  (some(was), some(now)) = (before, hull) else return

  // A hull that's another object, or has been drawn on, hasn't traveled.
  if was.id != now.id or was.length != now.length {
    @churn = 0.0
  } else if was != now {
    distance = F64(now.x - was.x).hypot(F64(now.waterline - was.waterline))
    @churn = min(1.0, @churn + distance / 24.0)
    if @is_settled() { (@heights, @speeds) = (flat(), flat()) }
    @settles_at = @time + seconds_to_settle
  }
}

// The bow and the stern each rock the water.
fn Wake.push(edit self) {
  hull = @hull else return
  force = 3.0 * @churn * (tau * crest_rate * @time).sin()
  @churn *= 0.93
  for x in [hull.x - hull.length / 3, hull.x + hull.length / 3] {
    @press(x / cell_width, (hull.waterline - horizon) / cell_height, force)
  }
}

fn Wake.press(edit self, column: Int, row: Int, force: F64) {
  for y in max(1, row - 3)..min(grid_rows - 1, row + 4) {
    for x in max(1, column - 6)..min(cell_count - 1, column + 7) {
      spread = F64(x - column).powi(2) / 12.0 + F64(y - row).powi(2) / 3.0
      @speeds[y * cell_count + x] += F32(force * (-spread).exp())
    }
  }
}

// Each cell is pulled toward its neighbors. The water is seen at a slant, so waves seem to travel
// more slowly up and down the sheet than across it, and more slowly in the distance.
fn Wake.spread(edit self) {
  for y in 1..grid_rows - 1 {
    scale = F32(0.45 + 0.55 * F64(y) / F64(grid_rows))
    (across, toward) = (0.62 * scale, 0.26 * scale)
    for at in y * cell_count + 1..(y + 1) * cell_count - 1 {
      twice = 2.0 * @heights[at]
      pull = across * (@heights[at - 1] + @heights[at + 1] - twice)
        + toward * (@heights[at - cell_count] + @heights[at + cell_count] - twice)
      @speeds[at] = (@speeds[at] + pull) * @momentum[at]
    }
  }

  for at, edit height in @heights { height += @speeds[at] }
}

// Adds the wake's slopes to those of a row of the sheet.
pub fn Wake.tilt(self, edit slopes: [Slope], y: Level) {
  if @is_settled() { return }
  row = ((y - horizon) / cell_height).clamp(1, grid_rows - 3)

  // An odd row of the sheet lies halfway between two of the grid's.
  next = if (y - horizon) % cell_height == 0 { 0 } else { cell_count }
  for x in 1..cell_count - 1 {
    at = row * cell_count + x
    height = @heights[at] + @heights[at + next]
    steepness = @heights[at + cell_count] - @heights[at + next - cell_count]
    slopes[x].across += 0.6 * evened(height)
    slopes[x].toward += evened(if next == 0 { steepness } else { 2.0 * steepness })
  }
}

// This tames the waves beside the boat, so that they can be strong enough to show far from it.
inline fn evened(slope: F32) -> F32 { slope / (slope.abs() + 0.4).sqrt() }
