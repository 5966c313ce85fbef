import ../rules/color { Color, rgb }
import ../rules/helpers { Course, through }
import ../rules/waterline { Waterline }
import ./reflection { Frame }

const red = rgb(0xff0000)
const green = rgb(0x00ff00)

fn solid(row: Level, frame: Frame, color: Color) -> Image { solid_along(:level(row), frame, color) }

fn solid_along(line: Waterline, frame: Frame, color: Color) -> Image {
  bytes = [color.red, color.green, color.blue, 255].repeat(frame.width * frame.height)
  Image { frame, bytes, strips: line.strips(0, width) }
}

fn Water.shown(self, y: Level) -> List<Pixel> { @row(y, @ripples(y)) }

fn is_red(shown: Pixel) -> Bool { shown & 255 > 200 and (shown >> 8) & 255 < 60 }
fn is_green(shown: Pixel) -> Bool { (shown >> 8) & 255 > 200 and shown & 255 < 60 }

test "calm water shows a reflection just where its frame is" {
  var water = Water()
  water.advance(1.0, 0.0)
  water.set_reflections([solid(400, Frame { left: 100, width: 50, height: 30 }, red)])
  expect [399, 400, 429, 430].map(y => water.shown(y).count(is_red)) == [0, 50, 50, 0]
  expect water.shown(410).find_where(is_red) == 100
}

test "a nearer reflection covers a farther one" {
  var water = Water()
  water.advance(1.0, 0.0)
  water.set_reflections([
    solid(350, Frame { left: 100, width: 100, height: 200 }, red),
    solid(450, Frame { left: 150, width: 100, height: 50 }, green),
  ])
  expect (water.shown(470).count(is_red), water.shown(470).count(is_green)) == (50, 100)
}

test "no ripple lifts a reflection above its waterline" (seconds: u16) {
  set_time_limit(2m)
  var water = Water()
  water.advance(F64(seconds), 2.0)
  open = water.shown(699)
  water.set_reflections([solid(700, Frame { left: 0, width: 1200, height: 2 }, red)])
  expect water.shown(699) == open
}

// How many pixels of a band's reflection are not where calm water would have them.
fn disturbance(waterline: Level) -> Int {
  var water = Water()
  water.set_reflections([solid(waterline, Frame { left: 500, width: 200, height: 100 }, red)])
  var wrong = 0
  for y in waterline + 60..waterline + 80 {
    for x, shown in water.shown(y) {
      if is_red(shown) != (500 <= x < 700) { wrong += 1 }
    }
  }

  wrong
}

test "the same reflection breaks up more in the foreground" {
  expect 0 < disturbance(320) < disturbance(480) < disturbance(650)
}

test "land is left clear, and the reflection goes on beyond it" {
  var water = Water()
  water.advance(1.0, 0.0)
  water.set_reflections([solid(400, Frame { left: 100, width: 50, height: 30 }, red)])
  var mask = List.filled(rows * width * 4, u8(0))
  at = ((410 - horizon) * width + 120) * 4
  mask[at + 3] = 1
  water.set_land(mask)
  picture = water.picture()
  expect picture[at..at + 4] == [0, 0, 0, 0]
  expect is_red(picture.le32(at + 4) else 0) and is_red(picture.le32(at + width * 4) else 0)
}

// The first column that has the color, on each of these rows.
fn Water.first_columns(
  self,
  from: Level,
  to: Level,
  is_its_color: fn(Pixel) -> Bool,
) -> List<Int?> {
  List.filled_by(to - from, row => @shown(from + row).find_where(is_its_color))
}

test "a wake bends both a near and a far reflection, in water that was calm" {
  set_time_limit(2m)
  var water = Water()
  water.advance(1.0, 0.0)
  water.set_reflections([
    solid(400, Frame { left: 500, width: 100, height: 120 }, red),
    solid(620, Frame { left: 200, width: 100, height: 120 }, green),
  ])
  expect water.first_columns(470, 500, is_red).all(x => x == 500)
  expect water.first_columns(690, 720, is_green).all(x => x == 200)

  for step in 0..=200 {
    hull = Hull { id: 1, x: 150 + 5 * min(step, 60), waterline: 600, length: 200 }
    water.advance(1.0 / 60.0, 0.0, hull: hull)
  }

  expect water.first_columns(470, 500, is_red).any(first => first is some(x) and x != 500)
  expect water.first_columns(690, 720, is_green).any(first => first is some(x) and x != 200)
}

// A row of the foreground that's all reflection, in a fresh breeze.
fn rough_row(is_light: Bool) -> List<Pixel> {
  var water = Water()
  water.set_reflections([solid(600, Frame { left: -50, width: 1300, height: 150, is_light }, red)])
  water.shown(680)
}

test "lamplight glints on fewer waves than a reflection shows on" {
  expect 0 < rough_row(true).count(is_red) < rough_row(false).count(is_red)
}

fn is_open_water(shown: Pixel) -> Bool { shown & 255 < 128 }

test "the foreground tears a reflection open, and the distance doesn't" {
  var water = Water()
  water.set_reflections([solid(310, Frame { left: -50, width: 1300, height: 480 }, red)])
  expect water.first_columns(320, 350, is_open_water).all(x => x is none)
  expect water.first_columns(700, 730, is_open_water).any(x => x is not none)
}

const everywhere = Frame { left: -50, width: 1300, height: 500 }

test "in each column, the reflection whose line is lower covers the other, and the later on a tie" (
  first: Course,
  second: Course,
  y: Level,
) {
  if y == geometry.height { return }
  var water = Water()
  water.advance(1.0, 0.0)
  water.set_reflections([
    solid_along(first.line(), everywhere, red),
    solid_along(second.line(), everywhere, green),
  ])
  for x, shown in water.shown(y) {
    (red_row, green_row) = (first.line().row_at(x), second.line().row_at(x))
    is_green_on_top = green_row <= y and (red_row <= green_row or red_row > y)
    expect (x, is_green(shown), is_red(shown))
      == (x, is_green_on_top, red_row <= y and not is_green_on_top)
  }
}

test "no ripple lifts a reflection above a line that slopes or steps, in any column" {
  var water = Water()
  water.advance(each(0.0, 1.3, 77.0), 2.0)
  line = through([(100, 740), (600, 640), (601, 720), (900, 700)])
  open = List.filled_by(110, i => water.shown(640 + i))
  water.set_reflections([solid_along(line, everywhere, red)])
  for i, before in open {
    for x, shown in water.shown(640 + i) {
      expect (shown == before[x]) == (640 + i < line.row_at(x))
    }
  }
}
