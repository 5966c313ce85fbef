// The steps that page tests take. Positions are on the sheet, whatever size it's shown at.
import test_tabs { BrowserTab, becomes_true, css, open_blank_tab, open_tab, wait }
import ./png { Picture }
import ./rules/color { Color }
import ./rules/geometry
import ./rules/tools { Paint }

pub fn open_empty_canal() -> BrowserTab {
  tab = open_tab("/")
  tab.set_frame_rate(10)
  tab.click("Empty canal")
  tab
}

// The water has never moved here, so the same scene always gives the same picture.
pub fn open_still_tab() -> BrowserTab {
  tab = open_blank_tab()
  tab.set_reduced_motion(true)
  tab.visit("/")
  tab.set_frame_rate(10)
  tab
}

pub fn open_still_canal() -> BrowserTab {
  tab = open_still_tab()
  tab.click("Empty canal")
  tab
}

// It's at Sunset, with no breeze, and the water is held still.
pub fn open_calm_canal() -> BrowserTab {
  tab = open_still_canal()
  tab.type("Breeze", "0")
  tab
}

// There's no breeze here either, but the water isn't held still, so a wake can spread.
pub fn open_windless_canal() -> BrowserTab {
  tab = open_empty_canal()
  tab.type("Breeze", "0")
  tab
}

// The pole is on the sheet and selected, and the palace is kept.
pub fn open_pole_over_palace() -> BrowserTab {
  tab = open_still_canal()
  draw_palace(tab)
  tab.click("Empty canal")
  draw_pole(tab)
  tab
}

pub fn point_at(tab: BrowserTab, x: Int, y: Int) { tab.point_at(css(".surface"), F64(x), F64(y)) }

// Presses at the first point and drags through the rest, without letting go.
pub fn hold(tab: BrowserTab, path: [(Int, Int)]) {
  for i, (x, y) in path {
    point_at(tab, x, y)
    if i == 0 { tab.pointer_down() }
  }
}

pub fn drag(tab: BrowserTab, tool: Str, path: [(Int, Int)]) {
  tab.click(tool)
  hold(tab, path)
  tab.pointer_up()
}

pub fn draw_block(tab: BrowserTab, paint: Str, from: (Int, Int), to: (Int, Int)) {
  tab.click(paint)
  drag(tab, "Block", [from, to])
}

pub fn draw_quay(tab: BrowserTab, from: (Int, Int), to: (Int, Int)) {
  drag(tab, "Land", [from, (to.0, from.1), to, (from.0, to.1)])
}

// Its waterline is guessed at 421.
pub fn draw_palace(tab: BrowserTab) { draw_block(tab, "Rose", (100, 150), (450, 420)) }

// Its waterline is guessed from (760, 361) to (1200, 621).
pub fn draw_wall(tab: BrowserTab) {
  tab.click("Terracotta")
  drag(tab, "Shape", [(760, 100), (760, 360), (1200, 620), (1200, 0)])
}

// It crosses the palace, and its waterline is guessed at 603.
pub fn draw_pole(tab: BrowserTab) {
  tab.click("Walnut")
  drag(tab, "Pen", [(250, 350), (250, 600)])
}

// It's lopsided, so Flip changes it. With Shape, its waterline is guessed at 597.
pub const hull_corners = [(500, 540), (560, 600), (740, 580), (800, 540)]

// Lets the page draw a frame.
pub fn look() { wait(100ms) }

pub fn color_at(tab: BrowserTab, x: Int, y: Int) -> Color {
  scale = tab.bounding_box(css("canvas")).width / F64(geometry.width)
  found = tab.color_at(css("canvas"), F64(x) * scale, F64(y) * scale)
  Color { red: u8(found.r), green: u8(found.g), blue: u8(found.b) }
}

// Some of the water above and below a place, which any wake there would stir.
pub fn water_near(tab: BrowserTab, x: Int, y: Int) -> List<Color> {
  List.filled_by(9, i => color_at(tab, x, y - 20 + 5 * i))
}

pub fn is_green(color: Color) -> Bool { color.green > color.red and color.green > color.blue }

pub fn is_like(a: Color, b: Color, within: Int) -> Bool {
  [(a.red, b.red), (a.green, b.green), (a.blue, b.blue)].all(
    ((p, q)) => (Int(p) - q).abs() <= within
  )
}

// Whether it's the paint as calm water reflects it at Sunset, which is about a third water.
pub fn is_reflection_of(paint: Color, color: Color) -> Bool {
  is_like(color, paint.mixed(Color { red: 55, green: 75, blue: 112 }, 0.31), 12)
}

pub fn reflects(tab: BrowserTab, paint: Paint, x: Int, y: Int) -> Bool {
  is_reflection_of(paint.color, color_at(tab, x, y))
}

// Presses Save picture, and returns the file that's downloaded.
pub fn saved_file(tab: BrowserTab) -> List<u8> {
  count = tab.downloads().size
  tab.click("Save picture")
  expect becomes_true(5s, () => tab.downloads().size == count + 1)
  file = tab.downloads()[count]
  expect file.name == "canal.png"
  file.body
}

pub fn saved_picture(tab: BrowserTab) -> Picture { png.decode(saved_file(tab)) }

// A saved picture has two pixels for each of the sheet's, across and down.
pub fn color_in(picture: Picture, x: Int, y: Int) -> Color { picture.color_at(2 * x, 2 * y) }

// The rows of the list of objects, nearest first.
pub fn listed(tab: BrowserTab) -> List<Text> { tab.texts(css(".objects li > button")) }

pub fn selected(tab: BrowserTab) -> List<Text> { tab.texts(css(".objects .selected b")) }

// The sketch as the browser keeps it.
pub fn stored(tab: BrowserTab) -> Text {
  tab.stored(:unsent, "scene") else panic("nothing is saved")
}

// The selected object's waterline.
pub fn waterline(tab: BrowserTab) -> Int {
  tab.value("Waterline's height").to_int() else panic("the slider has no number")
}

// Selects each object in turn to read its waterline, nearest first.
pub fn waterlines(tab: BrowserTab) -> List<Int> {
  tab.press("escape")
  tab.texts(css(".objects b")).map(name => {
    tab.click(name)
    waterline(tab)
  })
}

// The corners of the one waterline that's shown over the picture, with its ends.
pub fn drawn_line(tab: BrowserTab) -> List<(Int, Int)> {
  [place_of(tab, css(".waterline line:first-of-type"), "x1", "y1")]
    + List.filled_by(tab.count(css(".waterline line")), i => {
      place_of(tab, css(".waterline line:nth-of-type({i + 1})"), "x2", "y2")
    })
}

// The points of the selected object's waterline.
pub fn knots(tab: BrowserTab) -> List<(Int, Int)> {
  List.filled_by(tab.count(css(".knots line")), i => {
    place_of(tab, css(".knots line:nth-of-type({i + 1})"), "x1", "y1")
  })
}

fn place_of(tab: BrowserTab, target: Str, x: Str, y: Str) -> (Int, Int) {
  (some(column), some(row)) = (
    tab.attribute(target, x)?.to_int(),
    tab.attribute(target, y)?.to_int(),
  ) else panic("the guide has no place")
  (column, row)
}
