// Page tests of shaping a waterline by hand.
import test_tabs { BrowserTab, css }
import ./traveler {
  drag, draw_block, draw_palace, draw_pole, draw_wall, hold, knots, listed, open_calm_canal,
  waterline,
}

with test_tabs

test "only the selected object's points can be dragged, and a click on one changes nothing" {
  tab = open_calm_canal()
  draw_palace(tab)
  draw_wall(tab)
  drag(tab, "Waterline", [(760, 361)])
  expect knots(tab) == [(760, 361), (1200, 621)] and listed(tab)[0] == "Sketch 2 1 stroke · guessed"
  drag(tab, "Waterline", [(450, 421), (480, 441)])
  expect knots(tab) == [(100, 441), (450, 441)]
  drag(tab, "Waterline", [(450, 441), (480, 461)])
  expect knots(tab) == [(100, 441), (480, 461)] and waterline(tab) == 461
  tab.click("Undo")
  expect knots(tab) == [(100, 441), (450, 441)]
}

test "a point shows where it's going, and Escape leaves the line guessed" {
  tab = open_calm_canal()
  draw_palace(tab)
  tab.click("Waterline")
  hold(tab, [(100, 421), (60, 500)])
  expect knots(tab) == [(60, 500), (450, 421)]
  tab.press("escape")
  tab.pointer_up()
  expect knots(tab) == [(100, 421), (450, 421)] and listed(tab) == ["Sketch 1 1 stroke · guessed"]
}

test "a pole's line has no points, and can only be shifted" {
  tab = open_calm_canal()
  draw_pole(tab)
  drag(tab, "Waterline", [(250, 603), (300, 583)])
  expect knots(tab) == [] and waterline(tab) == 583
}

test "objects whose lines were set by hand never join if those differ in any column" {
  tab = open_calm_canal()
  draw_palace(tab)
  for row in ["430", "421"] { tab.type("Waterline's height", row) }
  draw_block(tab, "Rose", (500, 150), (700, 420))
  drag(tab, "Waterline", [(700, 421), (700, 381)])
  drag(tab, "Pen", [(440, 200), (510, 200)])
  expect listed(tab).size == 2 and listed(tab).all(row => row.ends_with("set by hand"))
  for key in ["escape", "w"] { tab.press(key) }
  tab.click("Sketch 1")
  expect knots(tab).map(it => it.1) == [421, 421]
  tab.click("Sketch 2")
  expect knots(tab) == [(500, 421), (700, 381)]
}

fn swipe(tab: BrowserTab, from: (Int, Int), to: (Int, Int)) {
  tab.finger_down(css(".surface"), F64(from.0), F64(from.1))
  tab.finger_move(css(".surface"), F64(to.0), F64(to.1))
  tab.finger_up()
}

test "on a phone, a finger that only comes close can drag a point or shift the line" {
  tab = open_calm_canal()
  draw_palace(tab)
  tab.resize(360, 740)
  tab.tap("Waterline")
  swipe(tab, (480, 460), (480, 420))
  expect knots(tab) == [(100, 421), (450, 381)]
  swipe(tab, (275, 450), (275, 500))
  expect knots(tab) == [(100, 471), (450, 431)]
}
