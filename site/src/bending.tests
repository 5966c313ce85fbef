// Page tests of shaping a waterline by hand.
import test_tabs { BrowserTab, css }
import ./rules/tools { Paint }
import ./traveler {
  color_at, drag, draw_block, draw_palace, draw_pole, draw_wall, hold, knots, listed, look,
  open_calm_canal, reflects, waterline,
}

with test_tabs

test "only the selected object's points can be dragged, and a click on one changes nothing" {
  tab = open_calm_canal()
  draw_palace(tab)
  draw_wall(tab)
  drag(tab, "Waterline", [(760, 361)])
  expect knots(tab) == [(760, 361), (1200, 621)] and listed(tab)[0] == "Sketch 2 1 stroke · guessed"
  drag(tab, "Waterline", [(450, 421), (480, 441)])
  expect knots(tab) == [(100, 441), (450, 441)]
  drag(tab, "Waterline", [(450, 441), (480, 461)])
  expect knots(tab) == [(100, 441), (480, 461)] and waterline(tab) == 461
  tab.click("Undo")
  expect knots(tab) == [(100, 441), (450, 441)]
}

test "a point shows where it's going, and Escape leaves the line guessed" {
  tab = open_calm_canal()
  draw_palace(tab)
  tab.click("Waterline")
  hold(tab, [(100, 421), (60, 500)])
  expect knots(tab) == [(60, 500), (450, 421)]
  tab.press("escape")
  tab.pointer_up()
  expect knots(tab) == [(100, 421), (450, 421)] and listed(tab) == ["Sketch 1 1 stroke · guessed"]
}

test "a pole's line has no points, and can only be shifted" {
  tab = open_calm_canal()
  draw_pole(tab)
  drag(tab, "Waterline", [(250, 603), (300, 583)])
  expect knots(tab) == [] and waterline(tab) == 583 and tab.is_disabled("Add a bend")
}

test "objects whose lines were set by hand never join if those differ in any column" {
  tab = open_calm_canal()
  draw_palace(tab)
  for row in ["430", "421"] { tab.type("Waterline's height", row) }
  draw_block(tab, "Rose", (500, 150), (700, 420))
  drag(tab, "Waterline", [(700, 421), (700, 381)])
  drag(tab, "Pen", [(440, 200), (510, 200)])
  expect listed(tab).size == 2 and listed(tab).all(row => row.ends_with("set by hand"))
  for key in ["escape", "w"] { tab.press(key) }
  tab.click("Sketch 1")
  expect knots(tab).map(it => it.1) == [421, 421]
  tab.click("Sketch 2")
  expect knots(tab) == [(500, 421), (700, 381)]
}

const set_by_hand = "Sketch 1 1 stroke · set by hand"
const moved_line = [(150, 451), (325, 451), (500, 411)]

// The palace, with a bend in its line, after it has been moved 50 right and 30 down.
fn open_bent_palace() -> BrowserTab {
  tab = open_calm_canal()
  draw_palace(tab)
  drag(tab, "Waterline", [(450, 421), (450, 381)])
  tab.click("Add a bend")
  drag(tab, "Waterline", [(275, 401), (275, 421)])
  expect knots(tab) == [(100, 421), (275, 421), (450, 381)] and listed(tab) == [set_by_hand]
  look()
  expect color_at(tab, 200, 410) == Paint.rose.color and reflects(tab, :rose, 440, 410)
  drag(tab, "Move", [(200, 300), (250, 330)])
  expect knots(tab) == moved_line
  tab
}

test "a bent line keeps its exact shape through a join, an erasure, Empty canal and a reload" {
  tab = open_bent_palace()
  draw_block(tab, "Rose", (480, 300), (600, 380))
  expect listed(tab) == ["Sketch 1 2 strokes · set by hand"] and knots(tab) == moved_line
  drag(tab, "Erase", [(570, 340)])
  tab.press("escape")
  tab.click("Sketch 1")
  expect listed(tab) == [set_by_hand] and knots(tab) == moved_line
  tab.click("Empty canal")
  tab.reload()
  tab.click("Bring back last sketch")
  tab.click("Sketch 1")
  expect listed(tab) == [set_by_hand] and knots(tab) == moved_line
}

test "a slide and a point both stop at the water's edge, and Make level can be undone" {
  tab = open_bent_palace()
  tab.click("Waterline")

  // The second time nothing changes, and the slider still has to spring back.
  for _ in 0..2 {
    tab.type("Waterline's height", "310")
    expect knots(tab) == [(150, 350), (325, 350), (500, 310)] and waterline(tab) == 350
  }

  tab.click("Make level")
  expect knots(tab) == [(150, 350), (500, 350)] and listed(tab) == [set_by_hand]
  tab.click("Undo")
  expect knots(tab) == [(150, 350), (325, 350), (500, 310)]
  drag(tab, "Waterline", [(325, 355), (900, 790)])
  expect knots(tab) == [(150, 350), (499, 750), (500, 310)] and waterline(tab) == 750
}

test "each press of Add a bend or Make level sets a guessed line by hand, as one step to undo" {
  tab = open_calm_canal()
  draw_wall(tab)
  tab.click("Waterline")
  for button in ["Add a bend", "Add a bend"] { tab.click(button) }
  expect knots(tab) == [(760, 361), (870, 426), (980, 491), (1200, 621)]
  tab.click("Undo")
  expect knots(tab) == [(760, 361), (980, 491), (1200, 621)] and listed(tab) == [set_by_hand]
  tab.click("Undo")
  tab.click("Make level")
  expect knots(tab) == [(760, 621), (1200, 621)] and listed(tab) == [set_by_hand]
  tab.click("Undo")
  expect knots(tab) == [(760, 361), (1200, 621)] and listed(tab) == ["Sketch 1 1 stroke · guessed"]
}

fn swipe(tab: BrowserTab, from: (Int, Int), to: (Int, Int)) {
  tab.finger_down(css(".surface"), F64(from.0), F64(from.1))
  tab.finger_move(css(".surface"), F64(to.0), F64(to.1))
  tab.finger_up()
}

test "on a phone, a finger shapes the line, though it only comes close to a point" {
  tab = open_calm_canal()
  draw_palace(tab)
  tab.resize(360, 740)
  tab.tap("Waterline")
  swipe(tab, (480, 460), (480, 420))
  expect knots(tab) == [(100, 421), (450, 381)]
  swipe(tab, (275, 450), (275, 500))
  expect knots(tab) == [(100, 471), (450, 431)]
  tab.tap("Add a bend")
  expect knots(tab) == [(100, 471), (275, 451), (450, 431)]
  tab.tap("Make level")
  expect knots(tab) == [(100, 471), (450, 471)] and not tab.overflows_horizontally(css("html"))
}
