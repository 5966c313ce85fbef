// Page tests of Copy.
import test_tabs { BrowserTab, css, wait }
import ./rules/tools { Paint }
import ./traveler {
  color_at, drag, draw_block, draw_palace, draw_wall, hold, knots, listed, look, open_calm_canal,
  open_still_tab, reflects, selected, stored, water_near,
}

with test_tabs

const both: List<Text> = ["Sketch 2 1 stroke · guessed", "Sketch 1 1 stroke · guessed"]

// The points of an object's waterline, which for a level one are at its edges.
fn knots_of(tab: BrowserTab, name: Str) -> List<(Int, Int)> {
  tab.click("Waterline")
  if selected(tab) != [name] { tab.click(name) }
  knots(tab)
}

test "a wall's copy is flipped and dragged over to be the other bank" {
  tab = open_calm_canal()
  draw_wall(tab)
  tab.click("Copy")
  expect knots(tab) == [(720, 361), (1160, 621)]
  tab.click("Flip")
  drag(tab, "Move", [(900, 200), (180, 200)])
  expect listed(tab) == both and knots_of(tab, "Sketch 2") == [(0, 621), (440, 361)]
  expect knots_of(tab, "Sketch 1") == [(760, 361), (1200, 621)]
  look()
  expect reflects(tab, :terracotta, 400, 400) and reflects(tab, :terracotta, 800, 400)
  expect color_at(tab, 600, 400) == color_at(tab, 500, 400)
    and not reflects(tab, :terracotta, 600, 400)
}

test "a copy that overlaps its original is another object, and is selected and in front" {
  tab = open_calm_canal()
  draw_palace(tab)
  tab.click("Copy")
  expect listed(tab) == both and selected(tab) == ["Sketch 2"]
  expect knots_of(tab, "Sketch 2") == [(140, 421), (490, 421)]
  tab.press("escape")
  drag(tab, "Move", [(300, 300)])
  expect selected(tab) == ["Sketch 2"]
  tab.click("Remove")
  expect listed(tab) == both[1..] and knots_of(tab, "Sketch 1") == [(100, 421), (450, 421)]
}

test "with no room on either side a copy is in the same place, and one Undo takes it away" {
  tab = open_calm_canal()
  draw_block(tab, "Black", (20, 500), (1180, 540))
  alone = stored(tab)
  tab.click("Copy")
  expect listed(tab) == both
  for name in ["Sketch 1", "Sketch 2"] { expect knots_of(tab, name) == [(20, 541), (1180, 541)] }
  tab.click("Undo")
  expect listed(tab) == both[1..] and stored(tab) == alone
  tab.click("Redo")
  expect selected(tab) == ["Sketch 2"]
  tab.reload()
  expect listed(tab) == both
}

test "drawing on a copy, shifting its line and erasing it leave the original under it alone" {
  tab = open_calm_canal()
  draw_block(tab, "Black", (20, 500), (1180, 540))
  drag(tab, "Waterline", [(1180, 541), (1180, 581)])
  tab.click("Copy")
  expect knots(tab) == [(20, 541), (1180, 581)]
  draw_block(tab, "Blue", (300, 510), (340, 530))
  drag(tab, "Waterline", [(600, 561), (600, 571)])
  expect listed(tab) == ["Sketch 2 2 strokes · set by hand", "Sketch 1 1 stroke · set by hand"]
  drag(tab, "Erase", [(320, 520), (600, 520)])
  expect listed(tab) == ["Sketch 1 1 stroke · set by hand"]
  expect knots_of(tab, "Sketch 1") == [(20, 541), (1180, 581)]
}

test "the keys go on working after Copy, and move the copy" {
  tab = open_calm_canal()
  draw_palace(tab)
  tab.press_in("Copy", "enter")
  tab.press("right")
  expect knots_of(tab, "Sketch 2") == [(150, 421), (500, 421)]
}

test "Copy in the middle of a drag doesn't change what's selected" {
  tab = open_calm_canal()
  draw_palace(tab)
  hold(tab, [(600, 400), (700, 500)])
  tab.tap("Copy")
  tab.press("escape")
  expect listed(tab) == both[1..] and selected(tab) == ["Sketch 1"]
}

test "a copy makes no wake until it's moved" {
  tab = open_calm_canal()
  draw_block(tab, "Black", (600, 460), (680, 500))
  tab.click("Let the water move")
  look()
  glass = water_near(tab, 540, 503)
  tab.click("Copy")
  wait(1s)
  expect water_near(tab, 540, 503) == glass
  tab.press("right")
  wait(1s)
  expect water_near(tab, 540, 503) != glass
}

test "the gondola's buttons fit a phone, and undoing its copy leaves the sample untouched" {
  tab = open_still_tab()
  tab.resize(each(390, 320), 800)
  tab.click("Gondola")
  row = tab.bounding_box(css(".objects .selected"))
  expect not tab.overflows_horizontally(css("html"))
  expect not tab.overflows_horizontally(css(".objects ul"))
  for button in ["Remove", "Add a bend", "Make level", "Flip", "Copy"] {
    box = tab.bounding_box(button)
    expect row.x <= box.x and box.x + box.width <= row.x + row.width
    expect box.y + box.height <= row.y + row.height and not tab.overflows_horizontally(button)
  }

  tab.tap("Copy")
  expect listed(tab).size == 12 and listed(tab).has("Sketch 12 17 strokes · guessed")
  for button in ["Undo", "Empty canal"] { tab.click(button) }
  expect listed(tab) == [] and not tab.is_visible("Bring back last sketch")
}

test "Copy stays under the pointer from one press to the next, even far down the list" {
  tab = open_still_tab()
  tab.resize(each(1280, 390), 800)
  for button in ["Ochre house", "Copy"] { tab.click(button) }
  place = tab.bounding_box("Copy")
  for _ in 0..3 {
    tab.click("Copy")
    expect tab.bounding_box("Copy") == place
  }

  expect listed(tab).size == 15 and selected(tab) == ["Sketch 15"]
}
