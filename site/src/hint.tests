import test_tabs { css }
import ./traveler { drag, draw_block, listed, open_empty_canal, waterline }

with test_tabs

test "a pole across a palace stands apart, and the traveler can overrule that both ways" {
  tab = open_empty_canal()
  draw_block(tab, "Rose", (100, 200), (400, 380))
  expect tab.texts(css(".hint")) == ["Drag from corner to corner for a wall or a window."]
  drag(tab, "Pen", [(200, 330), (200, 600)])
  expect tab.is_visible("That mark stands apart from Sketch 1.") and listed(tab).size == 2
  tab.click("Join them")
  expect tab.is_visible("That mark joined Sketch 1.")
  expect listed(tab) == ["Sketch 1 2 strokes · guessed"]
  tab.click("Keep it apart")
  expect listed(tab).size == 2 and waterline(tab) == 603
}

test "Shift keeps a mark apart, and the offer goes once the scene has changed" {
  tab = open_empty_canal()
  draw_block(tab, "Rose", (100, 200), (400, 380))
  tab.key_down("shift")
  drag(tab, "Pen", [(200, 330), (250, 350)])
  tab.key_up("shift")
  expect listed(tab).size == 2 and tab.is_visible("Join them")
  tab.click("Undo")
  expect not tab.is_visible("Join them")
}
