import test_tabs { css }
import ./traveler { drag, draw_block, listed, open_empty_canal, waterline }

with test_tabs

test "a pole across a palace stands apart, and the traveler can overrule that both ways" {
  tab = open_empty_canal()
  draw_block(tab, "Rose", (100, 200), (400, 380))
  expect tab.texts(css(".hint")) == ["Drag from corner to corner for a wall or a window."]
  drag(tab, "Pen", [(200, 330), (200, 600)])
  expect tab.is_visible("That mark stands apart from Sketch 1.") and listed(tab).size == 2
  tab.click("Join them")
  expect tab.is_visible("That mark joined Sketch 1.")
  expect listed(tab) == ["Sketch 1 2 strokes · guessed"]
  tab.click("Keep it apart")
  expect listed(tab).size == 2 and waterline(tab) == 603
}

test "Shift keeps a mark apart, and the offer goes once the scene has changed" {
  tab = open_empty_canal()
  draw_block(tab, "Rose", (100, 200), (400, 380))
  tab.key_down("shift")
  drag(tab, "Pen", [(200, 330), (250, 350)])
  tab.key_up("shift")
  expect listed(tab).size == 2 and tab.is_visible("Join them")
  tab.click("Undo")
  expect not tab.is_visible("Join them")
}

// Overruling starts again from the scene before the stroke, which doesn't have that waterline.
test "the offer goes once a waterline has been set, so that taking it can't undo that" {
  tab = open_empty_canal()
  draw_block(tab, "Rose", (100, 200), (400, 380))
  draw_block(tab, "Black", (150, 250), (200, 300))
  expect tab.is_visible("Keep it apart")
  tab.type("Waterline's height", "420")
  expect not tab.is_visible("Keep it apart")
}

test "overruling leaves a waterline that was set by hand before the stroke" {
  tab = open_empty_canal()
  draw_block(tab, "Rose", (100, 200), (400, 380))
  tab.type("Waterline's height", "370")
  drag(tab, "Pen", [(200, 330), (200, 600)])
  tab.click("Join them")
  expect listed(tab) == ["Sketch 1 2 strokes · set by hand"] and waterline(tab) == 370
  tab.click("Keep it apart")
  expect listed(tab) == ["Sketch 2 1 stroke · guessed", "Sketch 1 1 stroke · set by hand"]
}

test "keeping a ledge apart and joining it again doesn't tie the palace to the pole in front" {
  tab = open_empty_canal()
  draw_block(tab, "Rose", (100, 200), (400, 380))
  drag(tab, "Pen", [(250, 330), (250, 600)])
  drag(tab, "Pen", [(120, 350), (180, 350), (250, 350), (380, 350)])
  tab.click("Keep it apart")
  expect tab.is_visible("That mark stands apart from Sketch 1.")
  tab.click("Join them")
  expect listed(tab) == ["Sketch 2 1 stroke · guessed", "Sketch 1 2 strokes · guessed"]
}
