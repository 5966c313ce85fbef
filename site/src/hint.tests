import test_tabs { css }
import ./rules/tools { Paint }
import ./traveler {
  color_at, drag, draw_block, draw_palace, draw_pole, listed, look, open_calm_canal,
  open_empty_canal, open_still_canal, waterline, waterlines,
}

with test_tabs

test "a pole across a palace stands apart, and the traveler can overrule that both ways" {
  tab = open_empty_canal()
  draw_block(tab, "Rose", (100, 200), (400, 380))
  expect tab.texts(css(".hint")) == ["Drag from corner to corner for a wall or a window."]
  drag(tab, "Pen", [(200, 330), (200, 600)])
  expect tab.is_visible("That mark stands apart from Sketch 1.") and listed(tab).size == 2
  tab.click("Join them")
  expect tab.is_visible("That mark joined Sketch 1.")
  expect listed(tab) == ["Sketch 1 2 strokes · guessed"]
  tab.click("Keep it apart")
  expect listed(tab).size == 2 and waterline(tab) == 603
}

test "Shift keeps a mark apart, and the offer goes once the scene has changed" {
  tab = open_empty_canal()
  draw_block(tab, "Rose", (100, 200), (400, 380))
  tab.key_down("shift")
  drag(tab, "Pen", [(200, 330), (250, 350)])
  tab.key_up("shift")
  expect listed(tab).size == 2 and tab.is_visible("Join them")
  tab.click("Undo")
  expect not tab.is_visible("Join them")
}

// Overruling starts again from the scene before the stroke, which doesn't have that waterline.
test "the offer goes once a waterline has been set, so that taking it can't undo that" {
  tab = open_empty_canal()
  draw_block(tab, "Rose", (100, 200), (400, 380))
  draw_block(tab, "Black", (150, 250), (200, 300))
  expect tab.is_visible("Keep it apart")
  tab.type("Waterline's height", "420")
  expect not tab.is_visible("Keep it apart")
}

test "overruling leaves a waterline that was set by hand before the stroke" {
  tab = open_empty_canal()
  draw_block(tab, "Rose", (100, 200), (400, 380))
  tab.type("Waterline's height", "370")
  drag(tab, "Pen", [(200, 330), (200, 600)])
  tab.click("Join them")
  expect listed(tab) == ["Sketch 1 2 strokes · set by hand"] and waterline(tab) == 370
  tab.click("Keep it apart")
  expect listed(tab) == ["Sketch 2 1 stroke · guessed", "Sketch 1 1 stroke · set by hand"]
}

test "keeping a ledge apart and joining it again doesn't tie the palace to the pole in front" {
  tab = open_empty_canal()
  draw_block(tab, "Rose", (100, 200), (400, 380))
  drag(tab, "Pen", [(250, 330), (250, 600)])
  drag(tab, "Pen", [(120, 350), (180, 350), (250, 350), (380, 350)])
  tab.click("Keep it apart")
  expect tab.is_visible("That mark stands apart from Sketch 1.")
  tab.click("Join them")
  expect listed(tab) == ["Sketch 2 1 stroke · guessed", "Sketch 1 2 strokes · guessed"]
}

test "a palace that's drawn after a pole stands behind it, and has its own reflection" {
  tab = open_calm_canal()
  draw_pole(tab)
  look()
  water = color_at(tab, 350, 428)
  draw_palace(tab)
  expect tab.is_visible("That mark stands apart from Sketch 1.")
  expect waterlines(tab) == [603, 421]
  look()
  expect color_at(tab, 250, 400) == Paint.walnut.color
  expect color_at(tab, 350, 428).red > Int(water.red) + 20
  tab.click("Join them")
  expect waterlines(tab) == [603] and listed(tab) == ["Sketch 1 2 strokes · guessed"]
}

test "a lantern joins its pole, since it's under 100 pixels wide" {
  tab = open_still_canal()
  draw_pole(tab)
  draw_block(tab, "Gold", (230, 290), (270, 380))
  expect listed(tab) == ["Sketch 1 2 strokes · guessed"]
}

test "a balcony joins its palace, since it isn't twice as wide" {
  tab = open_still_canal()
  draw_palace(tab)
  draw_block(tab, "Ivory", (200, 280), (320, 360))
  expect listed(tab) == ["Sketch 1 2 strokes · guessed"] and waterline(tab) == 421
}
