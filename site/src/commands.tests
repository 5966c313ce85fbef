import test_tabs { css }
import ./traveler {
  drag, draw_block, draw_palace, listed, open_calm_canal, open_empty_canal, waterline,
}

with test_tabs

test "the arrow keys move the selected object, as one step to undo, and Delete removes it" {
  tab = open_empty_canal()
  draw_block(tab, "Black", (100, 400), (300, 440))
  for key in ["down", "down", "down", "up"] { tab.press(key) }
  expect waterline(tab) == 461
  tab.press("ctrl+z")
  expect waterline(tab) == 441
  tab.press("delete")
  expect listed(tab) == []
}

test "the keys act on the selected object alone, and each object's moves are a step to undo" {
  tab = open_empty_canal()
  for top in [400, 500, 600] { draw_block(tab, "Black", (100, top), (300, top + 40)) }
  tab.press("down")
  tab.click("Sketch 2")
  for key in ["right", "right", "left"] { tab.press(key) }

  // A waterline's guide starts 19 to the left of its block.
  expect tab.attribute(css(".waterline line"), "x1") == "91"
  tab.press("delete")
  expect listed(tab) == ["Sketch 3 1 stroke · guessed", "Sketch 1 1 stroke · guessed"]
  for _ in 0..2 { tab.press("ctrl+z") }
  expect tab.attribute(css(".waterline line"), "x1") == "81"
  tab.click("Sketch 3")
  expect waterline(tab) == 651
}

test "the arrow keys in the slider move only the waterline, and one Undo takes it all back" {
  tab = open_empty_canal()
  draw_block(tab, "Black", (100, 400), (300, 440))
  for _ in 0..3 { tab.press_in("Waterline's height", "right") }
  expect waterline(tab) == 444
  tab.click("Undo")
  expect listed(tab) == ["Sketch 1 1 stroke · guessed"] and waterline(tab) == 441
}

test "a key chooses a tool, and a press that changes nothing leaves nothing to undo" {
  tab = open_empty_canal()
  draw_block(tab, "Black", (100, 400), (300, 440))
  tab.press("e")
  expect tab.texts(css(".tools [aria-pressed=true]")) == ["Erase"]
  drag(tab, "Erase", [(700, 600)])
  drag(tab, "Move", [(200, 420)])
  tab.click("Undo")
  expect listed(tab) == []
}

test "each tool has its key, and Backspace removes the selected object" {
  tab = open_calm_canal()
  chosen = ["s", "b", "l", "q", "m", "w", "e", "p"].flat_map(key => {
    tab.press(key)
    tab.texts(css(".tools [aria-pressed=true]"))
  })

  expect chosen == ["Shape", "Block", "Lamp", "Land", "Move", "Waterline", "Erase", "Pen"]
  draw_palace(tab)
  expect listed(tab).size == 1
  tab.press("backspace")
  expect listed(tab) == []
}
