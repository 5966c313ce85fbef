import json
import test_tabs { css, wait }
import ./rules/helpers
import ./traveler {
  drag, draw_block, draw_palace, hold, hull_corners, listed, open_calm_canal, open_empty_canal,
  open_still_canal, point_at, waterline,
}

with test_tabs

test "erasing a link splits an object, and Undo and Redo go back and forth" {
  tab = open_empty_canal()
  drag(tab, "Pen", [(100, 400), (100, 500)])
  drag(tab, "Pen", [(300, 400), (300, 550)])
  drag(tab, "Pen", [(100, 400), (300, 400)])
  expect listed(tab) == ["Sketch 2 3 strokes · guessed"]
  drag(tab, "Erase", [(200, 350), (200, 450)])
  expect listed(tab).size == 2
  tab.click("Undo")
  expect listed(tab) == ["Sketch 2 3 strokes · guessed"]
  tab.press("ctrl+shift+z")
  expect listed(tab).size == 2 and tab.is_disabled("Redo")
}

test "Escape or Undo in the middle of a stroke gives up just that stroke" {
  tab = open_empty_canal()
  drag(tab, "Pen", [(100, 400), (100, 500)])
  hold(tab, [(300, 400), (300, 500)])
  tab.press(each("escape", "ctrl+z"))
  point_at(tab, 400, 500)
  tab.pointer_up()
  expect listed(tab) == ["Sketch 1 1 stroke · guessed"]
}

test "the arrow keys move the selected object, as one step to undo, and Delete removes it" {
  tab = open_empty_canal()
  draw_block(tab, "Black", (100, 400), (300, 440))
  for key in ["down", "down", "down", "up"] { tab.press(key) }
  expect waterline(tab) == 461
  tab.press("ctrl+z")
  expect waterline(tab) == 441
  tab.press("delete")
  expect listed(tab) == []
}

test "the keys act on the selected object alone, and each object's moves are a step to undo" {
  tab = open_empty_canal()
  for top in [400, 500, 600] { draw_block(tab, "Black", (100, top), (300, top + 40)) }
  tab.press("down")
  tab.click("Sketch 2")
  for key in ["right", "right", "left"] { tab.press(key) }

  // A waterline's guide starts 19 to the left of its block.
  expect tab.attribute(css(".waterline line"), "x1") == "91"
  tab.press("delete")
  expect listed(tab) == ["Sketch 3 1 stroke · guessed", "Sketch 1 1 stroke · guessed"]
  for _ in 0..2 { tab.press("ctrl+z") }
  expect tab.attribute(css(".waterline line"), "x1") == "81"
  tab.click("Sketch 3")
  expect waterline(tab) == 651
}

test "the arrow keys in the slider move only the waterline, and one Undo takes it all back" {
  tab = open_empty_canal()
  draw_block(tab, "Black", (100, 400), (300, 440))
  for _ in 0..3 { tab.press_in("Waterline's height", "right") }
  expect waterline(tab) == 444
  tab.click("Undo")
  expect listed(tab) == ["Sketch 1 1 stroke · guessed"] and waterline(tab) == 441
}

test "a key chooses a tool, and a press that changes nothing leaves nothing to undo" {
  tab = open_empty_canal()
  draw_block(tab, "Black", (100, 400), (300, 440))
  tab.press("e")
  expect tab.texts(css(".tools [aria-pressed=true]")) == ["Erase"]
  drag(tab, "Erase", [(700, 600)])
  drag(tab, "Move", [(200, 420)])
  tab.click("Undo")
  expect listed(tab) == []
}

test "each tool has its key, and Backspace removes the selected object" {
  tab = open_calm_canal()
  chosen = ["s", "b", "l", "q", "m", "w", "e", "p"].flat_map(key => {
    tab.press(key)
    tab.texts(css(".tools [aria-pressed=true]"))
  })

  expect chosen == ["Shape", "Block", "Lamp", "Land", "Move", "Waterline", "Erase", "Pen"]
  draw_palace(tab)
  expect listed(tab).size == 1
  tab.press("backspace")
  expect listed(tab) == []
}

test "keys that are pressed in the middle of a drag leave the object that was selected before" {
  tab = open_empty_canal()
  draw_block(tab, "Black", (100, 400), (300, 440))
  draw_block(tab, "Black", (600, 500), (800, 540))
  tab.click("Move")
  hold(tab, [(200, 420), (250, 450)])
  tab.press("down")
  tab.press("delete")
  tab.pointer_up()
  expect waterline(tab) == 471
  tab.click("Sketch 2")
  expect waterline(tab) == 541
}

test "undoing a slip of the slider brings back the waterline that it had set earlier" {
  tab = open_still_canal()
  draw_block(tab, "Rose", (100, 200), (400, 380))
  tab.type("Waterline's height", "420")
  wait(20s)
  tab.type("Waterline's height", "500")
  tab.click("Undo")
  expect listed(tab) == ["Sketch 1 1 stroke · set by hand"] and waterline(tab) == 420
}

test "each place where the traveler stopped for a while is a step to undo, and no other is" {
  tab = open_still_canal()
  draw_block(tab, "Black", (100, 400), (300, 440))
  control = each("Waterline's height", "Block")
  var stops = List<Int>()
  for presses in [1, 4, 2] {
    stops.push(waterline(tab))
    for _ in 0..presses {
      tab.press_in(control, "down")
      wait(500ms)
    }

    wait(1s)
  }

  for stop in reverse stops {
    tab.click("Undo")
    expect waterline(tab) == stop
  }
}

// The hull comes from storage, since a test that uses the pointer runs in Chromium, where these
// presses would take minutes.
test "Undo goes back 200 steps, and no further" {
  set_time_limit(2m)
  (flips, objects_left) = each((199, 1), (200, 2))
  tab = open_empty_canal()
  tab.store(:unsent, "scene", json.encode(helpers.one_object([helpers.shape(hull_corners)])))
  for button in ["Sketch 1", "Copy"] { tab.click(button) }
  for _ in 0..flips { tab.click("Flip") }
  while tab.is_enabled("Undo") { tab.click("Undo") }
  expect listed(tab).size == objects_left
}
