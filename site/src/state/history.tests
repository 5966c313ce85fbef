import json
import test_tabs { wait }
import ../rules/helpers
import ../traveler {
  drag, draw_block, hull_corners, listed, open_empty_canal, open_still_canal, waterline,
}

with test_tabs

test "erasing a link splits an object, and Undo and Redo go back and forth" {
  tab = open_empty_canal()
  drag(tab, "Pen", [(100, 400), (100, 500)])
  drag(tab, "Pen", [(300, 400), (300, 550)])
  drag(tab, "Pen", [(100, 400), (300, 400)])
  expect listed(tab) == ["Sketch 2 3 strokes · guessed"]
  drag(tab, "Erase", [(200, 350), (200, 450)])
  expect listed(tab).size == 2
  tab.click("Undo")
  expect listed(tab) == ["Sketch 2 3 strokes · guessed"]
  tab.press("ctrl+shift+z")
  expect listed(tab).size == 2 and tab.is_disabled("Redo")
}

test "undoing a slip of the slider brings back the waterline that it had set earlier" {
  tab = open_still_canal()
  draw_block(tab, "Rose", (100, 200), (400, 380))
  tab.type("Waterline's height", "420")
  wait(20s)
  tab.type("Waterline's height", "500")
  tab.click("Undo")
  expect listed(tab) == ["Sketch 1 1 stroke · set by hand"] and waterline(tab) == 420
}

test "each place where the traveler stopped for a while is a step to undo, and no other is" {
  tab = open_still_canal()
  draw_block(tab, "Black", (100, 400), (300, 440))
  control = each("Waterline's height", "Block")
  var stops = List<Int>()
  for presses in [1, 4, 2] {
    stops.push(waterline(tab))
    for _ in 0..presses {
      tab.press_in(control, "down")
      wait(500ms)
    }

    wait(1s)
  }

  for stop in reverse stops {
    tab.click("Undo")
    expect waterline(tab) == stop
  }
}

// The hull comes from storage, since a test that uses the pointer runs in Chromium, where these
// presses would take minutes.
test "Undo goes back 200 steps, and no further" {
  set_time_limit(2m)
  (flips, objects_left) = each((199, 1), (200, 2))
  tab = open_empty_canal()
  tab.store(:unsent, "scene", json.encode(helpers.one_object([helpers.shape(hull_corners)])))
  for button in ["Sketch 1", "Copy"] { tab.click(button) }
  for _ in 0..flips { tab.click("Flip") }
  while tab.is_enabled("Undo") { tab.click("Undo") }
  expect listed(tab).size == objects_left
}
