// What the keys and the controls do in the middle of a gesture.
import test_tabs
import ../controls { Control, open_canal_for, use }
import ../traveler {
  drag, draw_block, hold, listed, open_empty_canal, open_still_canal, point_at, waterline,
}

with test_tabs

test "Escape or Undo in the middle of a stroke gives up just that stroke" {
  tab = open_empty_canal()
  drag(tab, "Pen", [(100, 400), (100, 500)])
  hold(tab, [(300, 400), (300, 500)])
  tab.press(each("escape", "ctrl+z"))
  point_at(tab, 400, 500)
  tab.pointer_up()
  expect listed(tab) == ["Sketch 1 1 stroke · guessed"]
}

test "keys that are pressed in the middle of a drag leave the object that was selected before" {
  tab = open_empty_canal()
  draw_block(tab, "Black", (100, 400), (300, 440))
  draw_block(tab, "Black", (600, 500), (800, 540))
  tab.click("Move")
  hold(tab, [(200, 420), (250, 450)])
  tab.press("down")
  tab.press("delete")
  tab.pointer_up()
  expect waterline(tab) == 471
  tab.click("Sketch 2")
  expect waterline(tab) == 541
}

test "a hand that brushes the slider doesn't cost the stroke that's being drawn" {
  tab = open_still_canal()
  draw_block(tab, "Rose", (100, 200), (400, 380))
  hold(tab, [(600, 400), (700, 500)])
  tab.tap("Waterline's height")
  tab.pointer_up()
  expect listed(tab) == ["Sketch 2 1 stroke · guessed", "Sketch 1 1 stroke · guessed"]
}

// Undo is left out, since it means to give up the gesture.
test "in the middle of a stroke, no control changes the scene or costs that stroke" {
  set_time_limit(3m)
  control = each(Control.all.filter(it => it != :undo))
  tab = open_canal_for(control)
  (before, row) = (listed(tab), waterline(tab))
  hold(tab, [(600, 400), (700, 500)])
  use(tab, control)
  expect listed(tab) == before and waterline(tab) == row
  tab.pointer_up()
  expect listed(tab) == ["Sketch 2 1 stroke · guessed"] + before
}
