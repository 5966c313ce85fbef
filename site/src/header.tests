// Undo and Redo are pressed many times running, so they have to stay under the pointer.
import test_tabs { BrowserTab }
import ./traveler { drag, draw_block, draw_palace, listed, open_still_canal, waterlines }

with test_tabs

// Points 16 pixels from the button's right edge, and clicks without moving.
fn keep_clicking(tab: BrowserTab, button: Str, times: Int) {
  box = tab.bounding_box(button)
  tab.point_at(button, box.width - 16.0, box.height / 2.0)
  for _ in 0..times {
    tab.pointer_down()
    tab.pointer_up()
  }
}

test "Redo can be clicked past Empty canal without moving the pointer" {
  tab = open_still_canal()
  tab.resize(1500, 950)
  draw_palace(tab)
  tab.click("Empty canal")
  draw_block(tab, "Rose", (600, 200), (800, 420))
  drag(tab, "Pen", [(900, 400), (900, 600)])
  for _ in 0..3 { tab.click("Undo") }
  keep_clicking(tab, "Redo", 3)
  expect listed(tab) == ["Sketch 2 1 stroke · guessed", "Sketch 1 1 stroke · guessed"]
  tab.click("Bring back last sketch")
  expect waterlines(tab) == [421]
}
