// Undo and Redo are pressed many times running, so they have to stay under the pointer.
import test_tabs { BoundingBox, BrowserTab }
import ./traveler {
  drag, draw_block, draw_palace, listed, open_still_canal, open_still_tab, waterlines,
}

with test_tabs

// Points 16 pixels from the button's right edge, and clicks without moving.
fn keep_clicking(tab: BrowserTab, button: Str, times: Int) {
  box = tab.bounding_box(button)
  tab.point_at(button, box.width - 16.0, box.height / 2.0)
  for _ in 0..times {
    tab.pointer_down()
    tab.pointer_up()
  }
}

test "Redo can be clicked past Empty canal without moving the pointer" {
  tab = open_still_canal()
  tab.resize(1500, 950)
  draw_palace(tab)
  tab.click("Empty canal")
  draw_block(tab, "Rose", (600, 200), (800, 420))
  drag(tab, "Pen", [(900, 400), (900, 600)])
  for _ in 0..3 { tab.click("Undo") }
  keep_clicking(tab, "Redo", 3)
  expect listed(tab) == ["Sketch 2 1 stroke · guessed", "Sketch 1 1 stroke · guessed"]
  tab.click("Bring back last sketch")
  expect waterlines(tab) == [421]
}

fn places(tab: BrowserTab) -> List<BoundingBox> { ["Undo", "Redo"].map(it => tab.bounding_box(it)) }

// The tall windows have room for a short list of objects, and have to scroll for a long one.
const windows: List<(Int, Int)> = [
  (1500, 950), (900, 500), (800, 950), (770, 1200), (640, 950), (390, 950), (320, 950), (280, 650),
]

// These lead through the sample, a drawing and an empty sheet, each with a sketch kept and without.
const presses: List<Text> = [
  "Empty canal", "Show the sample", "Gondola", "Copy", "Empty canal", "Show the sample", "Bridge",
  "Remove", "Bring back last sketch",
]

test "in any one window, Undo and Redo stay where they are, whatever they take back or do again" {
  set_time_limit(5m)
  tab = open_still_tab()
  tab.set_frame_rate(1)
  for button in presses { tab.click(button) }
  for (width, height) in windows {
    tab.resize(width, height)
    for scrolled in [0.0, 20.0] {
      tab.focus("Undo")
      tab.scroll_by("Undo", 0.0, -1000.0)
      tab.scroll_by("Undo", 0.0, scrolled)
      first = places(tab)

      // These use the keys, since a test's click would scroll to its button.
      for (button, keys) in [("Undo", "ctrl+z"), ("Redo", "ctrl+y")] {
        while tab.is_enabled(button) {
          tab.press(keys)
          expect (width, scrolled, places(tab)) == (width, scrolled, first)
        }
      }
    }
  }
}
