// What's selected after a press, and once the sketch has changed by Undo, by Redo, by a button or
// in another tab.
import test_tabs { BrowserTab, css }
import ../traveler {
  drag, draw_palace, draw_pole, listed, open_calm_canal, open_pole_over_palace, open_still_canal,
  open_still_tab, selected, waterlines,
}

with test_tabs

test "a drag with Move on open water selects nothing, and isn't a step to undo" {
  tab = open_calm_canal()
  draw_palace(tab)
  expect selected(tab) == ["Sketch 1"]
  drag(tab, "Move", [(800, 600), (900, 650)])
  expect selected(tab) == [] and listed(tab) == ["Sketch 1 1 stroke · guessed"]
  tab.click("Undo")
  expect listed(tab) == []
}

test "undoing back past Empty canal selects nothing, so Delete removes nothing" {
  tab = open_pole_over_palace()
  expect selected(tab) == ["Sketch 1"]
  for _ in 0..2 { tab.click("Undo") }
  expect selected(tab) == []
  tab.press("delete")
  expect waterlines(tab) == [421]
}

test "undoing back past a join doesn't select the object whose name was used again" {
  tab = open_still_canal()
  drag(tab, "Pen", [(100, 400), (100, 500)])
  drag(tab, "Pen", [(300, 400), (300, 500)])
  drag(tab, "Pen", [(100, 450), (100, 400), (300, 400)])
  drag(tab, "Pen", [(700, 400), (700, 600)])
  expect selected(tab) == ["Sketch 2"]
  for _ in 0..2 { tab.click("Undo") }
  expect listed(tab).size == 2 and selected(tab) == []
}

test "an object that Undo or Redo takes away is selected again when it comes back" {
  tab = open_still_canal()
  draw_palace(tab)
  tab.press("down")
  for button in ["Undo", "Undo", "Redo"] { tab.click(button) }
  expect selected(tab) == ["Sketch 1"]
  tab.press("delete")
  tab.click("Undo")
  expect selected(tab) == ["Sketch 1"]
}

fn select_nearest(tab: BrowserTab) {
  name = tab.texts(css(".objects b")).first() else return
  if selected(tab) != [name] { tab.click(name) }
}

// Each of these replaces the whole sketch, and then so do its Undo and its Redo.
const replacements = ["Bring back last sketch", "Empty canal", "Show the sample", "Empty canal"]

test "whatever replaces the whole sketch leaves nothing selected, in this tab or another" {
  set_time_limit(3m)
  tab = open_pole_over_palace()
  watcher = if each(false, true) { open_still_tab() } else { tab }
  for button in replacements[..] + ["Undo"].repeat(4) + ["Redo"].repeat(4) {
    select_nearest(watcher)
    tab.click(button)
    expect (button, selected(watcher)) == (button, [])
  }
}

test "a selection here never passes to an object that another tab has drawn" {
  tab = open_still_canal()
  other = open_still_tab()
  draw_palace(other)
  tab.click("Sketch 1")
  other.click("Undo")
  draw_pole(other)
  expect listed(tab) == ["Sketch 1 1 stroke · guessed"] and selected(tab) == []
}
