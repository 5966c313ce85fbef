// What's selected once the sketch has changed by Undo, by Redo, by a button or in another tab.
import test_tabs { BrowserTab, css }
import ./traveler { drag, draw_palace, draw_pole, listed, open_still_canal, waterlines }

with test_tabs

fn selected(tab: BrowserTab) -> List<Text> { tab.texts(css(".objects .selected b")) }

test "undoing back past Empty canal selects nothing, so Delete removes nothing" {
  tab = open_still_canal()
  draw_palace(tab)
  tab.click("Empty canal")
  draw_pole(tab)
  expect selected(tab) == ["Sketch 1"]
  for _ in 0..2 { tab.click("Undo") }
  expect selected(tab) == []
  tab.press("delete")
  expect waterlines(tab) == [421]
}

test "undoing back past a join doesn't select the object whose name was used again" {
  tab = open_still_canal()
  drag(tab, "Pen", [(100, 400), (100, 500)])
  drag(tab, "Pen", [(300, 400), (300, 500)])
  drag(tab, "Pen", [(100, 450), (100, 400), (300, 400)])
  drag(tab, "Pen", [(700, 400), (700, 600)])
  expect selected(tab) == ["Sketch 2"]
  for _ in 0..2 { tab.click("Undo") }
  expect listed(tab).size == 2 and selected(tab) == []
}
