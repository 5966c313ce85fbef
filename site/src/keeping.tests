// The page's side of keeping the last sketch that was cleared.
import test_tabs { open_tab }
import ./traveler {
  color_at, drag, draw_palace, draw_pole, listed, look, open_still_canal, open_still_tab,
  waterlines,
}

with test_tabs

const bring_back = "Bring back last sketch"

test "a cleared sketch comes back after a reload, with its waterline and its land" {
  tab = open_still_canal()
  draw_palace(tab)
  tab.type("Waterline's height", "440")
  drag(tab, "Land", [(700, 500), (900, 500), (900, 600)])
  look()
  quay = color_at(tab, 860, 530)
  tab.click("Empty canal")
  tab.reload()
  look()
  expect listed(tab) == [] and color_at(tab, 860, 530) != quay
  tab.click(bring_back)
  look()
  expect listed(tab) == ["Sketch 1 1 stroke · set by hand"] and waterlines(tab) == [440]
  expect color_at(tab, 860, 530) == quay and not tab.is_visible(bring_back)
}

test "clearing the untouched sample keeps nothing, and leaves the kept sketch alone" {
  tab = open_still_tab()
  tab.click("Empty canal")
  expect not tab.is_visible(bring_back)
  draw_palace(tab)
  for button in ["Empty canal", "Show the sample", "Empty canal"] { tab.click(button) }
  tab.reload()
  tab.click(bring_back)
  expect waterlines(tab) == [421]
}

test "bringing a sketch back swaps it with the one on the sheet, as one step to undo" {
  tab = open_still_canal()
  draw_palace(tab)
  tab.click("Empty canal")
  draw_pole(tab)
  tab.click(bring_back)
  expect waterlines(tab) == [421]
  tab.click("Undo")
  expect waterlines(tab) == [603]
  tab.reload()
  tab.click(bring_back)
  expect waterlines(tab) == [421]
  tab.click(bring_back)
  expect waterlines(tab) == [603]
}
