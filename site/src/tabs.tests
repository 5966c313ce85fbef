// Page tests of changes that another tab makes, whether or not this one hears of them.
import json
import test_tabs { BrowserTab, open_tab }
import ./rules/desk { Desk }
import ./rules/helpers
import ./controls { Control, open_canal_for, use }
import ./traveler { draw_block, hold, listed, open_empty_canal, stored, waterline }

with test_tabs

test "a change in another tab ends a sweep here, and can't be undone from here" {
  tab = open_empty_canal()
  draw_block(tab, "Rose", (100, 200), (400, 380))
  other = open_tab("/")
  other.set_frame_rate(1)
  tab.click("Erase")
  hold(tab, [(200, 300)])
  other.click("Empty canal")
  other.click("Undo")
  tab.pointer_up()
  expect listed(tab) == ["Sketch 1 1 stroke · guessed"] and tab.is_disabled("Undo")
}

test "a waterline that's set in another tab outlasts a stroke here, begun before it or after" {
  tab = open_empty_canal()
  draw_block(tab, "Rose", (100, 200), (400, 380))
  draw_block(tab, "Black", (150, 250), (200, 300))
  other = open_tab("/")
  other.set_frame_rate(1)
  other.click("Sketch 1")
  hold(tab, [(250, 250), (300, 300)])
  other.type("Waterline's height", "420")
  tab.pointer_up()
  expect listed(tab) == ["Sketch 1 2 strokes · set by hand"] and not tab.is_visible("Keep it apart")
  draw_block(tab, "Black", (250, 250), (300, 300))
  expect listed(other) == ["Sketch 1 3 strokes · set by hand"] and waterline(other) == 420
}

// Another tab adds a barge while this one is frozen, and doesn't hear of it.
fn miss_a_save(tab: BrowserTab) {
  desk = json.decode<Desk>(stored(tab))
  var sheet = copy desk.sheet()
  id = sheet.add(helpers.block(900, 600, 1000, 680))
  sheet.rename(id, "Barge")
  sheet.set_waterline(id, :level(700))
  tab.store(:unsent, "scene", json.encode(desk.revised(sheet)), is_heard: false)
}

test "a stroke in a tab that missed another's save adds to that, and doesn't replace it" {
  tab = open_empty_canal()
  miss_a_save(tab)
  draw_block(tab, "Rose", (100, 200), (400, 380))
  tab.reload()
  expect listed(tab) == ["Barge 1 stroke · set by hand", "Sketch 2 1 stroke · guessed"]
}

test "a stroke that was begun before a missed save is given up, with the offer to overrule it" {
  tab = open_empty_canal()
  draw_block(tab, "Rose", (100, 200), (400, 380))
  hold(tab, [(150, 250), (200, 300)])
  miss_a_save(tab)
  tab.pointer_up()
  expect not tab.is_visible("Keep it apart") and tab.is_disabled("Undo")
  tab.reload()
  expect listed(tab) == ["Barge 1 stroke · set by hand", "Sketch 1 1 stroke · guessed"]
}

test "nothing that's done in this tab wipes out a save that it hasn't shown" {
  set_time_limit(3m)
  control = each(Control.all)
  tab = open_canal_for(control)
  miss_a_save(tab)
  use(tab, control)
  expect listed(tab).has("Barge 1 stroke · set by hand") and tab.is_disabled("Undo")
  tab.reload()
  expect listed(tab).has("Barge 1 stroke · set by hand")
}

test "a run of nudges that meets a missed save can be undone back to that save" {
  tab = open_canal_for(:arrow)
  miss_a_save(tab)
  for _ in 0..3 { tab.press("down") }
  expect waterline(tab) == 401
  tab.click("Undo")
  expect waterline(tab) == 381 and listed(tab).size == 2
}
