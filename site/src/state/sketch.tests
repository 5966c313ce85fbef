import json
import test_tabs { BrowserTab, css, open_blank_tab, open_tab }
import ../rules/helpers
import ../rules/scene { Scene }
import ../traveler {
  draw_block, drawn_line, hold, listed, open_empty_canal, open_still_canal, waterline,
}

with test_tabs

test "the sketch, a waterline that was set by hand and the weather are there after a reload" {
  tab = open_empty_canal()
  draw_block(tab, "Rose", (100, 200), (400, 380))
  tab.type("Waterline's height", "420")
  tab.click("Night")
  tab.type("Breeze", "10")
  tab.reload()
  expect listed(tab) == ["Sketch 1 1 stroke · set by hand"]
  tab.click("Sketch 1")
  expect waterline(tab) == 420 and tab.value("Breeze") == "10"
  expect tab.attribute("Night", "aria-pressed") == "true"
}

test "a change in another tab ends a sweep here, and can't be undone from here" {
  tab = open_empty_canal()
  draw_block(tab, "Rose", (100, 200), (400, 380))
  other = open_tab("/")
  other.set_frame_rate(1)
  tab.click("Erase")
  hold(tab, [(200, 300)])
  other.click("Empty canal")
  other.click("Undo")
  tab.pointer_up()
  expect listed(tab) == ["Sketch 1 1 stroke · guessed"] and tab.is_disabled("Undo")
}

test "drawing goes on when the browser's storage is full, and is all saved once there's room" {
  tab = open_empty_canal()
  tab.set_storage_full(true)
  draw_block(tab, "Rose", (100, 200), (400, 380))
  draw_block(tab, "Rose", (600, 200), (700, 400))
  expect listed(tab).size == 2
  tab.set_storage_full(false)
  draw_block(tab, "Rose", (900, 200), (1000, 400))
  tab.reload()
  expect listed(tab).size == 3
}

test "a saved scene that breaks the rules is passed over for the sample" {
  tab = open_tab("/")
  tab.store(each(:local, :unsent), "scene", `{"hand_lines": [[1, 400]], "next_id": 1}`)
  tab.reload()
  expect listed(tab).size == 11
}

test "a waterline that's set in another tab outlasts a stroke here, begun before it or after" {
  tab = open_empty_canal()
  draw_block(tab, "Rose", (100, 200), (400, 380))
  draw_block(tab, "Black", (150, 250), (200, 300))
  other = open_tab("/")
  other.set_frame_rate(1)
  other.click("Sketch 1")
  hold(tab, [(250, 250), (300, 300)])
  other.type("Waterline's height", "420")
  tab.pointer_up()
  expect listed(tab) == ["Sketch 1 2 strokes · set by hand"] and not tab.is_visible("Keep it apart")
  draw_block(tab, "Black", (250, 250), (300, 300))
  expect listed(other) == ["Sketch 1 3 strokes · set by hand"] and waterline(other) == 420
}

// No test can kill the browser, so this looks in the one area that Stet brings back after a crash.
test "the sketch is kept where it outlasts a browser that's killed" {
  tab = open_empty_canal()
  draw_block(tab, "Rose", (100, 200), (400, 380))
  restored = open_tab("/", browser: "restarted")
  restored.store(:unsent, "scene", tab.stored(:unsent, "scene"))
  expect listed(restored) == ["Sketch 1 1 stroke · guessed"]
}

test "a sketch that an earlier version of the page kept is opened, and can be changed for good" {
  tab = open_blank_tab()
  var older = Scene()
  older.set_waterline(older.add(helpers.block(100, 200, 400, 380)), :level(420))
  tab.store(:local, "scene", json.encode(older))
  tab.visit("/")
  expect listed(tab) == ["Sketch 1 1 stroke · set by hand"]
  tab.click("Empty canal")
  tab.reload()
  expect listed(tab) == []
}

test "a sketch that was saved alone, before any was kept, is opened and can be kept" {
  tab = open_tab("/")
  var alone = Scene()
  alone.set_waterline(alone.add(helpers.block(100, 200, 400, 380)), :level(420))
  tab.store(:unsent, "scene", json.encode(alone))
  tab.reload()
  expect listed(tab) == ["Sketch 1 1 stroke · set by hand"]
  expect not tab.is_visible("Bring back last sketch")
  tab.click("Empty canal")
  tab.reload()
  tab.click("Bring back last sketch")
  expect listed(tab) == ["Sketch 1 1 stroke · set by hand"]
}

// The page saved this before waterlines could slope. It has a wall, and keeps a palace.
const level_desk = """
  \{"marks":[\{"stroke":\{"kind":"shape","color":\{"red":234,"green":163,"blue":154},"radius":1,
  "points":[\{"x":760,"y":100},\{"x":760,"y":360},\{"x":1200,"y":620},\{"x":1200,"y":0}]},
  "owner":1}],"land":[],"hand_lines":[[1,600]],"names":[],"next_id":2,
  "kept":\{"marks":[\{"stroke":\{"kind":"shape","color":\{"red":234,"green":163,"blue":154},
  "radius":1,"points":[\{"x":100,"y":150},\{"x":450,"y":150},\{"x":450,"y":420},
  \{"x":100,"y":420}]},"owner":1}],"land":[],"hand_lines":[[1,440]],"names":[],"next_id":2},
  "sketch_number":2}
  """

test "sketches from when all waterlines were level open with those that were set by hand" {
  tab = open_tab("/")
  tab.store(:unsent, "scene", level_desk)
  tab.reload()
  tab.click("Waterline")
  expect listed(tab) == ["Sketch 1 1 stroke · set by hand"]
  expect drawn_line(tab) == [(741, 600), (1219, 600)]
  tab.click("Bring back last sketch")
  expect listed(tab) == ["Sketch 1 1 stroke · set by hand"]
  expect drawn_line(tab) == [(81, 440), (469, 440)]
}

// Another tab adds a barge while this one is frozen, and doesn't hear of it.
fn miss_a_save(tab: BrowserTab) {
  stored = json.decode<Desk>(tab.stored(:unsent, "scene") else panic("nothing is saved"))
  var sheet = copy stored.sheet()
  id = sheet.add(helpers.block(900, 600, 1000, 680))
  sheet.rename(id, "Barge")
  sheet.set_waterline(id, :level(700))
  tab.store(:unsent, "scene", json.encode(stored.revised(sheet)), is_heard: false)
}

test "a stroke in a tab that missed another's save adds to that, and doesn't replace it" {
  tab = open_empty_canal()
  miss_a_save(tab)
  draw_block(tab, "Rose", (100, 200), (400, 380))
  tab.reload()
  expect listed(tab) == ["Barge 1 stroke · set by hand", "Sketch 2 1 stroke · guessed"]
}

// Every way of changing the scene, other than a gesture.
type Control =
  | slider
  | add_bend
  | make_level
  | flip
  | duplicate
  | arrow
  | delete
  | overrule
  | undo
  | redo
  | empty_canal
  | bring_back

// A canal in which the control has something to do.
fn open_canal_for(control: Control) -> BrowserTab {
  tab = open_still_canal()
  if control == :bring_back {
    draw_block(tab, "Green", (700, 200), (800, 380))
    tab.click("Empty canal")
  }

  draw_block(tab, "Rose", (100, 200), (400, 380))
  draw_block(tab, "Black", (150, 250), (200, 300))
  if control == :redo { tab.click("Undo") }
  tab
}

// The pointer is left free, since this takes only a finger or a key.
fn use(tab: BrowserTab, control: Control) {
  match control {
    :slider => tab.press_in("Waterline's height", "right")
    :add_bend => tab.tap("Add a bend")
    :make_level => tab.tap("Make level")
    :flip => tab.tap("Flip")
    :duplicate => tab.tap("Copy")
    :arrow => tab.press("down")
    :delete => tab.press("delete")
    :overrule => tab.tap("Keep it apart")
    :undo => tab.press("ctrl+z")
    :redo => tab.press("ctrl+y")
    :empty_canal => tab.tap("Empty canal")
    :bring_back => tab.tap("Bring back last sketch")
  }
}

test "nothing that's done in this tab wipes out a save that it hasn't shown" {
  set_time_limit(3m)
  control = each(Control.all)
  tab = open_canal_for(control)
  miss_a_save(tab)
  use(tab, control)
  expect listed(tab).has("Barge 1 stroke · set by hand") and tab.is_disabled("Undo")
  tab.reload()
  expect listed(tab).has("Barge 1 stroke · set by hand")
}

test "a run of nudges that meets a missed save can be undone back to that save" {
  tab = open_canal_for(:arrow)
  miss_a_save(tab)
  for _ in 0..3 { tab.press("down") }
  expect waterline(tab) == 401
  tab.click("Undo")
  expect waterline(tab) == 381 and listed(tab).size == 2
}

test "a stroke that was begun before a missed save is given up, with the offer to overrule it" {
  tab = open_empty_canal()
  draw_block(tab, "Rose", (100, 200), (400, 380))
  hold(tab, [(150, 250), (200, 300)])
  miss_a_save(tab)
  tab.pointer_up()
  expect not tab.is_visible("Keep it apart") and tab.is_disabled("Undo")
  tab.reload()
  expect listed(tab) == ["Barge 1 stroke · set by hand", "Sketch 1 1 stroke · guessed"]
}

test "a hand that brushes the slider doesn't cost the stroke that's being drawn" {
  tab = open_still_canal()
  draw_block(tab, "Rose", (100, 200), (400, 380))
  hold(tab, [(600, 400), (700, 500)])
  tab.tap("Waterline's height")
  tab.pointer_up()
  expect listed(tab) == ["Sketch 2 1 stroke · guessed", "Sketch 1 1 stroke · guessed"]
}

// Undo is left out, since it means to give up the gesture.
test "in the middle of a stroke, no control changes the scene or costs that stroke" {
  set_time_limit(3m)
  control = each(Control.all.filter(it => it != :undo))
  tab = open_canal_for(control)
  (before, row) = (listed(tab), waterline(tab))
  hold(tab, [(600, 400), (700, 500)])
  use(tab, control)
  expect listed(tab) == before and waterline(tab) == row
  tab.pointer_up()
  expect listed(tab) == ["Sketch 2 1 stroke · guessed"] + before
}
