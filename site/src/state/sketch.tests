import json
import test_tabs { open_blank_tab, open_tab }
import ../rules/helpers
import ../rules/scene { Scene }
import ../traveler { draw_block, drawn_line, listed, open_empty_canal, waterline }

with test_tabs

// Saving.

test "the sketch, a waterline that was set by hand and the weather are there after a reload" {
  tab = open_empty_canal()
  draw_block(tab, "Rose", (100, 200), (400, 380))
  tab.type("Waterline's height", "420")
  tab.click("Night")
  tab.type("Breeze", "10")
  tab.reload()
  expect listed(tab) == ["Sketch 1 1 stroke · set by hand"]
  tab.click("Sketch 1")
  expect waterline(tab) == 420 and tab.value("Breeze") == "10"
  expect tab.attribute("Night", "aria-pressed") == "true"
}

// No test can kill the browser, so this looks in the one area that Stet brings back after a crash.
test "the sketch is saved where it outlasts a browser that's killed" {
  tab = open_empty_canal()
  draw_block(tab, "Rose", (100, 200), (400, 380))
  restored = open_tab("/", browser: "restarted")
  restored.store(:unsent, "scene", tab.stored(:unsent, "scene"))
  expect listed(restored) == ["Sketch 1 1 stroke · guessed"]
}

test "drawing goes on when the browser's storage is full, and is all saved once there's room" {
  tab = open_empty_canal()
  tab.set_storage_full(true)
  draw_block(tab, "Rose", (100, 200), (400, 380))
  draw_block(tab, "Rose", (600, 200), (700, 400))
  expect listed(tab).size == 2
  tab.set_storage_full(false)
  draw_block(tab, "Rose", (900, 200), (1000, 400))
  tab.reload()
  expect listed(tab).size == 3
}

test "a saved scene that breaks the rules is passed over for the sample" {
  tab = open_tab("/")
  tab.store(each(:local, :unsent), "scene", `{"hand_lines": [[1, 400]], "next_id": 1}`)
  tab.reload()
  expect listed(tab).size == 11
}

// Sketches that an older page saved.

test "a sketch that an earlier version of the page saved is opened, and can be changed for good" {
  tab = open_blank_tab()
  var older = Scene()
  older.set_waterline(older.add(helpers.block(100, 200, 400, 380)), :level(420))
  tab.store(:local, "scene", json.encode(older))
  tab.visit("/")
  expect listed(tab) == ["Sketch 1 1 stroke · set by hand"]
  tab.click("Empty canal")
  tab.reload()
  expect listed(tab) == []
}

test "a sketch that was saved alone, before any was kept, is opened and can be kept" {
  tab = open_tab("/")
  var alone = Scene()
  alone.set_waterline(alone.add(helpers.block(100, 200, 400, 380)), :level(420))
  tab.store(:unsent, "scene", json.encode(alone))
  tab.reload()
  expect listed(tab) == ["Sketch 1 1 stroke · set by hand"]
  expect not tab.is_visible("Bring back last sketch")
  tab.click("Empty canal")
  tab.reload()
  tab.click("Bring back last sketch")
  expect listed(tab) == ["Sketch 1 1 stroke · set by hand"]
}

// The page saved this before waterlines could slope. It has a wall, and keeps a palace.
const level_desk = """
  \{"marks":[\{"stroke":\{"kind":"shape","color":\{"red":234,"green":163,"blue":154},"radius":1,
  "points":[\{"x":760,"y":100},\{"x":760,"y":360},\{"x":1200,"y":620},\{"x":1200,"y":0}]},
  "owner":1}],"land":[],"hand_lines":[[1,600]],"names":[],"next_id":2,
  "kept":\{"marks":[\{"stroke":\{"kind":"shape","color":\{"red":234,"green":163,"blue":154},
  "radius":1,"points":[\{"x":100,"y":150},\{"x":450,"y":150},\{"x":450,"y":420},
  \{"x":100,"y":420}]},"owner":1}],"land":[],"hand_lines":[[1,440]],"names":[],"next_id":2},
  "sketch_number":2}
  """

test "sketches from when all waterlines were level open with those that were set by hand" {
  tab = open_tab("/")
  tab.store(:unsent, "scene", level_desk)
  tab.reload()
  tab.click("Waterline")
  expect listed(tab) == ["Sketch 1 1 stroke · set by hand"]
  expect drawn_line(tab) == [(741, 600), (1219, 600)]
  tab.click("Bring back last sketch")
  expect listed(tab) == ["Sketch 1 1 stroke · set by hand"]
  expect drawn_line(tab) == [(81, 440), (469, 440)]
}
