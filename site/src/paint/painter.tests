import test_tabs { BrowserTab }
import ../rules/color { Color }
import ../traveler {
  color_at, drag, draw_block, draw_quay, look, open_still_canal, open_still_tab, saved_file,
}

with test_tabs

type Change =
  | add_to_object
  | move_in_front
  | set_waterline
  | bend_waterline
  | flip_object
  | copy_object
  | erase_stroke
  | remove_object
  | mark_land
  | erase_land
  | undo_land
  | change_light
  | raise_breeze
  | drop_breeze

fn make(tab: BrowserTab, change: Change) {
  match change {
    :add_to_object => draw_block(tab, "Ivory", (120, 220), (160, 260))
    :move_in_front => drag(tab, "Move", [(250, 300), (450, 420)])
    :set_waterline => drag(tab, "Waterline", [(450, 440), (450, 560)])
    :bend_waterline => drag(tab, "Waterline", [(600, 561), (620, 520)])
    :flip_object => tab.click("Flip")
    :copy_object => tab.click("Copy")
    :erase_stroke => drag(tab, "Erase", [(340, 360)])
    :remove_object => {
      tab.click("Sketch 2")
      tab.click("Remove")
    }
    :mark_land => draw_quay(tab, (300, 540), (500, 580))
    :erase_land => drag(tab, "Erase", [(400, 560)])
    :undo_land => tab.click("Undo")
    :change_light => tab.click("Night")
    :raise_breeze => tab.type("Breeze", "100")
    :drop_breeze => tab.type("Breeze", "0")
  }
}

// The painter keeps its layers, each object's reflection, the land's mask and the breeze from frame
// to frame.
test "after each kind of change, the picture is the one that a newly opened page paints" {
  set_time_limit(8m)
  tab = open_still_canal()
  draw_block(tab, "Green", (100, 200), (300, 380))
  draw_block(tab, "Red", (400, 340), (600, 440))
  draw_quay(tab, (700, 600), (800, 650))
  var before = saved_file(tab)
  for change in Change.all {
    make(tab, change)
    after = saved_file(tab)
    expect (change, after == before) == (change, false)
    expect (change, after == as_newly_opened()) == (change, true)
    before = after
  }
}

fn as_newly_opened() -> List<u8> {
  tab = open_still_tab()
  picture = saved_file(tab)
  tab.close()
  picture
}

// One line across the clouds.
fn some_sky(tab: BrowserTab) -> List<Color> {
  look()
  List.filled_by(30, i => color_at(tab, 20 + 40 * i, 20 + 9 * i))
}

test "a window that's made larger shows the sky as sharp as one that opened at that size" {
  tab = open_still_canal()
  tab.resize(400, 800)
  tab.reload()
  look()
  tab.resize(1280, 800)
  enlarged = some_sky(tab)
  tab.reload()
  expect enlarged == some_sky(tab)
}
