// Every way of changing the scene other than a gesture, for tests that have to try each one.
import test_tabs { BrowserTab }
import ./traveler { draw_block, open_still_canal }

pub type Control =
  | slider
  | add_bend
  | make_level
  | flip
  | duplicate
  | arrow
  | delete
  | overrule
  | undo
  | redo
  | empty_canal
  | bring_back

// A canal in which the control has something to do.
pub fn open_canal_for(control: Control) -> BrowserTab {
  tab = open_still_canal()
  if control == :bring_back {
    draw_block(tab, "Green", (700, 200), (800, 380))
    tab.click("Empty canal")
  }

  draw_block(tab, "Rose", (100, 200), (400, 380))
  draw_block(tab, "Black", (150, 250), (200, 300))
  if control == :redo { tab.click("Undo") }
  tab
}

// The pointer is left free, since this takes only a finger or a key.
pub fn use(tab: BrowserTab, control: Control) {
  match control {
    :slider => tab.press_in("Waterline's height", "right")
    :add_bend => tab.tap("Add a bend")
    :make_level => tab.tap("Make level")
    :flip => tab.tap("Flip")
    :duplicate => tab.tap("Copy")
    :arrow => tab.press("down")
    :delete => tab.press("delete")
    :overrule => tab.tap("Keep it apart")
    :undo => tab.press("ctrl+z")
    :redo => tab.press("ctrl+y")
    :empty_canal => tab.tap("Empty canal")
    :bring_back => tab.tap("Bring back last sketch")
  }
}
