// Page tests of Flip.
import test_tabs { BrowserTab, wait }
import ./rules/tools { Paint }
import ./traveler {
  color_at, color_in, drag, draw_block, draw_palace, draw_wall, is_like, is_reflection_of, knots,
  listed, look, open_calm_canal, reflects, saved_picture, selected, stored, water_near, waterlines,
}

with test_tabs

fn open_wall_with_window() -> BrowserTab {
  tab = open_calm_canal()
  draw_wall(tab)
  draw_block(tab, "Blue", (1080, 300), (1140, 400))
  tab
}

test "a flipped wall keeps its name and its window, on the screen and in the saved picture" {
  set_time_limit(3m)
  tab = open_wall_with_window()
  tab.click("Flip")
  expect listed(tab) == ["Sketch 1 2 strokes · guessed"] and selected(tab) == ["Sketch 1"]
  expect knots(tab) == [(760, 621), (1200, 361)]

  // This offer would have gone back to the sketch as it was before the flip.
  expect not tab.is_visible("Keep it apart")

  picture = saved_picture(tab)
  for (x, y, paint) in [(850, 350, Paint.blue), (1110, 350, :terracotta), (800, 400, :terracotta)] {
    expect color_at(tab, x, y) == paint.color and color_in(picture, x, y) == paint.color
  }

  expect reflects(tab, :terracotta, 1160, 400)
  expect is_reflection_of(Paint.terracotta.color, color_in(picture, 1160, 400))
}

test "a second flip gives back exactly the sketch, and each is a step that's saved" {
  tab = open_wall_with_window()
  before = stored(tab)
  tab.click("Flip")
  flipped = stored(tab)
  tab.click("Flip")
  expect stored(tab) == before and flipped != before
  tab.click("Undo")
  tab.reload()
  tab.click("Sketch 1")
  look()
  expect stored(tab) == flipped and knots(tab) == [(760, 621), (1200, 361)]
  expect color_at(tab, 850, 350) == Paint.blue.color
}

test "a flip that brings two objects to touch doesn't join them" {
  tab = open_calm_canal()
  tab.click("Black")
  drag(tab, "Pen", [(300, 500), (300, 400), (400, 400)])
  tab.click("Walnut")
  drag(tab, "Pen", [(400, 450), (400, 600)])
  for button in ["Sketch 1", "Flip"] { tab.click(button) }
  look()
  expect color_at(tab, 400, 425) == Paint.black.color
  expect color_at(tab, 400, 470) == Paint.walnut.color
  expect waterlines(tab) == [603, 503]
}

fn draw_lamp_post(tab: BrowserTab) {
  tab.click("Black")
  drag(tab, "Pen", [(600, 500), (600, 380), (680, 380)])
  tab.click("Gold")
  drag(tab, "Lamp", [(680, 390)])
}

test "a flipped lamp takes its streak along" {
  tab = open_calm_canal()
  draw_lamp_post(tab)
  look()
  (lamp, streak) = (color_at(tab, 680, 390), color_at(tab, 680, 540))
  expect Int(streak.red) - color_at(tab, 300, 540).red > 100 and reflects(tab, :black, 600, 540)
  tab.click("Flip")
  look()
  expect listed(tab) == ["Sketch 1 2 strokes · guessed"]
  expect color_at(tab, 680, 450) == Paint.black.color and color_at(tab, 600, 390) == lamp
  expect is_like(color_at(tab, 600, 540), streak, 12) and reflects(tab, :black, 680, 540)
}

test "a line that was set by hand turns over too, and the reflection with it" {
  tab = open_calm_canal()
  draw_palace(tab)
  drag(tab, "Waterline", [(450, 421), (400, 361)])
  look()
  rows = [340, 380, 400, 440, 560, 620, 660, 720]
  before = [130, 380].map(x => rows.map(y => color_at(tab, x, y)))
  tab.click("Flip")
  look()
  expect listed(tab) == ["Sketch 1 1 stroke · set by hand"]
  expect knots(tab) == [(150, 361), (450, 421)]
  expect [420, 170].map(x => rows.map(y => color_at(tab, x, y))) == before
  expect before[0] != before[1]
}

test "flipping a plain block leaves nothing to undo" {
  tab = open_calm_canal()
  draw_palace(tab)
  for button in ["Flip", "Undo"] { tab.click(button) }
  expect listed(tab) == []
}

// The lamp is broader than its post, so the middle of the ink isn't where it was.
test "a flip makes no wake, and nor does undoing it" {
  tab = open_calm_canal()
  draw_lamp_post(tab)
  tab.click("Let the water move")
  look()
  glass = water_near(tab, 540, 503)
  for button in ["Flip", "Undo"] {
    tab.click(button)
    wait(1s)
    expect water_near(tab, 540, 503) == glass
  }

  tab.press("right")
  wait(1s)
  expect water_near(tab, 540, 503) != glass
}
