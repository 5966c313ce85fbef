import test_tabs { css }
import ./rules/color
import ./rules/tools { Paint }
import ./traveler {
  color_at, color_in, drag, draw_block, draw_palace, draw_pole, hold, is_reflection_of, listed,
  look, open_calm_canal, open_empty_canal, open_still_canal, saved_picture,
}

with test_tabs

const quay_wall = color.rgb(0x6d5a55)

test "the first scene in README.md comes out as it says" {
  set_time_limit(3m)
  tab = open_calm_canal()
  draw_palace(tab)
  expect listed(tab) == ["Sketch 1 1 stroke · guessed"]
  draw_pole(tab)
  expect tab.is_visible("That mark stands apart from Sketch 1.")
  tab.click("Gold")
  drag(tab, "Lamp", [(250, 350)])
  expect tab.is_visible("That mark joined Sketch 2.")
  expect listed(tab) == ["Sketch 2 2 strokes · guessed", "Sketch 1 1 stroke · guessed"]

  // The palace is reflected from its own foot, and the pole and its lamp from further down.
  picture = saved_picture(tab)
  expect is_reflection_of(Paint.rose.color, color_in(picture, 350, 440))
  expect color_in(picture, 250, 590) == Paint.walnut.color
  expect color_in(picture, 250, 720).red > Int(color_in(picture, 600, 720).red) + 100
}

test "a line, a shape and a block are drawn where the pointer went, in the chosen color" {
  tab = open_empty_canal()
  drag(tab, "Pen", [(100, 100), (300, 100), (300, 200)])
  tab.type("Any color", "#123456")
  drag(tab, "Shape", [(500, 100), (700, 100), (700, 200)])
  draw_block(tab, "Green", (1000, 200), (900, 100))
  look()
  expect color_at(tab, 200, 100) == Paint.red.color and color_at(tab, 280, 120) != Paint.red.color
  expect color_at(tab, 680, 120) == color.rgb(0x123456)
  expect color_at(tab, 910, 190) == Paint.green.color
}

test "a broad nib draws wider than a medium one" {
  tab = open_empty_canal()
  drag(tab, "Pen", [(100, 100), (300, 100)])
  tab.click("Broad")
  drag(tab, "Pen", [(100, 200), (300, 200)])
  look()
  expect color_at(tab, 200, 105) != Paint.red.color and color_at(tab, 200, 205) == Paint.red.color
}

test "a stroke shows while it's drawn, and goes if the touch is interrupted" {
  tab = open_empty_canal()
  tab.finger_down(css(".surface"), 100.0, 100.0)
  tab.finger_move(css(".surface"), 300.0, 100.0)
  look()
  expect color_at(tab, 200, 100) == Paint.red.color
  tab.cancel_touch()
  look()
  expect color_at(tab, 200, 100) != Paint.red.color
}

test "a quay shows while it's drawn and once it's finished, and goes when it's erased" {
  tab = open_still_canal()
  look()
  water = color_at(tab, 200, 600)
  tab.click("Land")
  hold(tab, [(100, 500), (300, 500), (300, 600), (100, 600)])
  look()
  expect color_at(tab, 200, 600) == quay_wall
  tab.pointer_up()
  look()
  expect color_at(tab, 200, 600) == quay_wall
  drag(tab, "Erase", [(200, 550)])
  look()
  expect color_at(tab, 200, 600) == water
}

test "a second finger neither draws nor ends the first one's stroke" {
  tab = open_empty_canal()
  tab.finger_down(css(".surface"), 100.0, 100.0)
  tab.finger_down(css(".surface"), 100.0, 200.0, finger: 2)
  tab.finger_move(css(".surface"), 300.0, 200.0, finger: 2)
  tab.finger_up(finger: 2)
  tab.finger_move(css(".surface"), 300.0, 100.0)
  tab.finger_up()
  look()
  expect color_at(tab, 200, 100) == Paint.red.color and color_at(tab, 200, 200) != Paint.red.color
}

test "dragging moves the nearest object under the pointer, which is then in front or behind" {
  tab = open_empty_canal()
  draw_block(tab, "Green", (100, 300), (300, 500))
  draw_block(tab, "Blue", (500, 400), (600, 450))
  drag(tab, "Move", [(550, 425), (200, 525)])
  drag(tab, "Move", [(200, 525), (200, 495)])
  look()
  expect color_at(tab, 200, 480) == Paint.blue.color and color_at(tab, 550, 425) != Paint.blue.color
  drag(tab, "Move", [(200, 480), (300, 430)])
  look()
  expect color_at(tab, 280, 440) == Paint.green.color
    and color_at(tab, 320, 440) == Paint.blue.color
}

test "the page fits a phone, and a finger draws in the right place there" {
  tab = open_empty_canal()
  tab.resize(360, 740)
  expect not tab.overflows_horizontally(css("html"))
  tab.click("Block")
  tab.finger_down(css(".surface"), 900.0, 100.0)
  tab.finger_move(css(".surface"), 1100.0, 200.0)
  tab.finger_up()
  look()
  expect color_at(tab, 1080, 180) == Paint.red.color and color_at(tab, 880, 180) != Paint.red.color
}

test "random clicks, keys and reloads never break the page" {
  set_time_limit(3m)
  tab = open_empty_canal()
  tab.click("Hold the water still")
  tab.click("Show the sample")
  tab.run_random_steps(30)
  expect tab.is_visible("Canal Reflection Pen")
}

test "the tools are in the window on a small laptop" {
  tab = open_empty_canal()
  tab.resize(1366, 650)
  tools = tab.bounding_box(css(".toolbar"))
  expect tools.y + tools.height <= 650.0
}
