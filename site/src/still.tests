import test_tabs
import ./rules/color { Color }
import ./rules/tools { Paint }
import ./traveler {
  color_at, color_in, draw_block, draw_quay, is_green, is_like, look, open_calm_canal,
  open_empty_canal, saved_file, saved_picture,
}

with test_tabs

test "the still is a large PNG of the scene and its water, without the guides" {
  set_time_limit(3m)
  tab = open_empty_canal()
  tab.click("Hold the water still")
  empty = saved_file(tab)
  expect empty[1..4] == "PNG".bytes and (empty.be32(16), empty.be32(20)) == (2400, 1500)

  draw_block(tab, "Green", (100, 200), (300, 380))
  drawn = saved_file(tab)
  expect drawn != empty
  tab.click("Waterline")
  expect saved_file(tab) == drawn
  tab.type("Breeze", "100")
  expect saved_file(tab) != drawn
}

test "the still has every object, quay and reflection, as the screen shows them" {
  set_time_limit(3m)
  tab = open_calm_canal()
  draw_quay(tab, (50, 400), (450, 460))
  draw_quay(tab, (900, 600), (1150, 700))
  draw_block(tab, "Blue", (240, 280), (280, 600))
  draw_block(tab, "Gold", (700, 440), (900, 480))
  tab.key_down("shift")
  draw_block(tab, "Green", (100, 200), (300, 380))
  tab.key_up("shift")
  light = each("Morning", "Night")
  tab.click(light)
  look()

  picture = saved_picture(tab)
  expect picture.is_opaque() and color_in(picture, 800, 460) == Paint.gold.color
  if light == "Morning" {
    expect color_in(picture, 150, 300) == Paint.green.color
    expect color_in(picture, 260, 300) == Paint.blue.color
    expect is_green(color_in(picture, 150, 490))
  }

  // Both quays have a bare wall, though a reflection crosses the first.
  expect color_in(picture, 150, 460) == color_in(picture, 1000, 700)

  objects = [(150, 300), (260, 300), (260, 430), (800, 460)]
  reflections = [(150, 490), (260, 650), (800, 500)]
  the_rest = [(150, 460), (1000, 700), (600, 20), (600, 305), (600, 330), (600, 740)]

  // Water is scaled up by another method in the still, so it may be a shade off.
  for (x, y) in objects[..] + reflections + the_rest {
    expect is_like(color_in(picture, x, y), color_at(tab, x, y), 3)
  }
}

test "with no breeze, the still has the water of the light that was chosen" {
  set_time_limit(3m)
  (light, water) = each(
    ("Morning", Color { red: 41, green: 118, blue: 132 }),
    ("Sunset", Color { red: 28, green: 65, blue: 93 }),
    ("Night", Color { red: 16, green: 35, blue: 69 }),
  )

  tab = open_calm_canal()
  tab.click(light)
  expect is_like(color_in(saved_picture(tab), 600, 745), water, 2)
}
