import test_tabs { BrowserTab, open_blank_tab, wait }
import ./rules/color { Color, rgb }
import ./rules/tools { Paint }
import ./water/light { Light }
import ./traveler {
  color_at, drag, draw_block, draw_quay, hold, is_like, look, open_calm_canal, open_empty_canal,
  open_still_canal, open_windless_canal, point_at,
}

with test_tabs

fn some_water(tab: BrowserTab) -> List<Color> { [500, 560, 620].map(y => color_at(tab, 600, y)) }

fn is_moving(tab: BrowserTab) -> Bool {
  look()
  before = some_water(tab)
  wait(500ms)
  some_water(tab) != before
}

test "the water ripples until it's held still, and drawing still shows then" {
  tab = open_empty_canal()
  expect is_moving(tab)
  tab.click("Hold the water still")
  expect not is_moving(tab)
  draw_block(tab, "Green", (100, 200), (300, 380))
  look()
  expect color_at(tab, 200, 300) == Paint.green.color
  tab.click("Let the water move")
  expect is_moving(tab)
}

test "the water starts still for someone who has asked for less motion" {
  tab = open_blank_tab()
  tab.set_reduced_motion(true)
  tab.visit("/")
  expect tab.is_visible("Let the water move") and not is_moving(tab)
}

test "with no breeze the water is glass, until a boat is dragged and its wake arrives" {
  tab = open_windless_canal()
  draw_block(tab, "Black", (100, 540), (260, 570))
  expect not is_moving(tab)
  drag(tab, "Move", [(180, 555), (220, 555), (260, 555), (300, 555)])
  wait(1500ms)
  expect is_moving(tab)
}

test "the wake starts while the boat is still being dragged" {
  tab = open_windless_canal()
  draw_block(tab, "Black", (100, 540), (260, 570))
  tab.click("Move")
  hold(tab, [(180, 555)])
  look()
  point_at(tab, 300, 555)
  wait(1500ms)
  expect is_moving(tab)
}

test "a wake doesn't reach water that land has cut off" {
  tab = open_windless_canal()
  draw_quay(tab, (1000, 350), (1100, 380))
  drag(tab, "Land", [(470, 280), (520, 280), (520, 760), (470, 760)])
  draw_quay(tab, (1000, 700), (1100, 730))
  draw_block(tab, "Black", (100, 540), (260, 570))
  look()
  drag(tab, "Move", [(180, 555), (220, 555), (260, 555), (300, 555)])
  wait(1500ms)
  expect not is_moving(tab)
}

test "night darkens the sky and the paint, but gold stays lit" {
  tab = open_empty_canal()
  draw_block(tab, "Ivory", (100, 200), (300, 380))
  draw_block(tab, "Gold", (150, 250), (200, 300))
  look()
  expect color_at(tab, 250, 420).red > 128
  tab.click("Night")
  look()
  expect color_at(tab, 600, 100).red < 60 and color_at(tab, 250, 300).red < 128
  expect color_at(tab, 250, 420).red < 128
  expect color_at(tab, 175, 275) == Paint.gold.color
}

test "water that starts still has the breeze that was kept, even if that's none" {
  tab = open_still_canal()
  look()
  tab.type("Breeze", "0")
  look()
  glass = some_water(tab)
  tab.reload()
  look()
  expect some_water(tab) == glass
}

// Calm water on the rows 320, 480, 600 and 745, which were worked out apart from the page.
table calm_water(light: Light) -> List<u32> {
  :morning => [0xd5d9c8, 0x6aa3ae, 0x458999, 0x297684]
  :sunset  => [0xd9b88f, 0x786575, 0x3f4f69, 0x1c415d]
  :night   => [0x4c5990, 0x1b2f5c, 0x14264c, 0x102345]
}

fn expect_water_of(tab: BrowserTab, light: Light) {
  look()
  for i, y in [320, 480, 600, 745] {
    is_its_own = is_like(color_at(tab, 600, y), rgb(calm_water(light)[i]), 2)
    expect (light, y, is_its_own) == (light, y, true)
  }
}

test "each light has its own water from the horizon down, on opening and after any other light" {
  set_time_limit(3m)
  tab = open_calm_canal()
  for first in Light.all {
    tab.click(first.label)
    tab.reload()
    expect_water_of(tab, first)
    for second in Light.all.filter(it => it != first) {
      for light in [second, first] {
        tab.click(light.label)
        expect_water_of(tab, light)
      }
    }
  }
}
