import test_tabs { BrowserTab }
import ../png { Picture }
import ../rules/geometry { Bounds }
import ../traveler {
  color_at, drag, draw_block, draw_quay, is_reflection_of, look, open_calm_canal, open_still_canal,
  reflects, saved_picture,
}

with test_tabs

// A quay, a jetty that's one straight line, a loop that goes round twice, and a bank in the corner.
fn draw_land(tab: BrowserTab) {
  draw_quay(tab, (50, 400), (250, 460))
  drag(tab, "Land", [(300, 500), (500, 500)])
  drag(tab, "Land", [(600, 420), (800, 420), (800, 560), (600, 560)].repeat(2))
  draw_quay(tab, (1000, 580), (1200, 750))
}

// A rectangle in each, which is within a pixel of its top and bottom, and inside its round corners.
const ashore = [
  Bounds { left: 49, top: 395, right: 251, bottom: 465 },
  Bounds { left: 300, top: 495, right: 500, bottom: 505 },
  Bounds { left: 599, top: 415, right: 801, bottom: 565 },
  Bounds { left: 999, top: 575, right: 1200, bottom: 750 },
]

// A wall across the sheet with a string of lamps, whose reflections reach all the land.
fn draw_town(tab: BrowserTab) {
  draw_block(tab, "Green", (20, 20), (1180, 370))
  drag(tab, "Lamp", [(60, 200), (1180, 200)])
}

// How many pixels aren't the same in two saved pictures, over an area of the sheet. This looks at
// all of them, where `color_in` would see one in four.
fn differences(a: Picture, b: Picture, area: Bounds) -> Int {
  var count = 0
  for y in 2 * area.top..2 * area.bottom {
    for x in 2 * area.left..2 * area.right {
      if a.color_at(x, y) != b.color_at(x, y) { count += 1 }
    }
  }

  count
}

test "in the strongest breeze, not one pixel of any quay is changed by what's reflected round it" {
  set_time_limit(3m)
  tab = open_still_canal()
  tab.type("Breeze", "100")
  draw_land(tab)
  bare = saved_picture(tab)
  draw_town(tab)
  built = saved_picture(tab)
  for area in ashore {
    expect differences(bare, built, area) == 0
    expect differences(bare, built, Bounds { ..area, top: area.top - 12, bottom: area.top - 2 }) > 0
  }
}

test "marking land changes no water beyond its edge, but for its wall's reflection just below" {
  set_time_limit(3m)
  tab = open_still_canal()
  draw_town(tab)
  open = saved_picture(tab)
  draw_land(tab)
  marked = saved_picture(tab)
  sheet = Bounds { left: 0, top: 0, right: width, bottom: height }
  near_land = ashore.map(area => area.grown(9)).map(area => {
    // These walls are at most 11 rows high.
    Bounds { ..area, right: min(area.right, width), bottom: min(area.bottom + 11, height) }
  })

  expect differences(open, marked, sheet) == near_land.sum(area => differences(open, marked, area))
  expect near_land.all(area => differences(open, marked, area) > 0)
}

fn reflects_wall(tab: BrowserTab, x: Int, y: Int) -> Bool {
  is_reflection_of(wall, color_at(tab, x, y))
}

test "a quay's wall is reflected over what stands farther off, and nothing is on the quay" {
  tab = open_calm_canal()
  draw_quay(tab, (650, 380), (1150, 470))
  look()
  spots = [(700, 420), (850, 410), (850, 450), (850, 472), (1100, 474)]
  bare = spots.map(((x, y)) => color_at(tab, x, y))
  draw_block(tab, "Green", (750, 200), (950, 400))
  look()
  expect reflects_wall(tab, 700, 480) and reflects_wall(tab, 850, 480)
  expect color_at(tab, 700, 488) == color_at(tab, 300, 488)
  for y in [488, 520] { expect reflects(tab, :green, 850, y) }

  tab.type("Breeze", "100")
  look()
  expect spots.map(((x, y)) => color_at(tab, x, y)) == bare
}

test "a sloping quay and a jetty below it each reflect their walls, under what's nearer" {
  tab = open_calm_canal()
  draw_block(tab, "Ivory", (50, 0), (650, 360))
  drag(tab, "Land", [(100, 380), (600, 380), (600, 400), (100, 600)])
  drag(tab, "Land", [(300, 650), (600, 650)])
  look()

  // The quay's edge is on row 566 at column 200, and on row 446 at column 500.
  expect [572, 582].map(y => reflects_wall(tab, 200, y)) == [true, false]
  expect [451, 460, 640, 661, 672].map(y => reflects_wall(tab, 500, y))
    == [true, false, false, true, false]

  // The boat's line is on row 511, which is nearer than the quay's edge only to the right of 338.
  tab.key_down("shift")
  draw_block(tab, "Blue", (250, 440), (450, 510))
  look()
  expect reflects_wall(tab, 300, 532) and reflects(tab, :blue, 345, 515)
}

test "two quays that overlap have one wall, which is reflected in the light of the day" {
  tab = open_calm_canal()
  draw_quay(tab, (100, 400), (300, 500))
  draw_quay(tab, (200, 450), (400, 550))
  look()
  expect reflects_wall(tab, 150, 511) and reflects_wall(tab, 250, 561)
  tab.click("Night")
  look()
  expect color_at(tab, 250, 561).red < 45 and color_at(tab, 250, 561) != color_at(tab, 600, 561)
}

test "a boat that's moored on a quay's very edge is reflected over its wall" {
  tab = open_calm_canal()
  draw_block(tab, "Blue", (250, 440), (450, 475))
  draw_quay(tab, (100, 380), (600, 470))
  look()
  expect reflects(tab, :blue, 300, 480)
  tab.press("escape")
  tab.click("Sketch 1")
  tab.type("Waterline's height", "475")
  look()
  expect reflects_wall(tab, 300, 480)
}
