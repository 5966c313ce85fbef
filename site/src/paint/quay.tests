import test_tabs { BrowserTab }
import ../png { Picture }
import ../rules/geometry { Bounds }
import ../traveler { drag, draw_block, draw_quay, open_still_canal, saved_picture }

with test_tabs

// A quay, a jetty that's one straight line, a loop that goes round twice, and a bank in the corner.
fn draw_land(tab: BrowserTab) {
  draw_quay(tab, (50, 400), (250, 460))
  drag(tab, "Land", [(300, 500), (500, 500)])
  drag(tab, "Land", [(600, 420), (800, 420), (800, 560), (600, 560)].repeat(2))
  draw_quay(tab, (1000, 580), (1200, 750))
}

// A rectangle in each, which is within a pixel of its top and bottom, and inside its round corners.
const ashore = [
  Bounds { left: 49, top: 395, right: 251, bottom: 465 },
  Bounds { left: 300, top: 495, right: 500, bottom: 505 },
  Bounds { left: 599, top: 415, right: 801, bottom: 565 },
  Bounds { left: 999, top: 575, right: 1200, bottom: 750 },
]

// A wall across the sheet with a string of lamps, whose reflections reach all the land.
fn draw_town(tab: BrowserTab) {
  draw_block(tab, "Green", (20, 20), (1180, 370))
  drag(tab, "Lamp", [(60, 200), (1180, 200)])
}

// How many pixels of an area of the sheet aren't the same in two stills.
fn differences(a: Picture, b: Picture, area: Bounds) -> Int {
  var count = 0
  for y in 2 * area.top..2 * area.bottom {
    for x in 2 * area.left..2 * area.right {
      if a.color_at(x, y) != b.color_at(x, y) { count += 1 }
    }
  }

  count
}

test "in the strongest breeze, not one pixel of any quay is changed by what's reflected round it" {
  set_time_limit(3m)
  tab = open_still_canal()
  tab.type("Breeze", "100")
  draw_land(tab)
  bare = png.decode(saved_picture(tab))
  draw_town(tab)
  built = png.decode(saved_picture(tab))
  for area in ashore {
    expect differences(bare, built, area) == 0
    expect differences(bare, built, Bounds { ..area, top: area.top - 12, bottom: area.top - 2 }) > 0
  }
}

test "marking land changes no water beyond its edge" {
  set_time_limit(3m)
  tab = open_still_canal()
  draw_town(tab)
  open = png.decode(saved_picture(tab))
  draw_land(tab)
  marked = png.decode(saved_picture(tab))
  sheet = Bounds { left: 0, top: 0, right: width, bottom: height }
  near_land = ashore.map(area => area.grown(9)).map(area => {
    Bounds { ..area, right: min(area.right, width), bottom: min(area.bottom, height) }
  })

  expect differences(open, marked, sheet) == near_land.sum(area => differences(open, marked, area))
  expect near_land.all(area => differences(open, marked, area) > 0)
}
