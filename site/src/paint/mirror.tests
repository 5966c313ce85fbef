import test_tabs { BrowserTab }
import ../rules/color { Color }
import ../rules/tools { Paint }
import ../traveler {
  color_at, drag, draw_block, is_green, listed, look, open_calm_canal, open_empty_canal,
  open_still_canal, open_windless_canal, waterline,
}

with test_tabs

test "far and near objects are each mirrored upside down, in their own waterlines" {
  tab = open_empty_canal()
  draw_block(tab, "Black", (100, 200), (300, 340))
  draw_block(tab, "Green", (100, 200), (300, 260))
  draw_block(tab, "Green", (700, 440), (900, 480))
  look()
  expect not is_green(color_at(tab, 200, 380)) and is_green(color_at(tab, 200, 450))
  expect not is_green(color_at(tab, 200, 510))
  expect is_green(color_at(tab, 800, 495)) and not is_green(color_at(tab, 800, 550))
}

test "on calm water, a line's reflection is as far below its waterline as the line is above" {
  tab = open_windless_canal()
  tab.click("Green")
  drag(tab, "Pen", [(200, 500), (200, 400), (400, 400)])
  expect waterline(tab) == 503
  look()

  // The crossbar's ink is on rows 397 to 402, and goes to the right of the post.
  expect [600, 605, 606, 611].map(y => is_green(color_at(tab, 300, y)))
    == [false, true, true, false]
  expect [194, 200, 206].map(x => is_green(color_at(tab, x, 550))) == [false, true, false]
  expect not is_green(color_at(tab, 100, 605))
}

fn brightness(color: Color) -> Int { Int(color.red) + color.green + color.blue }

// How much brighter the water is under x than well to its side, on average over these rows.
fn shine(tab: BrowserTab, x: Int, from: Int, to: Int) -> Int {
  rows = List.filled_by(8, i => from + i * (to - from) / 8)
  rows.sum(y => brightness(color_at(tab, x, y)) - brightness(color_at(tab, x + 60, y))) / 8
}

test "a lamp's streak runs far past its mirror image, where a dot of paint shows nothing" {
  tab = open_empty_canal()
  tab.click("Broad")
  tab.click("Ivory")
  drag(tab, "Pen", [(300, 400), (300, 430)])
  drag(tab, "Pen", [(800, 400), (800, 430)])
  drag(tab, "Lamp", [(800, 400)])
  look()
  expect shine(tab, 800, 490, 560) > 100
  expect shine(tab, 300, 490, 560) < 30
}

test "every lamp of an object makes a streak, whether it's on a string or hung by itself" {
  tab = open_windless_canal()
  draw_block(tab, "Black", (100, 380), (1000, 430))
  tab.click("Ivory")
  drag(tab, "Lamp", [(900, 400)])
  drag(tab, "Lamp", [(200, 400)])
  drag(tab, "Lamp", [(500, 400), (572, 400)])
  expect listed(tab) == ["Sketch 1 4 strokes · guessed"]
  look()

  // Each is lit, and shines on the rows that are past the block's own reflection.
  for x in [900, 200, 500, 536, 572] {
    expect brightness(color_at(tab, x, 403)) > 600 and shine(tab, x, 490, 520) > 100
  }

  expect shine(tab, 350, 490, 520) < 30
}

test "the lamps on a string are reflected, and its wire isn't" {
  tab = open_calm_canal()
  draw_block(tab, "Black", (380, 380), (400, 500))
  tab.click("Gold")
  drag(tab, "Lamp", [(400, 400), (544, 400)])
  expect listed(tab) == ["Sketch 1 2 strokes · guessed"] and waterline(tab) == 501
  look()

  // The wire is darker than the lamps' glow just above it, and than the open water.
  wire = brightness(color_at(tab, 454, 400))
  expect wire < brightness(color_at(tab, 454, 396)) - 100
  expect wire < brightness(color_at(tab, 800, 400)) - 100
  expect brightness(color_at(tab, 436, 602)) > brightness(color_at(tab, 800, 602)) + 100
  for y in [601, 602] { expect color_at(tab, 454, y) == color_at(tab, 800, y) }
}

test "a streak starts at its own object's waterline, and a nearer reflection covers it" {
  tab = open_windless_canal()
  draw_block(tab, "Green", (180, 450), (300, 470))
  look()
  (open, reflected) = (color_at(tab, 200, 385), color_at(tab, 200, 482))
  tab.click("Ivory")
  drag(tab, "Lamp", [(200, 340)])
  tab.type("Waterline's height", "400")
  look()
  expect color_at(tab, 200, 385) == open and color_at(tab, 200, 482) == reflected
  expect shine(tab, 200, 405, 440) > 100 and shine(tab, 200, 500, 540) > 100
}

test "no reflection or streak falls on land, and the water beyond it still shows them" {
  tab = open_empty_canal()
  drag(tab, "Land", [(50, 400), (450, 400), (450, 460), (50, 460)])
  look()
  spots = [(120, 430), (200, 425), (200, 440), (200, 460), (280, 450)]
  bare = spots.map(((x, y)) => color_at(tab, x, y))
  expect not is_green(color_at(tab, 150, 490))

  draw_block(tab, "Green", (100, 200), (300, 380))
  drag(tab, "Lamp", [(200, 300)])
  look()
  expect spots.map(((x, y)) => color_at(tab, x, y)) == bare
  expect is_green(color_at(tab, 150, 490))
}

test "a reflection follows a waterline that's set by hand, and what's under it is sunken" {
  tab = open_empty_canal()
  draw_block(tab, "Green", (100, 300), (300, 360))
  tab.type("Waterline's height", "400")
  look()
  expect not is_green(color_at(tab, 200, 380)) and is_green(color_at(tab, 200, 470))
  expect color_at(tab, 200, 350) == Paint.green.color
  tab.type("Waterline's height", "330")
  look()
  expect not is_green(color_at(tab, 200, 470)) and color_at(tab, 200, 350) != Paint.green.color
}

test "what's below its waterline shows faintly through the water" {
  tab = open_windless_canal()
  draw_block(tab, "Black", (100, 390), (300, 500))
  tab.type("Waterline's height", "400")
  look()
  (sunken, open) = (brightness(color_at(tab, 200, 460)), brightness(color_at(tab, 400, 460)))
  expect open * 2 / 3 < sunken < open - 30
}

test "what's below its waterline still shows where it stands on land" {
  tab = open_empty_canal()
  drag(tab, "Land", [(200, 380), (400, 380), (400, 480), (200, 480)])
  draw_block(tab, "Green", (100, 350), (300, 450))
  tab.type("Waterline's height", "400")
  look()
  expect color_at(tab, 250, 430) == Paint.green.color
    and color_at(tab, 150, 430) != Paint.green.color
}

test "a nearer reflection covers a farther one, whichever was drawn first" {
  tab = open_windless_canal()
  draw_block(tab, "Green", (150, 400), (250, 440))
  draw_block(tab, "Red", (100, 150), (400, 350))
  look()
  expect is_green(color_at(tab, 200, 460))
  for (x, y) in [(300, 460), (200, 500)] {
    expect color_at(tab, x, y).red > 2 * Int(color_at(tab, x, y).green)
  }
}

// How much a streak's brightness changes from each row to the next, all told. It's in the distance,
// where the water hardly shifts or tears it.
fn flicker(tab: BrowserTab) -> Int {
  look()
  rows = List.filled_by(24, row => brightness(color_at(tab, 600, 330 + row)))
  List.filled_by(23, i => (rows[i + 1] - rows[i]).abs()).sum()
}

test "a streak glints on the waves, and is smooth on calm water" {
  tab = open_still_canal()
  tab.click("Night")
  tab.click("Broad")
  drag(tab, "Lamp", [(600, 200)])
  tab.type("Breeze", "100")

  // Paint in the same place would flicker by about 450.
  expect flicker(tab) > 750
  tab.type("Breeze", "0")
  expect flicker(tab) < 100
}
