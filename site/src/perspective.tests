// Page tests of waterlines that slope, and of what's nearer in each column.
import test_tabs
import ./rules/tools { Paint }
import ./traveler {
  color_at, color_in, drag, draw_block, draw_wall, drawn_line, hull_corners, is_like,
  is_reflection_of, listed, look, open_calm_canal, reflects, saved_picture, waterline,
}

with test_tabs

test "each column of a receding wall is mirrored in its own row, and so is a lamp's streak" {
  tab = open_calm_canal()
  draw_wall(tab)
  expect waterline(tab) == 621
  expect drawn_line(tab) == [(741, 361), (760, 361), (1200, 621), (1219, 621)]
  look()
  for (x, y) in [(800, 400), (980, 505), (1100, 575)] { expect reflects(tab, :terracotta, x, y) }
  expect color_at(tab, 800, 720) == color_at(tab, 400, 720)

  draw_block(tab, "Blue", (960, 400), (1000, 440))
  expect listed(tab) == ["Sketch 1 2 strokes · guessed"]
  look()
  expect [538, 545, 562, 579, 586].map(y => reflects(tab, :blue, 980, y))
    == [false, true, true, true, false]

  tab.click("Ivory")
  drag(tab, "Lamp", [(880, 300)])
  look()
  expect color_at(tab, 880, 429) == Paint.terracotta.color

  shine = [434, 600].map(y => Int(color_at(tab, 880, y).green) - color_at(tab, 920, y + 24).green)
  expect shine.all(it => it > 50)
}

test "a line is guessed along a building's foot, unless that's nearly level or it's a hull" {
  tab = open_calm_canal()
  drag(tab, "Shape", [(100, 150), (100, 480), (300, 480), (450, 400), (450, 200)])
  expect drawn_line(tab) == [(81, 481), (100, 481), (300, 481), (450, 401), (469, 401)]
  tab.click("Undo")
  drag(tab, "Pen", [(500, 420), (520, 280), (680, 260), (700, 500)])
  expect drawn_line(tab) == [(479, 423), (500, 423), (700, 503), (721, 503)]
  tab.click("Undo")
  drag(tab, "Shape", [(100, 150), (100, 420), (450, 435), (450, 150)])
  expect drawn_line(tab) == [(81, 433), (469, 433)]
  tab.click("Undo")
  drag(tab, "Shape", [(500, 540), (560, 600), (740, 600), (800, 540)])
  expect drawn_line(tab) == [(481, 601), (819, 601)]
}

test "a hull's level line is a row higher if it's drawn the other way round, but not if it's flipped" {
  tab = open_calm_canal()
  drag(tab, "Shape", hull_corners)
  expect drawn_line(tab) == [(481, 597), (819, 597)]
  tab.click("Flip")
  expect drawn_line(tab) == [(481, 597), (819, 597)]
  expect listed(tab) == ["Sketch 1 1 stroke · guessed"]
  tab.click("Remove")
  drag(tab, "Shape", hull_corners.reversed())
  expect drawn_line(tab) == [(481, 596), (819, 596)]
}

test "a bent line mirrors each piece in its own slope, and sinks the ink under it in its column" {
  tab = open_calm_canal()
  tab.click("Green")
  drag(tab, "Shape", [(100, 300), (100, 400), (300, 500), (500, 400), (500, 300)])
  look()

  // The top is 151 above the line at columns 200 and 400, and 201 above it at 300.
  for (x, end) in [(200, 602), (300, 701), (400, 602)] {
    expect reflects(tab, :green, x, end - 4) and not reflects(tab, :green, x, end + 4)
  }

  tab.type("Waterline's height", "421")
  look()
  for (x, row) in [(200, 371), (300, 420), (400, 371)] {
    expect color_at(tab, x, row - 3) == Paint.green.color and reflects(tab, :green, x, row + 3)
  }

  // Here the reflection has ended, and the foot shows faintly for another 9 rows.
  expect color_at(tab, 200, 446) != color_at(tab, 700, 446)
  expect color_at(tab, 200, 455) == color_at(tab, 700, 455)
}

test "a pole stands in front of a wall's far end, and is hidden behind its near end" {
  tab = open_calm_canal()
  draw_wall(tab)
  tab.click("Ivory")
  drag(tab, "Pen", [(770, 350), (1190, 598)])
  expect listed(tab) == ["Sketch 1 2 strokes · guessed"]
  expect drawn_line(tab) == [(741, 361), (760, 361), (1200, 621), (1219, 621)]
  look()
  rows = [340, 400, 500, 510, 555, 570, 620, 670]
  bare = rows.map(y => color_at(tab, 1100, y))

  tab.click("Walnut")
  drag(tab, "Pen", [(820, 330), (820, 500)])
  both: List<Text> = ["Sketch 1 2 strokes · guessed", "Sketch 2 1 stroke · guessed"]
  look()
  expect listed(tab) == both and waterline(tab) == 503
  expect color_at(tab, 820, 350) == Paint.walnut.color and reflects(tab, :walnut, 820, 600)

  drag(tab, "Move", [(820, 350), (1100, 350)])
  look()
  expect listed(tab) == both and waterline(tab) == 503
  expect color_at(tab, 1100, 400) == Paint.terracotta.color
  expect rows.map(y => color_at(tab, 1100, y)) == bare
  drag(tab, "Move", [(1100, 400)])
  expect listed(tab) == both and waterline(tab) == 621
}

test "a block and a wall change places where their lines cross, on the screen and when saved" {
  set_time_limit(3m)
  tab = open_calm_canal()
  draw_wall(tab)
  draw_block(tab, "Black", (850, 440), (1100, 490))
  expect listed(tab).size == 2 and drawn_line(tab) == [(831, 491), (1119, 491)]
  look()
  for x in [950, 977] { expect color_at(tab, x, 460) == Paint.black.color }
  for x in [984, 1050] { expect color_at(tab, x, 460) == Paint.terracotta.color }
  for x in [900, 977] { expect reflects(tab, :black, x, 515) }
  for x in [984, 1010] { expect reflects(tab, :terracotta, x, 525) }

  // There's no seam where they change places.
  picture = saved_picture(tab)
  for x in 978..986 {
    expect color_at(tab, x, 200) == Paint.terracotta.color
    expect color_in(picture, x, 200) == Paint.terracotta.color
  }

  for (x, y) in [(950, 460), (977, 460), (984, 460), (1050, 460), (900, 515), (1010, 525)] {
    expect is_like(color_in(picture, x, y), color_at(tab, x, y), 3)
  }
}

test "where two lines are on one row, what was begun later is in front, though it's lower in the list" {
  set_time_limit(3m)
  tab = open_calm_canal()
  draw_wall(tab)
  draw_block(tab, "Blue", (850, 440), (1100, 490))

  // Both lines are on row 491 in columns 980 and 981.
  picture = saved_picture(tab)
  expect color_in(picture, 981, 460) == Paint.blue.color

  // This is the picture's pixel that lies between those two columns.
  expect is_reflection_of(Paint.blue.color, picture.color_at(2 * 980 + 1, 2 * 520))
}

test "in a full breeze, no pixel above a sloping line is changed by what's reflected below it" {
  set_time_limit(3m)
  tab = open_calm_canal()
  tab.type("Breeze", "100")
  open = saved_picture(tab)

  // The block is lifted clear of the water, so that the water above its line can be seen.
  draw_block(tab, "Black", (300, 100), (900, 300))
  drag(tab, "Waterline", [(300, 310), (300, 330)])
  drag(tab, "Waterline", [(900, 310), (900, 480)])
  drag(tab, "Lamp", [(600, 200)])
  drawn = saved_picture(tab)
  for x in 310..890 {
    row = 330 + (x - 300) / 4
    for y in 320..row - 3 { expect color_in(drawn, x, y) == color_in(open, x, y) }
  }

  expect color_in(drawn, 600, 409) != color_in(open, 600, 409)
}
