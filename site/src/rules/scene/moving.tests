import ../helpers { block, through }

test "a move stops at the edge of the sheet, and doesn't squash the object" {
  var scene = Scene()
  wall = scene.add(block(100, 300, 200, 400))
  scene.move(wall, -500, 900)
  expect scene.strokes_of(wall) == [block(0, 650, 100, 750)]
  scene.move(wall, 5000, -5000)
  expect scene.strokes_of(wall) == [block(1100, 0, 1200, 100)]
}

test "a waterline that was set by hand moves with its object, as far as the horizon" {
  var scene = Scene()
  wall = scene.add(block(100, 300, 200, 400))
  scene.set_waterline(wall, :level(380))
  scene.move(wall, 10, 50)
  expect scene.hand_line(wall) == Waterline.level(430)
  scene.move(wall, 0, -300)
  expect scene.hand_line(wall) == Waterline.level(310)
  expect scene.strokes_of(wall) == [block(110, 230, 210, 330)]
}

test "a bent line travels sideways too, even off the sheet, and stops a move at the water's edge" {
  var scene = Scene()
  wall = scene.add(block(100, 300, 200, 400))
  scene.set_waterline(wall, through([(50, 380), (200, 700)]))
  scene.move(wall, -500, 300)
  expect scene.hand_line(wall) == through([(-50, 430), (100, 750)])
  scene.move(wall, 100, -300)
  expect scene.hand_line(wall) == through([(50, 310), (200, 630)])
  expect scene.strokes_of(wall) == [block(100, 230, 200, 330)]
}
