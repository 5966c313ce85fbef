import ./helpers { block, line }

test "a waterline that was set by hand passes to the object that it's joined to" {
  var scene = Scene()
  wall = scene.add(block(100, 300, 200, 400))
  door = scene.add(block(140, 360, 160, 400))
  scene.set_waterline(door, 390)
  expect scene.join(wall, door)
  expect scene.strokes_of(wall).size == 2 and not scene.has(door)
  expect scene.hand_lines.get(wall) == 390
}

test "objects with different waterlines set by hand aren't joined" {
  var scene = Scene()
  wall = scene.add(block(100, 300, 200, 400))
  pole = scene.add(line([(150, 350), (150, 600)]))
  scene.set_waterline(wall, 400)
  scene.set_waterline(pole, 590)
  expect not scene.join(wall, pole)
  expect scene.has(pole)
}

test "a move stops at the edge of the sheet, and doesn't squash the object" {
  var scene = Scene()
  wall = scene.add(block(100, 300, 200, 400))
  scene.move(wall, -500, 900)
  expect scene.strokes_of(wall) == [block(0, 650, 100, 750)]
  scene.move(wall, 5000, -5000)
  expect scene.strokes_of(wall) == [block(1100, 0, 1200, 100)]
}

test "a waterline that was set by hand moves with its object, as far as the horizon" {
  var scene = Scene()
  wall = scene.add(block(100, 300, 200, 400))
  scene.set_waterline(wall, 380)
  scene.move(wall, 10, 50)
  expect scene.hand_lines.get(wall) == 430
  scene.move(wall, 0, -300)
  expect scene.hand_lines.get(wall) == 310
  expect scene.strokes_of(wall) == [block(110, 230, 210, 330)]
}

test "a new object never inherits the waterline of one that was erased" {
  var scene = Scene()
  scene.set_waterline(scene.add(line([(5, 500)])), 600)
  scene.erase(0)
  _ = scene.add(line([(5, 500)]))
  expect scene.hand_line_at(0) is none
}
