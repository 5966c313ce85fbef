import ./helpers { block, hatched_wall, line, one_object, through }

test "a waterline that was set by hand passes to the object that it's joined to" {
  var scene = Scene()
  wall = scene.add(block(100, 300, 200, 400))
  door = scene.add(block(140, 360, 160, 400))
  scene.set_waterline(door, :level(390))
  expect scene.join(wall, door)
  expect scene.strokes_of(wall).size == 2 and not scene.has(door)
  expect scene.hand_line(wall) == Waterline.level(390)
}

test "objects with different waterlines set by hand aren't joined" {
  var scene = Scene()
  wall = scene.add(block(100, 300, 200, 400))
  pole = scene.add(line([(150, 350), (150, 600)]))
  scene.set_waterline(wall, :level(400))
  scene.set_waterline(pole, :level(590))
  expect not scene.join(wall, pole)
  expect scene.has(pole)
}

test "a new object never inherits the waterline of one that was erased" {
  var scene = Scene()
  scene.set_waterline(scene.add(line([(5, 500)])), :level(600))
  scene.erase(0)
  _ = scene.add(line([(5, 500)]))
  expect scene.hand_line_at(0) is none
}

test "objects are joined only if their lines differ in no column" {
  var scene = Scene()
  (wall, wing) = (scene.add(block(100, 300, 200, 400)), scene.add(block(200, 300, 300, 400)))
  scene.set_waterline(wall, :level(400))
  scene.set_waterline(wing, through([(900, 400), (1000, 399)]))
  expect not scene.join(wall, wing)
  scene.set_waterline(wing, through([(900, 400), (1000, 400)]))
  expect scene.join(wall, wing) and scene.hand_line(wall) == Waterline.level(400)
}

test "an object that isn't there is neither flipped nor copied" {
  before = one_object([line([(100, 300), (200, 400)])])
  var scene = copy before
  scene.flip(2)
  expect scene.duplicate(2) is none and scene == before
}

test "a large object doesn't take long to copy or flip" {
  set_time_limit(30s)
  var scene = hatched_wall(5)
  twin = try scene.duplicate(1)
  scene.flip(twin)
  expect scene.strokes_of(twin).size == 1001 and scene.strokes_of(twin)[0] == line([(1133, 100)])
}
