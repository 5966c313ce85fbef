import ./helpers { Course, block, hatched_wall, line, one_object, shape, through }

test "a waterline that was set by hand passes to the object that it's joined to" {
  var scene = Scene()
  wall = scene.add(block(100, 300, 200, 400))
  door = scene.add(block(140, 360, 160, 400))
  scene.set_waterline(door, :level(390))
  expect scene.join(wall, door)
  expect scene.strokes_of(wall).size == 2 and not scene.has(door)
  expect scene.hand_line(wall) == Waterline.level(390)
}

test "objects with different waterlines set by hand aren't joined" {
  var scene = Scene()
  wall = scene.add(block(100, 300, 200, 400))
  pole = scene.add(line([(150, 350), (150, 600)]))
  scene.set_waterline(wall, :level(400))
  scene.set_waterline(pole, :level(590))
  expect not scene.join(wall, pole)
  expect scene.has(pole)
}

test "a move stops at the edge of the sheet, and doesn't squash the object" {
  var scene = Scene()
  wall = scene.add(block(100, 300, 200, 400))
  scene.move(wall, -500, 900)
  expect scene.strokes_of(wall) == [block(0, 650, 100, 750)]
  scene.move(wall, 5000, -5000)
  expect scene.strokes_of(wall) == [block(1100, 0, 1200, 100)]
}

test "a waterline that was set by hand moves with its object, as far as the horizon" {
  var scene = Scene()
  wall = scene.add(block(100, 300, 200, 400))
  scene.set_waterline(wall, :level(380))
  scene.move(wall, 10, 50)
  expect scene.hand_line(wall) == Waterline.level(430)
  scene.move(wall, 0, -300)
  expect scene.hand_line(wall) == Waterline.level(310)
  expect scene.strokes_of(wall) == [block(110, 230, 210, 330)]
}

test "a new object never inherits the waterline of one that was erased" {
  var scene = Scene()
  scene.set_waterline(scene.add(line([(5, 500)])), :level(600))
  scene.erase(0)
  _ = scene.add(line([(5, 500)]))
  expect scene.hand_line_at(0) is none
}

test "a bent line travels sideways too, even off the sheet, and stops a move at the water's edge" {
  var scene = Scene()
  wall = scene.add(block(100, 300, 200, 400))
  scene.set_waterline(wall, through([(50, 380), (200, 700)]))
  scene.move(wall, -500, 300)
  expect scene.hand_line(wall) == through([(-50, 430), (100, 750)])
  scene.move(wall, 100, -300)
  expect scene.hand_line(wall) == through([(50, 310), (200, 630)])
  expect scene.strokes_of(wall) == [block(100, 230, 200, 330)]
}

test "objects are joined only if their lines differ in no column" {
  var scene = Scene()
  (wall, wing) = (scene.add(block(100, 300, 200, 400)), scene.add(block(200, 300, 300, 400)))
  scene.set_waterline(wall, :level(400))
  scene.set_waterline(wing, through([(900, 400), (1000, 399)]))
  expect not scene.join(wall, wing)
  scene.set_waterline(wing, through([(900, 400), (1000, 400)]))
  expect scene.join(wall, wing) and scene.hand_line(wall) == Waterline.level(400)
}

test "a line that's set by hand replaces the last, and reads back" (first: Course, second: Course) {
  var scene = Scene()
  wall = scene.add(block(100, 300, 200, 400))
  for course in [first, second] { scene.set_waterline(wall, course.line()) }
  saved = json.encode(scene)
  expect json.try_decode<Scene>(saved)?.hand_line(wall) == second.line()

  // This is all that an old page reads of it.
  expect saved.contains("\"hand_lines\":[[1,{second.line().lowest()}]]")
}

test "a saved line whose knots don't run from left to right isn't read" {
  saved = `{"hand_lines":[[0,410]],"hand_knots":[[0,[{"x":5,"y":400},{"x":6,"y":410}]]]}`
  expect json.try_decode<Scene>(saved)?.hand_line(0) == through([(5, 400), (6, 410)])
  expect json.try_decode<Scene>(saved.replace("6", "5")) is none
}

test "a flip trades the outermost points' columns, whatever the nibs, and turns a hand-set line" {
  broad = Stroke { ..line([(100, 300), (130, 400)]), radius: 7 }
  var scene = one_object([broad, line([(130, 350), (201, 360)])])
  scene.set_waterline(1, through([(50, 380), (120, 400), (700, 700)]))
  scene.flip(1)
  expect scene.strokes_of(1)
    == [Stroke { ..line([(201, 300), (171, 400)]), radius: 7 }, line([(171, 350), (100, 360)])]
  expect scene.hand_line(1) == through([(-399, 700), (181, 400), (251, 380)])
}

fn is_changed_by_a_flip(scene: Scene) -> Bool {
  var flipped = copy scene
  flipped.flip(1)
  flipped != scene
}

test "a flip changes nothing if every stroke, and any hand-set line, would land on itself" {
  (wall, door) = (block(100, 300, 201, 400), block(140, 360, 161, 400))
  (pole, roof) = (line([(9, 400), (9, 410), (9, 600)]), [(100, 300), (150, 250), (200, 300)])
  for stroke in [wall, pole, line([(9, 9)]), line(roof), line(roof + [roof[0]]), shape(roof)] {
    expect not is_changed_by_a_flip(one_object([stroke]))
  }

  expect not is_changed_by_a_flip(one_object([wall, door]))
  expect is_changed_by_a_flip(one_object([wall, door.shifted(1, 0)]))
  expect is_changed_by_a_flip(one_object([wall, door.shifted(-30, 0), door.shifted(30, 0)]))

  // An outline that's open on its left has a block's corners.
  expect is_changed_by_a_flip(one_object([Stroke { ..wall, kind: :line }]))

  var scene = one_object([wall])
  scene.set_waterline(1, through([(100, 400), (201, 400)]))
  expect not is_changed_by_a_flip(scene)
  scene.set_waterline(1, through([(100, 400), (201, 401)]))
  expect is_changed_by_a_flip(scene)
}

test "flipping twice gives back the very sketch that was saved" (
  first: Stroke,
  rest: List<Stroke>,
  other: Stroke,
  course: Course?,
) {
  var scene = one_object([first] + rest)
  if course is some(set) { scene.set_waterline(1, set.line()) }
  scene.set_waterline(scene.add(other), through([(5, 400), (60, 410)]))
  saved = json.encode(scene)
  for _ in 0..2 { scene.flip(1) }
  expect json.encode(scene) == saved
}

test "a copy goes 40 to the right, or else to the left, or else stays, by its points and not its ink" {
  for (left, right, shift) in [(0, 1160, 40), (40, 1160, 40), (40, 1161, -40), (39, 1161, 0)] {
    var scene = one_object([line([(left, 400), (500, 400)]), block(500, 300, right, 400)])
    expect scene.duplicate(1) == 2
    expect scene.strokes_of(2) == [
      line([(left + shift, 400), (500 + shift, 400)]),
      block(500 + shift, 300, right + shift, 400),
    ]
  }
}

test "a copy has a name and a hand-set line of its own, even one that runs off the sheet" {
  var scene = one_object([block(100, 300, 200, 400)])
  scene.rename(1, "Palace")
  expect scene.duplicate(1) == 2 and scene.hand_line(2) is none
  scene.set_waterline(1, through([(50, 380), (1200, 700)]))
  expect scene.duplicate(1) == 3 and scene.hand_line(3) == through([(90, 380), (1240, 700)])
  expect [1, 2, 3].map(id => scene.name_of(id)) == ["Palace", "Sketch 2", "Sketch 3"]
  scene.remove(1)
  expect scene.hand_line(3) == through([(90, 380), (1240, 700)])
}

test "an object that isn't there is neither flipped nor copied" {
  before = one_object([line([(100, 300), (200, 400)])])
  var scene = copy before
  scene.flip(2)
  expect scene.duplicate(2) is none and scene == before
}

test "a large object doesn't take long to copy or flip" {
  set_time_limit(30s)
  var scene = hatched_wall(5)
  twin = try scene.duplicate(1)
  scene.flip(twin)
  expect scene.strokes_of(twin).size == 1001 and scene.strokes_of(twin)[0] == line([(1133, 100)])
}
