import ../helpers { Course, block, line, one_object, shape, through }

test "a flip trades the outermost points' columns, whatever the nibs, and turns a hand-set line" {
  broad = Stroke { ..line([(100, 300), (130, 400)]), radius: 7 }
  var scene = one_object([broad, line([(130, 350), (201, 360)])])
  scene.set_waterline(1, through([(50, 380), (120, 400), (700, 700)]))
  scene.flip(1)
  expect scene.strokes_of(1)
    == [Stroke { ..line([(201, 300), (171, 400)]), radius: 7 }, line([(171, 350), (100, 360)])]
  expect scene.hand_line(1) == through([(-399, 700), (181, 400), (251, 380)])
}

fn is_changed_by_a_flip(scene: Scene) -> Bool {
  var flipped = copy scene
  flipped.flip(1)
  flipped != scene
}

test "a flip changes nothing if every stroke, and any hand-set line, would land on itself" {
  (wall, door) = (block(100, 300, 201, 400), block(140, 360, 161, 400))
  (pole, roof) = (line([(9, 400), (9, 410), (9, 600)]), [(100, 300), (150, 250), (200, 300)])
  for stroke in [wall, pole, line([(9, 9)]), line(roof), line(roof + [roof[0]]), shape(roof)] {
    expect not is_changed_by_a_flip(one_object([stroke]))
  }

  expect not is_changed_by_a_flip(one_object([wall, door]))
  expect is_changed_by_a_flip(one_object([wall, door.shifted(1, 0)]))
  expect is_changed_by_a_flip(one_object([wall, door.shifted(-30, 0), door.shifted(30, 0)]))

  // An outline that's open on its left has a block's corners.
  expect is_changed_by_a_flip(one_object([Stroke { ..wall, kind: :line }]))

  var scene = one_object([wall])
  scene.set_waterline(1, through([(100, 400), (201, 400)]))
  expect not is_changed_by_a_flip(scene)
  scene.set_waterline(1, through([(100, 400), (201, 401)]))
  expect is_changed_by_a_flip(scene)
}

test "flipping twice gives back the very sketch that was saved" (
  first: Stroke,
  rest: List<Stroke>,
  other: Stroke,
  course: Course?,
) {
  var scene = one_object([first] + rest)
  if course is some(set) { scene.set_waterline(1, set.line()) }
  scene.set_waterline(scene.add(other), through([(5, 400), (60, 410)]))
  saved = json.encode(scene)
  for _ in 0..2 { scene.flip(1) }
  expect json.encode(scene) == saved
}
