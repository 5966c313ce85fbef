import ../helpers { Course, block, through }

test "a line that's set by hand replaces the last, and reads back" (first: Course, second: Course) {
  var scene = Scene()
  wall = scene.add(block(100, 300, 200, 400))
  for course in [first, second] { scene.set_waterline(wall, course.line()) }
  saved = json.encode(scene)
  expect json.try_decode<Scene>(saved)?.hand_line(wall) == second.line()

  // This is all that an old page reads of it.
  expect saved.contains("\"hand_lines\":[[1,{second.line().lowest()}]]")
}

test "a saved line whose knots don't run from left to right isn't read" {
  saved = `{"hand_lines":[[0,410]],"hand_knots":[[0,[{"x":5,"y":400},{"x":6,"y":410}]]]}`
  expect json.try_decode<Scene>(saved)?.hand_line(0) == through([(5, 400), (6, 410)])
  expect json.try_decode<Scene>(saved.replace("6", "5")) is none
}
