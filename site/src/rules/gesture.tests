import ./helpers { at }

test "a quick drag strings lamps as evenly as a slow one" {
  var gesture =
    begin(Brush { tool: :lamp }, at(100, 200), :guessed, Scene(), []) else panic("no gesture")
  gesture.reach(at(220, 200), Scene(), [])
  stroke = gesture.outcome(Scene()).scene.marks[0].stroke
  expect stroke.points == [at(100, 200), at(136, 200), at(172, 200), at(208, 200)]
}
