import ../helpers { block, line, one_object, through }

test "a copy goes 40 to the right, or else to the left, or else stays, by its points and not its ink" {
  for (left, right, shift) in [(0, 1160, 40), (40, 1160, 40), (40, 1161, -40), (39, 1161, 0)] {
    var scene = one_object([line([(left, 400), (500, 400)]), block(500, 300, right, 400)])
    expect scene.duplicate(1) == 2
    expect scene.strokes_of(2) == [
      line([(left + shift, 400), (500 + shift, 400)]),
      block(500 + shift, 300, right + shift, 400),
    ]
  }
}

test "a copy has a name and a hand-set line of its own, even one that runs off the sheet" {
  var scene = one_object([block(100, 300, 200, 400)])
  scene.rename(1, "Palace")
  expect scene.duplicate(1) == 2 and scene.hand_line(2) is none
  scene.set_waterline(1, through([(50, 380), (1200, 700)]))
  expect scene.duplicate(1) == 3 and scene.hand_line(3) == through([(90, 380), (1240, 700)])
  expect [1, 2, 3].map(id => scene.name_of(id)) == ["Palace", "Sketch 2", "Sketch 3"]
  scene.remove(1)
  expect scene.hand_line(3) == through([(90, 380), (1240, 700)])
}
