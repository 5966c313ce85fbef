import ./helpers { at, block, line }
import ./stroke { Stroke }

const wall = block(100, 300, 400, 500)
const window = block(150, 350, 200, 400)
const post = line([(600, 550), (600, 650)])
const bank = block(500, 600, 900, 700)

fn after_sweep(path: [Point]) -> Scene {
  var scene = Scene()
  for stroke in [wall, window, post] { _ = grouping.place(edit scene, stroke, :guessed) }
  scene.add_land(bank)
  shown = objects.of(scene)
  var sweep = Sweep(path[0], scene, shown)
  for point in path[1..] { sweep.go_to(point, scene, shown) }
  sweep.erase(edit scene)
  scene
}

fn strokes_after(path: [Point]) -> List<Stroke> { after_sweep(path).marks.map(mark => mark.stroke) }

test "rubbing at a window leaves the wall behind it" {
  expect strokes_after([at(170, 370), at(175, 372), at(170, 370)]) == [wall, post]
}

test "a quick sweep takes everything that it crosses" {
  expect strokes_after([at(700, 590), at(300, 480)]) == [window]
}

test "land is erased only by a sweep that takes no stroke" {
  expect after_sweep([at(700, 620), at(550, 620)]).land == [bank]
  expect after_sweep([at(700, 620)]).land == []
}
