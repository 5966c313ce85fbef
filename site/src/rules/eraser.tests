import ./helpers {
  at, block, drawn, hatched_wall, line, one_object, receding_wall, separate_objects,
}
import ./stroke { Stroke }

const wall = block(100, 300, 400, 500)
const window = block(150, 350, 200, 400)
const post = line([(600, 550), (600, 650)])
const bank = block(500, 600, 900, 700)

fn swept(take scene: Scene, path: [Point]) -> Scene {
  shown = objects.of(scene)
  var sweep = Sweep(path[0], scene, shown)
  for point in path[1..] { sweep.go_to(point, scene, shown) }
  sweep.erase(edit scene)
  scene
}

fn after_sweep(path: [Point]) -> Scene {
  var scene = drawn([wall, window, post])
  scene.add_land(bank)
  swept(scene, path)
}

fn strokes_after(path: [Point]) -> List<Stroke> { after_sweep(path).marks.map(mark => mark.stroke) }

test "rubbing at a window leaves the wall behind it" {
  expect strokes_after([at(170, 370), at(175, 372), at(170, 370)]) == [wall, post]
}

test "a quick sweep takes everything that it crosses" {
  expect strokes_after([at(700, 590), at(300, 480)]) == [window]
}

test "a click takes the nearer object's stroke, though the one behind it was drawn later" {
  scene = separate_objects([line([(250, 350), (250, 600)]), wall])
  expect swept(scene, [at(250, 400)]).marks.map(mark => mark.stroke) == [wall]
}

test "a sweep takes what shows in each column, where a barge goes behind a receding wall" {
  barge = block(850, 400, 1100, 489)
  scene = separate_objects([receding_wall, barge])
  expect swept(scene, [at(900, 420), at(970, 420)]).marks.map(it => it.stroke) == [receding_wall]
  expect swept(scene, [at(1090, 420), at(990, 420)]).marks.map(it => it.stroke) == [barge]
  expect swept(scene, [at(970, 420), at(990, 420)]).marks == []
}

test "a click takes a stroke that it misses by 6, but not by 7" {
  expect strokes_after([at(608, 570)]) == [wall, window]
  expect strokes_after([at(609, 570)]) == [wall, window, post]
}

test "land is erased only by a sweep that takes no stroke" {
  expect after_sweep([at(700, 620), at(550, 620)]).land == [bank]
  expect after_sweep([at(700, 620)]).land == []
}

const quays = [block(100, 600, 200, 700), block(300, 600, 400, 700), block(500, 600, 600, 700)]

fn land_after(land: [Stroke], path: [Point]) -> List<Stroke> {
  var scene = Scene()
  for patch in land { scene.add_land(patch) }
  swept(scene, path).land
}

test "a sweep takes the quays that it crosses, in either direction, and no others" {
  expect land_after(quays, [at(350, 650)]) == [quays[0], quays[2]]
  expect land_after(quays, [at(350, 650), at(550, 650)]) == [quays[0]]
  expect land_after(quays, [at(350, 650), at(150, 650), at(350, 650)]) == [quays[2]]
  expect land_after(quays, [at(250, 650), at(250, 500)]) == quays
}

test "where two quays overlap, a click takes only the later one" {
  expect land_after([bank, quays[2]], [at(550, 650)]) == [bank]
}

// The page works this out again each time that the pointer moves.
test "erasing half of a large object takes a moment" {
  set_time_limit(30s)
  var scene = hatched_wall(6)
  Sweep { at: at(0, 0), marks: List.filled_by(600, i => 601 + i) }.erase(edit scene)
  expect objects.of(scene).map(object => object.strokes.size) == [601]
}

test "erasing a wall from behind a great many marks takes a moment" {
  set_time_limit(30s)
  dots = List.filled_by(1000, i => line([(100 + i % 50 * 20, 600 - i / 50 * 20)]))
  scene = one_object([block(50, 50, 1150, 700)] + dots)
  expect objects.of(swept(scene, [at(60, 60)])).size == 1000
}

fn fine(corners: [(Int, Int)]) -> Stroke { Stroke { ..line(corners), radius: 1 } }

test "a quick sweep over a wall takes the fine pole in front of it too" {
  scene = separate_objects([wall, fine([(255, 330), (255, 600)])])
  expect swept(scene, [at(200, 350), at(300, 350)]).marks == []
}

type Gap = Int where 3 <= it <= 12
type Slant = Int where -60 <= it <= 60

test "one quick sweep takes every line that it crosses, however close, and whatever is behind" (
  gaps: List<Gap>,
  start: Slant,
  end: Slant,
  has_wall: Bool,
) {
  var strokes: List<Stroke> = if has_wall { [wall] } else { [] }, x = 200
  for gap in gaps.first_items(10) {
    x += gap
    strokes.push(fine([(x, 320), (x, 600)]))
  }

  left = swept(separate_objects(strokes + [post]), [at(150, 400 + start), at(350, 400 + end)])
  expect left.marks.map(mark => mark.stroke) == [post]
}
