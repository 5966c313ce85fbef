import ./helpers { Course, block, line, one_object, receding_wall, separate_objects, through }

fn pole_and_palace() -> Scene {
  separate_objects([line([(150, 300), (150, 700)]), block(100, 200, 300, 400)])
}

test "a near pole and a far palace have their own waterlines, and the palace comes first" {
  expect of(pole_and_palace()).map(object => (object.id, object.waterline))
    == [(2, :level(402)), (1, :level(702))]
}

test "a waterline that's set by hand decides which is nearer" {
  var scene = pole_and_palace()
  scene.set_waterline(1, :level(350))
  expect of(scene).map(object => (object.id, object.is_set_by_hand)) == [(1, true), (2, false)]
}

test "of two objects with the same waterline, the one that was begun later is in front" {
  var scene = pole_and_palace()
  scene.set_waterline(1, :level(402))
  expect of(scene).map(object => object.id) == [1, 2]
}

test "a press finds what shows there, before something nearer that's only close" {
  objects = of(pole_and_palace())
  expect at(objects, helpers.at(150, 350), 10)?.id == 1
  expect at(objects, helpers.at(156, 350), 10)?.id == 2
  expect at(objects, helpers.at(156, 600), 10)?.id == 1
  expect at(objects, helpers.at(170, 600), 10) is none
}

test "a wake starts from the line under the object's middle" {
  var scene = pole_and_palace()
  scene.set_waterline(2, through([(100, 400), (300, 500)]))
  expect of(scene)[0].hull() == Hull { id: 2, x: 200, waterline: 450, length: 204 }
}

test "a press finds what's nearer in its own column, and what was begun later where the lines cross" {
  barge = block(850, 440, 1100, 489)
  is_wall_first = each(true, false)
  strokes = if is_wall_first { [receding_wall, barge] } else { [barge, receding_wall] }
  objects = of(separate_objects(strokes))
  expect objects.map(object => object.strokes) == [[barge], [receding_wall]]
  expect [979, 980, 982].map(x => at(objects, helpers.at(x, 460), 10)?.strokes == [barge])
    == [true, is_wall_first, false]
}

test "a flip turns over an object's waterline, guessed or not, and leaves its hull as it was" (
  first: Stroke,
  rest: List<Stroke>,
  course: Course?,
) {
  var scene = one_object([first] + rest)
  if course is some(set) { scene.set_waterline(1, set.line()) }
  before = of(scene)[0]
  scene.flip(1)
  after = of(scene)[0]
  expect after.hull() == before.hull() and after.is_set_by_hand == before.is_set_by_hand

  edges = stroke.edges_of(before.strokes)
  for x in 0..=geometry.width by 7 {
    expect after.waterline.row_at(edges.left + edges.right - x) == before.waterline.row_at(x)
  }
}

test "a flip leaves the hull where its middle falls between two columns of a steep line" {
  var scene = one_object([block(100, 200, 201, 400)])
  scene.set_waterline(1, through([(100, 400), (201, 602)]))
  before = of(scene)[0].hull()
  scene.flip(1)
  expect of(scene)[0].hull() == before and before?.waterline == 502
}
