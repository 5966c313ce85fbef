import ./helpers { Course, block, receding_wall, separate_objects }
import ./scene { Scene }

fn bands_in(scene: Scene) -> List<(Int, Int, List<Int>)> {
  shown = objects.of(scene)
  of(shown, shown.map(object => object.bounds()))
    .map(band => (Int(band.first), Int(band.end), band.order.map(i => shown[i].id)))
}

test "the sheet is cut where two objects change places, and not for one that's elsewhere" {
  scene = separate_objects([receding_wall, block(850, 440, 1100, 489), block(100, 380, 200, 400)])
  expect bands_in(scene) == [(0, 982, [1, 3, 2]), (982, 1200, [3, 2, 1])]
  expect bands_in(Scene()) == [(0, 1200, [])]
}

test "in every column, objects are painted from the highest line down, and ties as they were begun" (
  placed: List<(Column, Column, Course)>,
) {
  var scene = Scene()
  few = placed.first_items(5)
  for (from, to, course) in few {
    scene.set_waterline(scene.add(block(from, 100, to, 300)), course.line())
  }

  var painted = List<List<Int>>()
  for (first, end, ids) in bands_in(scene) {
    expect first == painted.size
    for _ in first..end { painted.push(ids) }
  }

  expect painted.size == width
  for x, ids in painted {
    showing =
      ids.filter(id => min(few[id - 1].0, few[id - 1].1) <= x <= max(few[id - 1].0, few[id - 1].1))
    expect ids.size == few.size
      and showing == showing.sorted_by(id => (few[id - 1].2.line().row_at(x), id))
  }
}
