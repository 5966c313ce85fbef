import ./helpers { block }

fn palace() -> Scene {
  var scene = Scene()
  scene.set_waterline(scene.add(block(100, 150, 450, 420)), :level(440))
  scene
}

test "land alone is a drawing, and so is the sample once anything in it has changed" {
  var quay = Scene(), leveled = sample.venice(), moved = sample.venice()
  quay.add_land(block(700, 500, 900, 600))
  leveled.set_waterline(1, :level(323))
  moved.move(1, 1, 0)
  drawing = each(quay, leveled, moved)
  expect Desk(drawing).started_over(Scene()).brought_back()?.sheet() == drawing
}

test "a sheet whose strokes were all removed is empty, and doesn't replace the kept sketch" {
  var bare = palace()
  bare.remove(1)
  desk = Desk(palace()).started_over(bare)
  expect desk.started_over(sample.venice()).kept == desk.kept
  expect (try desk.brought_back()).kept is none
}

test "a desk reads back the same, and its sheet is saved as a scene alone was" (
  sheet: Scene,
  cleared: Scene,
) {
  desk = Desk(cleared).started_over(sheet)
  expect json.try_decode<Desk>(json.encode(desk)) == desk
  expect json.try_decode<Desk>(json.encode(sheet)) == Desk(sheet)
  expect json.try_decode<Scene>(json.encode(desk)) == sheet
}
