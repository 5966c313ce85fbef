import ./placing
import ./guess
import ./helpers { block, line }
import ./stroke { Stroke }

fn palace() -> Scene {
  var scene = Scene()
  scene.set_waterline(scene.add(block(100, 150, 450, 420)), :level(440))
  scene
}

test "land alone is a drawing, and so is the sample once anything in it has changed" {
  var quay = Scene(), set_by_hand = sample.venice(), moved = sample.venice()
  quay.add_land(block(700, 500, 900, 600))
  set_by_hand.set_waterline(1, :level(323))
  moved.move(1, 1, 0)
  drawing = each(quay, set_by_hand, moved)
  expect Desk(drawing).started_over(Scene()).brought_back()?.sheet() == drawing
}

type Id = Int where 1 <= it <= 11

// Each of these ends with the sample as it first was.
type Detour =
  | copy_and_remove(Id)
  | draw_and_erase(Stroke)
  | set_line_and_erase
  | split_and_join(Id)
  | redraw_lamp(is_first: Bool)
  | redraw_quay

fn Detour.follow(self, edit scene: Scene) {
  end = scene.marks.size
  match self {
    :copy_and_remove(id) => scene.remove(scene.duplicate(id) else panic("the sample has it"))
    :draw_and_erase(stroke) => {
      _ = placing.place(edit scene, stroke, :apart)
      scene.erase(end)
    }
    :set_line_and_erase => {
      scene.set_waterline(scene.add(line([(500, 700)])), :level(720))
      scene.erase(end)
    }
    :split_and_join(id) => {
      index = scene.marks.find_where(mark => mark.owner == id) else panic("the sample has it")
      scene.split(id, [index])
      scene.join(id, scene.marks[index].owner)
    }
    :redraw_lamp(is_first) => {
      lamps = scene.strokes_of(5).filter(it => it.kind == :lamps)
      redraw(edit scene, lamps[if is_first { 0 } else { 1 }])
    }
    :redraw_quay => {
      scene.add_land(copy scene.land[0])
      scene.erase_land(0)
    }
  }
}

// Erases the stroke, and draws it again in the same object.
fn redraw(edit scene: Scene, stroke: Stroke) {
  index = scene.marks.find_where(mark => mark.stroke == stroke) else panic("the scene has it")
  id = scene.marks[index].owner
  scene.erase(index)
  scene.join(id, scene.add(stroke))
}

// Each of these leaves something different.
type Touch =
  | nudge(Id)
  | set_line(Id)
  | rename(Id)
  | regroup(Id)
  | cover(Id)
  | swap_for_copy(Id)
  | erase_quay

fn Touch.make(self, edit scene: Scene) {
  match self {
    :nudge(id) => scene.move(id, 0, 1)
    :set_line(id) => scene.set_waterline(id, guess.of(scene.strokes_of(id)))
    :rename(id) => scene.rename(id, "Sketch 12")
    :regroup(id) => scene.split(id, [
      scene.marks.find_where(it => it.owner == id) else panic("the sample has it"),
    ])
    :cover(id) => redraw(edit scene, scene.strokes_of(id)[0])
    :swap_for_copy(id) => {
      _ = scene.duplicate(id)
      scene.remove(id)
    }
    :erase_quay => scene.erase_land(1)
  }
}

test "however the sample came back to how it first was, it's kept only if it's then changed" (
  detours: List<Detour>,
  touch: Touch?,
) {
  var sheet = sample.venice()
  for detour in detours.first_items(4) { detour.follow(edit sheet) }
  if touch is some(it) { it.make(edit sheet) }
  desk = Desk(palace()).started_over(sheet)
  expect desk.started_over(Scene()).kept?.marks.size
    == if touch is none { 1 } else { sheet.marks.size }
  expect ((try desk.brought_back()).kept is none) == (touch is none)
}

test "a sheet whose strokes were all removed is empty, and doesn't replace the kept sketch" {
  var bare = palace()
  bare.remove(1)
  desk = Desk(palace()).started_over(bare)
  expect desk.started_over(sample.venice()).kept == desk.kept
  expect (try desk.brought_back()).kept is none
}

test "a desk reads back the same, and its sheet is saved as a scene alone was" (
  sheet: Scene,
  cleared: Scene,
) {
  desk = Desk(cleared).started_over(sheet)
  expect json.try_decode<Desk>(json.encode(desk)) == desk
  expect json.try_decode<Desk>(json.encode(sheet)) == Desk(sheet)
  expect json.try_decode<Scene>(json.encode(desk)) == sheet
}
