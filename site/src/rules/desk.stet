// The sketch on the sheet, and the last one that was cleared from it. They're saved as one value,
// so no crash or failed save can come between taking a sketch off the sheet and keeping it.
import format { Flat }
import json { Json }
import ../sample/sample
import ./likeness { has_nothing_more, show_the_same }
import ./scene { Scene }

// The sheet's fields are saved inline, as they were when a scene was saved alone. So what an
// earlier version of the page saved still opens, and that version can read this one's sheet.
pub type Desk {
  on_sheet: Flat<Scene>,
  pub readonly kept: Frozen<Scene>? = none,

  // This changes whenever the whole sketch is replaced, so that Undo and other tabs can tell.
  pub readonly sketch_number: Int = 0,
}

pub Desk is Json

pub fn Desk.new(sheet: Scene) -> Desk { Desk { on_sheet: Flat(sheet) } }

pub fn Desk.sheet(self) -> read Scene { @on_sheet.value }

// The same sketch, after some work on it.
pub fn Desk.revised(self, sheet: Scene) -> Desk {
  claim identical(result.sheet(), sheet) and identical(result.kept, @kept)
  claim result.sketch_number == @sketch_number

  Desk { ..self, on_sheet: Flat(sheet) }
}

// Puts another sketch on the sheet, and keeps the one that was there if it's the traveler's work.
pub fn Desk.started_over(self, sheet: Scene) -> Desk {
  claim identical(result.sheet(), sheet) and result.sketch_number != @sketch_number
  claim if has_work(@sheet()) { result.keeps(@sheet()) } else { identical(result.kept, @kept) }

  kept = if has_work(@sheet()) { some(Frozen.of(@sheet())) } else { @kept }
  Desk { on_sheet: Flat(sheet), kept, sketch_number: @sketch_number + 1 }
}

// Swaps the kept sketch with the one on the sheet. There's no such desk if none is kept.
pub fn Desk.brought_back(self) -> Desk? {
  claim (result is none) == (@kept is none) and result?.sketch_number != @sketch_number
  claim if result is some(after) {
    @keeps(after.sheet())
      and if has_work(@sheet()) { after.keeps(@sheet()) } else { after.kept is none }
  }

  Desk { ..self, kept: none }.started_over((try @kept).value)
}

spec fn Desk.keeps(self, scene: Scene) -> Bool {
  @kept is some(kept) and identical(kept.value, scene)
}

fn has_work(scene: Scene) -> Bool {
  spec is_bare = scene.marks.size + scene.land.size == 0
  spec first = sample.venice()
  claim if is_bare or show_the_same(scene, first) { not result }

  // Nothing that was added to the sample, taken from it or changed in it goes unkept.
  claim result or is_bare or (has_nothing_more(scene, first) and has_nothing_more(first, scene))

  not scene.is_empty() and not likeness.are_alike(scene, sample.venice())
}

// Neither button loses a drawing. However much is then drawn, it comes back just as it was.
pub proof fn loses_no_drawing(desk: Desk, next: Scene, later: Scene) {
  require has_work(desk.sheet())
  claim if desk.started_over(next) returns after { after.revised(later).gives_back(desk.sheet()) }
  claim if desk.brought_back() returns some(after) { after.revised(later).gives_back(desk.sheet()) }
}

spec fn Desk.gives_back(self, scene: Scene) -> Bool {
  if @brought_back() returns back { back is some(desk) and identical(desk.sheet(), scene) }
}
