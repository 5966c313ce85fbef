// Rubbing out whole strokes and patches of land.
import ./geometry { Bounds, Point }
import ./objects { Object }
import ./scene { Scene, has_same_hand_lines }
import ./splitting

const reach = 6

// What a sweep has passed over, by its indexes in the scene that the sweep began on. Only what was
// on top then is taken, so a hand that trembles over a window doesn't take the wall behind it too.
pub type Sweep { at: Point, marks: List<Int> = [], patches: List<Int> = [] }
  // An index that was listed twice would take its neighbor too.
  claim has_no_repeats(@marks) and has_no_repeats(@patches)

spec fn has_no_repeats(indexes: [Int]) -> Bool {
  every j in 0..indexes.size {
    every i in 0..j { indexes[i] != indexes[j] }
  }
}

pub fn Sweep.new(at: Point, scene: Scene, shown: [Object]) -> Sweep {
  var sweep = Sweep { at }
  sweep.go_to(at, scene, shown)
  sweep
}

// This rubs at every pixel along the way, so that a quick sweep doesn't jump over a thin line.
pub fn Sweep.go_to(edit self, to: Point, scene: Scene, shown: [Object]) {
  from = replace(edit @at, to)
  nearby = targets_near(geometry.bounds_of([from, to]), scene, shown)
  steps = max(1, max((to.x - from.x).abs(), (to.y - from.y).abs()))
  for step in 1..=steps {
    x = from.x + (to.x - from.x) * step / steps
    y = from.y + (to.y - from.y) * step / steps
    @rub(geometry.point_near(x, y), scene, shown, nearby)
  }
}

// A mark's index, its object's among those shown, and the rectangle from which the eraser can reach
// it.
data Target { index: Int, object: Int, area: Bounds }

// They're in the order that they were drawn.
fn targets_near(area: Bounds, scene: Scene, shown: [Object]) -> List<Target> {
  var targets = List<Target>()
  for index, mark in scene.marks {
    reached = mark.stroke.bounds().grown(reach)
    if not reached.overlaps(area) { continue }
    object = shown.find_where(it => it.id == mark.owner) else panic("every mark's object is shown")
    targets.push(Target { index, object, area: reached })
  }

  targets
}

fn Sweep.rub(edit self, at: Point, scene: Scene, shown: [Object], nearby: [Target]) {
  spot = geometry.bounds_of([at])

  // These are in the order that they're painted in this column, so the last is on top.
  close = nearby
    .filter(target => target.area.overlaps(spot))
    .sorted_by(target => shown[target.object].nearness_at(at.x))
    .map(target => target.index)
  top = close.last_where(i => scene.marks[i].stroke.is_near(at, 0))
    else close.last_where(i => scene.marks[i].stroke.is_near(at, reach))
  if top is some(index) {
    @marks.push_unique(index)
  } else if scene.land.find_last_where(it => it.is_near(at, 0)) is some(index) {
    @patches.push_unique(index)
  }
}

// Where an item of a list ends up, once those at the indexes in `taken` have gone.
spec fn place_after(taken: [Int], index: Int) -> Int { index - taken.count(it => it < index) }

// Just these marks have gone. The rest are in order, and under any waterlines that were set by
// hand.
spec fn lost_marks(before: Scene, after: Scene, taken: [Int]) -> Bool {
  after.marks.size == before.marks.size - taken.size and every was in 0..before.marks.size {
    now = place_after(taken, was)
    taken.has(was)
      or (0 <= now < after.marks.size
        and after.marks[now].stroke == before.marks[was].stroke
        and after.hand_line_at(now) == before.hand_line_at(was))
  }
}

// Of the strokes that remain, those that were in different objects still are.
spec fn keeps_the_rest_apart(before: Scene, after: Scene, taken: [Int]) -> Bool {
  every i, a in before.marks {
    every j, b in before.marks {
      taken.has(i)
        or taken.has(j)
        or a.owner == b.owner
        or after.marks.get(place_after(taken, i))?.owner
          != after.marks.get(place_after(taken, j))?.owner
    }
  }
}

spec fn lost_land(before: Scene, after: Scene, taken: [Int]) -> Bool {
  after.land.size == before.land.size - taken.size and every was in 0..before.land.size {
    now = place_after(taken, was)
    taken.has(was) or (0 <= now < after.land.size and after.land[now] == before.land[was])
  }
}

// A sweep that took any stroke leaves the land, which it was only crossing.
pub spec fn Sweep.has_erased(self, before: Scene, after: Scene) -> Bool {
  lost_marks(before, after, @marks)
    and keeps_the_rest_apart(before, after, @marks)
    and if @marks.is_empty() {
      lost_land(before, after, @patches)
    } else {
      after.land == before.land
    }
}

pub fn Sweep.erase(self, edit scene: Scene) {
  claim @has_erased(old scene, scene)

  if @marks.is_empty() { erase_land(edit scene, @patches) } else { erase_marks(edit scene, @marks) }
}

// The highest index goes first, so that the others don't shift.
fn erase_marks(edit scene: Scene, taken: [Int]) {
  proved require has_no_repeats(taken)
  claim lost_marks(old scene, scene, taken) and scene.land == old scene.land
  claim keeps_the_rest_apart(old scene, scene, taken)

  splitting.loosen(edit scene, taken)
  spec loosened = scene.marks
  in_order = taken.sorted()
  for at, index in reverse in_order {
    invariant lost_marks(old scene, scene, in_order[at..])
    invariant every was, mark in loosened {
      in_order[at..].has(was) or scene.marks[place_after(in_order[at..], was)].owner == mark.owner
    }

    proof takes_one_more(in_order[at..], (old scene).marks.size)
    scene.erase(index)
  }
}

fn erase_land(edit scene: Scene, taken: [Int]) {
  proved require has_no_repeats(taken)
  claim lost_land(old scene, scene, taken)
    and identical(scene.marks, old scene.marks)
    and has_same_hand_lines(old scene, scene)

  in_order = taken.sorted()
  for at, index in reverse in_order {
    invariant lost_land(old scene, scene, in_order[at..])

    proof takes_one_more(in_order[at..], (old scene).land.size)
    scene.erase_land(index)
  }
}

// When the lowest index is taken last, what's before it has never moved, and what's after it is
// still after it.
proof fn takes_one_more(taken: [Int], size: Int) {
  require not taken.is_empty() and is_rising(taken)
  claim every was in 0..size {
    so_far = place_after(taken[1..], was)
    if was <= taken[0] {
      so_far == was and place_after(taken, was) == was
    } else {
      so_far > taken[0] and place_after(taken, was) == so_far - 1
    }
  }

  if taken.size > 1 { takes_one_more(taken[1..], size) }
}

spec fn is_rising(indexes: [Int]) -> Bool {
  every j in 0..indexes.size {
    every i in 0..j { indexes[i] < indexes[j] }
  }
}
