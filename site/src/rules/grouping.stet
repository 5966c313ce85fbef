// Deciding which object a stroke belongs to. These are only judgments about what the traveler
// meant, and `Scene` keeps its rules whichever way they go.
import ./geometry { Point }
import ./objects { Object }
import ./scene { Scene, invents_no_waterline, keeps_work }
import ./stroke { Stroke }

// A stroke that starts this far above an object's waterline, and ends this far below it, stands in
// front of that object. Only an object that's at least as tall as the drop counts, since anything
// flatter may be a roof or a deck that's getting its walls.
const least_rise = 12
const least_drop = 40

// The traveler can overrule the page, and have a stroke join what it stands in front of, or
// nothing.
pub type Linking = guessed | together | apart

// Where a stroke went. `neighbor` is the object that it joined, or else one that it only touches.
pub data Placement { id: Int, neighbor: Int? }

spec fn is_touched(scene: Scene, id: Int, stroke: Stroke) -> Bool {
  any mark in scene.marks { mark.owner == id and mark.stroke.touches(stroke) }
}

// Every earlier stroke is in the object that it was in, unless the new one touches both that object
// and the one that it's in now.
pub spec fn links_only_what_it_touches(before: Scene, after: Scene, stroke: Stroke) -> Bool {
  before.marks.size <= after.marks.size and every i, mark in before.marks {
    after.marks[i].owner == mark.owner
      or (is_touched(before, mark.owner, stroke)
        and is_touched(before, after.marks[i].owner, stroke))
  }
}

pub fn place(edit scene: Scene, stroke: Stroke, linking: Linking) -> Placement {
  claim scene.marks.size == old scene.marks.size + 1
  claim scene.marks[old scene.marks.size].stroke == stroke
  claim keeps_work(old scene, scene) and scene.land == old scene.land
  claim invents_no_waterline(old scene, scene)
  claim links_only_what_it_touches(old scene, scene, stroke)

  neighbors = neighbors_of(stroke, scene)
  likely = apart_from_each_other(neighbors.filter(object => not is_in_front(stroke, object)))

  // The page names just one neighbor, so overruling adds no others to those that it would guess.
  met = if likely.is_empty() { neighbors.first_items(1) } else { likely[..] }
  hosts = match linking {
    :guessed => likely[..]
    :together => met
    :apart => []
  }

  prove hosts.size <= 1 or every host in hosts { is_touched(scene, host.id, stroke) }

  var id = scene.add(stroke)
  if hosts.first() is some(host) and scene.join(host.id, id) {
    id = host.id
    for other in hosts[1..] {
      invariant links_only_what_it_touches(old scene, scene, stroke)

      scene.join(id, other.id)
    }
  }

  neighbor = met.first() else return Placement { id, neighbor: none }
  Placement { id, neighbor: neighbor.id }
}

// The objects that the stroke touches, beginning with the one that has most of it. If there are
// none, it may still be a window in an outline.
fn neighbors_of(stroke: Stroke, scene: Scene) -> List<Object> {
  claim result.size <= 1 or every object in result { is_touched(scene, object.id, stroke) }

  shown = objects.of(scene)
  prove every object in shown {
    every own in object.strokes {
      any mark in scene.marks { mark.owner == object.id and mark.stroke == own }
    }
  }

  prove every object in shown {
    not object.touches(stroke) or is_touched(scene, object.id, stroke)
  }

  touched = shown.reversed().filter(object => object.touches(stroke))
  if touched.is_empty() { return [outline_round(stroke, shown) else return []] }

  if touched.size == 1 { return touched }

  // A few of a long stroke's points are enough to tell.
  samples = stroke.points.chunks(stroke.points.size.ceil_div(16)).list().map(chunk => chunk[0])
  touched.sorted_by(object => -samples.count(point => object.is_near(point, stroke.radius)))
}

fn is_in_front(stroke: Stroke, object: Object) -> Bool {
  bounds = stroke.bounds()
  object.waterline > geometry.horizon
    and object.bounds().height() >= least_drop
    and bounds.top <= object.waterline - least_rise
    and bounds.bottom >= object.waterline + least_drop
}

// Objects that already overlap are at different depths, so a stroke across them joins only one.
fn apart_from_each_other(objects: [Object]) -> List<Object> {
  claim result.size <= objects.size and every object in result { objects.has(object) }

  var chosen = List<Object>()
  for object in objects {
    overlaps = chosen.any(other => object.strokes.any(stroke => other.touches(stroke)))
    if not overlaps { chosen.push(object) }
  }

  chosen
}

// The innermost object that walls the stroke in, since a house may itself be seen through an arch.
fn outline_round(stroke: Stroke, objects: [Object]) -> Object? {
  objects.reversed().filter(object => walls_in(object, stroke)).min_by(it => it.bounds().width())
}

// Whether the object is on both sides of the stroke and over it. A sketched house often has no
// floor, so this doesn't ask for one. A boat under an arch isn't walled in, since it's on the
// water.
fn walls_in(object: Object, stroke: Stroke) -> Bool {
  bounds = stroke.bounds()
  center = bounds.center()
  edges = object.strokes.flat_map(it => it.segments())
  ends = [Point { ..center, x: 0 }, Point { ..center, x: geometry.width }, Point { ..center, y: 0 }]
  bounds.bottom <= object.waterline - least_rise
    and ends.all(to => edges.any(edge => edge.gap_to(geometry.Segment { from: center, to }) == 0.0))
}

// Erases a stroke. If that was all that held its object together, the pieces become objects.
pub fn erase(edit scene: Scene, index: Int) {
  require 0 <= index < scene.marks.size
  claim scene.marks.size == old scene.marks.size - 1 and scene.land == old scene.land
  claim every i in 0..scene.marks.size {
    was = if i < index { i } else { i + 1 }
    scene.marks[i].stroke == (old scene.marks)[was].stroke
      and scene.hand_line_at(i) == (old scene).hand_line_at(was)
  }

  erased = copy scene.marks[index]
  scene.erase(index)
  for piece in loose_pieces(scene, erased.owner, erased.stroke) { scene.split(erased.owner, piece) }
}

// The marks of each piece of an object that the erased stroke touched, except for the largest.
fn loose_pieces(scene: Scene, id: Int, erased: Stroke) -> List<List<Int>> {
  var unsorted = List.filled_by(scene.marks.size, i => i).filter(i => scene.marks[i].owner == id)
  var pieces = List<List<Int>>()
  while unsorted.find_where(i => scene.marks[i].stroke.touches(erased)) is some(found) {
    first = unsorted.remove(found)
    pieces.push(gather(scene, first, edit unsorted))
  }

  pieces.sort_by(piece => piece.size)
  pieces.pop()
  pieces
}

// Takes every mark that's connected to the first one out of `unsorted`.
fn gather(scene: Scene, first: Int, edit unsorted: List<Int>) -> List<Int> {
  var piece: List<Int> = [first], visited = 0
  while visited < piece.size {
    stroke = scene.marks[piece[visited]].stroke
    reached = unsorted.filter(i => scene.marks[i].stroke.touches(stroke))
    unsorted.retain(i => not reached.has(i))
    piece.extend(reached)
    visited += 1
  }

  piece
}
