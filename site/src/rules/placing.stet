// Deciding which object a new stroke belongs to. These are only judgments about what the traveler
// meant, and `Scene` keeps its rules whichever way they go.
import ./enclosure { Enclosure, Outline }
import ./geometry { Bounds }
import ./guess
import ./objects { Object }
import ./scene { Scene, invents_no_waterline, keeps_work }
import ./silhouette
import ./stroke { Stroke }
import ./waterline { Waterline }

// A stroke that starts this far above an object's waterline, and ends this far below it, stands in
// front of that object. Ink is measured against the line in its own column. Only an object that's
// at least as tall as the drop counts, since anything flatter may be a roof or a deck that's
// getting its walls.
const least_rise = 12
const least_drop = 40

// A stroke has to be this wide to stand behind an object, so that a lantern still joins its pole.
const least_backdrop_width = 100

// The traveler can overrule the page, and have a stroke join what it stands in front of or behind,
// or nothing.
pub type Linking = guessed | together | apart

// Where a stroke went. `neighbor` is the object that it joined, or else one that it only touches.
pub data Placement { id: Int, neighbor: Int? }

spec fn is_touched(scene: Scene, id: Int, stroke: Stroke) -> Bool {
  any mark in scene.marks { mark.owner == id and mark.stroke.touches(stroke) }
}

// Every earlier stroke is in the object that it was in, unless the new one touches both that object
// and the one that it's in now.
pub spec fn links_only_what_it_touches(before: Scene, after: Scene, stroke: Stroke) -> Bool {
  before.marks.size <= after.marks.size and every i, mark in before.marks {
    after.marks[i].owner == mark.owner
      or (is_touched(before, mark.owner, stroke)
        and is_touched(before, after.marks[i].owner, stroke))
  }
}

// An object that the stroke doesn't touch isn't given some other object's waterline.
pub spec fn gives_lines_only_to_what_it_touches(
  before: Scene,
  after: Scene,
  stroke: Stroke,
) -> Bool {
  before.marks.size <= after.marks.size and every i, mark in before.marks {
    after.hand_line_at(i) == before.hand_line_at(i) or is_touched(before, mark.owner, stroke)
  }
}

pub fn place(edit scene: Scene, stroke: Stroke, linking: Linking) -> Placement {
  claim scene.marks.size == old scene.marks.size + 1
  claim scene.marks[old scene.marks.size].stroke == stroke
  claim keeps_work(old scene, scene) and scene.land == old scene.land
  claim invents_no_waterline(old scene, scene)
  claim links_only_what_it_touches(old scene, scene, stroke)
  claim gives_lines_only_to_what_it_touches(old scene, scene, stroke)

  middle = stroke.bounds().center().x
  shown = objects.of(scene).sorted_by(object => object.nearness_at(middle)).reversed()
  prove every object in shown {
    every own in object.strokes {
      any mark in scene.marks { mark.owner == object.id and mark.stroke == own }
    }
  }

  prove every object in shown {
    not object.touches(stroke) or is_touched(scene, object.id, stroke)
  }

  round = Enclosure(stroke, shown.map(outline_of))
  neighbors = neighbors_of(stroke, shown, round)
  likely = apart_from_each_other(neighbors.filter(object => not stands_apart(stroke, object)))

  // The page names just one neighbor, so overruling adds no others to those that it would guess.
  met = if likely.is_empty() { neighbors.first_items(1) } else { likely[..] }
  hosts = match linking {
    :guessed => likely[..]
    :together => met
    :apart => []
  }

  prove hosts.size <= 1 or every host in hosts { is_touched(scene, host.id, stroke) }

  var id = scene.add(stroke, role: round.role_when_drawn(hosts.map(host => host.id)))
  if hosts.first() is some(host) and scene.join(host.id, id) {
    id = host.id
    for other in hosts[1..] { scene.join(id, other.id) }
  }

  neighbor = met.first() else return Placement { id, neighbor: none }
  Placement { id, neighbor: neighbor.id }
}

fn outline_of(object: Object) -> Outline {
  Outline { owner: object.id, strokes: object.strokes, waterline: object.waterline }
}

// The objects that the stroke touches, beginning with the one that has most of it, or else the
// first in `shown`, which is the nearer. If there are none, it may still be a window in an outline.
fn neighbors_of(stroke: Stroke, shown: [Object], round: Enclosure) -> List<Object> {
  claim result.size <= 1 or every object in result { shown.has(object) and object.touches(stroke) }

  touched = shown.filter(object => object.touches(stroke))
  if touched.is_empty() {
    owner = round.owner_when_drawn() else return []
    return [shown.first_where(it => it.id == owner) else panic("each outline is an object's")]
  }

  if touched.size == 1 { return touched }

  // A few of a long stroke's points are enough to tell.
  samples = stroke.points.chunks(stroke.points.size.ceil_div(16)).list().map(chunk => chunk[0])
  touched.sorted_by(object => -samples.count(point => object.is_near(point, stroke.radius)))
}

fn stands_apart(stroke: Stroke, object: Object) -> Bool {
  is_in_front([stroke], object.bounds(), object.waterline) or is_behind(stroke, object)
}

// Nothing stands in front where the far line is the horizon, as it is for whatever's in the sky.
fn is_in_front(near: [Stroke], far: Bounds, far_line: Waterline) -> Bool {
  ink = silhouette.of(near)
  far.height() >= least_drop
    and ink.any(column => column.top <= far_line.row_at(column.x) - least_rise)
    and ink.any(column => {
      row = far_line.row_at(column.x)
      row > geometry.horizon and column.bottom >= row + least_drop
    })
}

// The stroke looks like a building, and the object would stand in front if it had come second.
fn is_behind(stroke: Stroke, object: Object) -> Bool {
  (near, far) = (object.bounds(), stroke.bounds())
  far.top < geometry.horizon < far.bottom
    and far.width() >= max(least_backdrop_width, 2 * near.width())
    and is_in_front(object.strokes, far, guess.of([stroke]))
}

// Objects that already overlap are at different depths, so a stroke across them joins only one.
fn apart_from_each_other(objects: [Object]) -> List<Object> {
  claim result.size <= objects.size and every object in result { objects.has(object) }

  var chosen = List<Object>()
  for object in objects {
    overlaps = chosen.any(other => object.strokes.any(stroke => other.touches(stroke)))
    if not overlaps { chosen.push(object) }
  }

  chosen
}
