// Deciding which pieces an object falls into, when some of its strokes are erased.
import ./enclosure { Enclosure, Outline, Role }
import ./geometry { Bounds }
import ./guess
import ./scene { Scene }
import ./stroke { Stroke }

// Strokes that were in different objects still are.
spec fn only_splits(before: Scene, after: Scene) -> Bool {
  before.marks.size == after.marks.size and every i, a in before.marks {
    every j, b in before.marks {
      a.owner == b.owner or after.marks[i].owner != after.marks[j].owner
    }
  }
}

// Prepares for erasing the marks at these indexes. Where they're all that holds an object together,
// its pieces become objects.
pub fn loosen(edit scene: Scene, taken: [Int]) {
  claim scene.marks.size == old scene.marks.size and scene.land == old scene.land
  claim every i, mark in old scene.marks {
    scene.marks[i].stroke == mark.stroke and scene.hand_line_at(i) == (old scene).hand_line_at(i)
  }

  claim only_splits(old scene, scene)

  for id in Set.of(taken.map(i => scene.marks[i].owner)) {
    for piece in loose_pieces(scene, id, taken) { scene.split(id, piece) }
  }
}

// The marks of each piece of an object that would lose its link with a larger one.
fn loose_pieces(scene: Scene, id: Int, taken: [Int]) -> List<List<Int>> {
  own = List.filled_by(scene.marks.size, i => i).filter(i => scene.marks[i].owner == id)
  var pieces = pieces_of(scene, own.filter(i => not taken.has(i)), taken)
  if pieces.size <= 1 { return [] }

  // An object may already have had parts that don't touch, such as the windows of an outline that's
  // gone, and erasing elsewhere mustn't scatter those. So this connects the marks again, with the
  // erased ones, to find what was whole before. The largest piece of each whole stays.
  pieces.sort_by(piece => piece.size)
  var loose = List<List<Int>>()
  for whole in connected(scene, own) {
    var parts = pieces.filter(piece => whole.has(piece[0]))
    parts.pop()
    loose.append(parts)
  }

  loose
}

// Marks that touch each other, by their indexes and as their strokes. The earliest comes first, and
// stands for them all, as a window does for its bars.
data Group { marks: List<Int>, strokes: List<Stroke>, role: Role }

// A piece is a group of marks that touch, and then the groups that are windows in it. Each group
// that has been given a piece is an outline for those that come later, and its owner is that
// piece's index.
type Pieces { marks: List<List<Int>> = [], outlines: List<Outline> = [] }

// Sorts the marks that are left into pieces.
fn pieces_of(scene: Scene, left: [Int], taken: [Int]) -> List<List<Int>> {
  groups = connected(scene, left).map(marks => Group {
    marks,
    strokes: marks.map(i => scene.marks[i].stroke),
    role: scene.marks[marks[0]].role,
  })

  var pieces = Pieces {}, strays = List<Int>()
  for i, group in groups {
    holder = pieces.holder_of(group, scene, taken)
    is_stray = holder is none and group.role == :window and not group.is_tied(scene, taken)
    if is_stray { strays.push(i) } else { pieces.add(group, holder) }
  }

  // An outline is usually earlier than its window, but it may have been drawn again since. So a
  // window that found none, and hung by no erased stroke, looks again now that all are there.
  for i in strays {
    pieces.add(groups[i], pieces.holder_of(groups[i], scene, taken))
  }

  pieces.marks
}

// The index of the piece that the group is a window in, if there is one.
fn Pieces.holder_of(self, group: Group, scene: Scene, taken: [Int]) -> Int? {
  Enclosure(group.strokes[0], @outlines)
    .owner_when_split(group.role, () => group.is_tied(scene, taken))
}

// Puts the group in its holder, or else makes it a new piece.
fn Pieces.add(edit self, group: Group, holder: Int?) {
  from group

  owner = holder else @marks.size
  if holder is none { @marks.push([]) }
  @marks[owner].extend(group.marks)
  @outlines.push(Outline { owner, strokes: group.strokes, waterline: guess.of(group.strokes) })
}

// Whether it touches a stroke that's being erased.
fn Group.is_tied(self, scene: Scene, taken: [Int]) -> Bool {
  taken.any(rope => @strokes.any(stroke => stroke.touches(scene.marks[rope].stroke)))
}

// Sorts marks into the groups that touch. Each group starts with its earliest mark, and they're in
// the order of those.
fn connected(scene: Scene, indexes: [Int]) -> List<List<Int>> {
  var unsorted = indexes.map(i => (i, scene.marks[i].stroke.halo()))
  var groups = List<List<Int>>()
  while not unsorted.is_empty() {
    first = unsorted.remove(0).0
    groups.push(gather(scene, first, edit unsorted))
  }

  groups
}

// Takes every mark that's connected to the first one out of `unsorted`, which has their halos too.
fn gather(scene: Scene, first: Int, edit unsorted: List<(Int, Bounds)>) -> List<Int> {
  var group: List<Int> = [first], visited = 0
  while visited < group.size {
    stroke = scene.marks[group[visited]].stroke
    halo = stroke.halo()
    reached = unsorted
      .filter(((i, its_halo)) => its_halo.overlaps(halo) and scene.marks[i].stroke.touches(stroke))
      .map(it => it.0)
    unsorted.retain(it => not reached.has(it.0))
    group.extend(reached)
    visited += 1
  }

  group
}
