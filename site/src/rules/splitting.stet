// Deciding which pieces an object falls into, when some of its strokes are erased.
import ./enclosure
import ./geometry { Bounds }
import ./guess
import ./objects { Object }
import ./placing { is_clear_of }
import ./scene { Mark, Scene }

// Strokes that were in different objects still are.
spec fn only_splits(before: Scene, after: Scene) -> Bool {
  before.marks.size == after.marks.size and every i, a in before.marks {
    every j, b in before.marks {
      a.owner == b.owner or after.marks[i].owner != after.marks[j].owner
    }
  }
}

// Prepares for erasing the marks at these indexes. Where they're all that holds an object together,
// its pieces become objects.
pub fn loosen(edit scene: Scene, taken: [Int]) {
  claim scene.marks.size == old scene.marks.size and scene.land == old scene.land
  claim every i, mark in old scene.marks {
    scene.marks[i].stroke == mark.stroke and scene.hand_line_at(i) == (old scene).hand_line_at(i)
  }

  claim only_splits(old scene, scene)

  for id in Set.of(taken.map(i => scene.marks[i].owner)) {
    for piece in loose_pieces(scene, id, taken) { scene.split(id, piece) }
  }
}

// The marks of each piece of an object that would lose its link with a larger one.
fn loose_pieces(scene: Scene, id: Int, taken: [Int]) -> List<List<Int>> {
  own = List.filled_by(scene.marks.size, i => i).filter(i => scene.marks[i].owner == id)
  var pieces = with_windows(scene, connected(scene, own.filter(i => not taken.has(i))), taken)
  if pieces.size <= 1 { return [] }

  pieces.sort_by(piece => piece.size)
  var loose = List<List<Int>>()
  for whole in connected(scene, own) {
    var parts = pieces.filter(piece => whole.has(piece[0]))
    parts.pop()
    loose.append(parts)
  }

  loose
}

// Puts each group that's a window into the same piece as its outline, which is an earlier group if
// it can be.
fn with_windows(scene: Scene, groups: [List<Int>], taken: [Int]) -> List<List<Int>> {
  var pieces = List<List<Int>>(), outlines = List<Object>()
  var queue = Deque.of(groups.map(group => (group, true)))
  while queue.pop_front() is some((group, can_wait)) {
    outline = outline_holding(scene, group, outlines, taken)

    // A window's outline may have been drawn again since, and so be still to come.
    is_stray =
      outline is none and scene.marks[group[0]].role == :window and not is_tied(scene, group, taken)
    if is_stray and can_wait {
      queue.push_back((group, false))
      continue
    }

    id = outline?.id else pieces.size
    if outline is none { pieces.push([]) }
    pieces[id].extend(group)
    strokes = group.map(i => scene.marks[i].stroke)
    outlines.push(Object {
      id,
      strokes,
      waterline: guess.of(strokes),
      is_set_by_hand: false,
      rank: id,
    })
  }

  pieces
}

// The innermost outline keeps its window and lets its boat go, wherever a line has been set since.
// Otherwise it goes by each outline's guessed line.
fn outline_holding(scene: Scene, group: [Int], outlines: [Object], taken: [Int]) -> Object? {
  Mark { stroke, role, .. } = scene.marks[group[0]]
  round = enclosure.outlines_round(stroke, outlines)
  innermost = try round.first()
  holders = match role {
    :window => return innermost
    :boat => round[1..]
    :plain => round[..]
  }

  if holders.first_where(it => is_clear_of(stroke, it)) is some(outline) { return outline }

  // What nothing tied here must have come as a window, perhaps before the page kept roles.
  if is_tied(scene, group, taken) { none } else { innermost }
}

fn is_tied(scene: Scene, group: [Int], ropes: [Int]) -> Bool {
  ropes.any(rope => group.any(i => scene.marks[i].stroke.touches(scene.marks[rope].stroke)))
}

// Sorts marks into the groups that touch. Each group starts with its earliest mark, and they're in
// the order of those.
fn connected(scene: Scene, indexes: [Int]) -> List<List<Int>> {
  var unsorted = indexes.map(i => (i, scene.marks[i].stroke.halo()))
  var groups = List<List<Int>>()
  while not unsorted.is_empty() {
    first = unsorted.remove(0).0
    groups.push(gather(scene, first, edit unsorted))
  }

  groups
}

// Takes every mark that's connected to the first one out of `unsorted`, which has their halos too.
fn gather(scene: Scene, first: Int, edit unsorted: List<(Int, Bounds)>) -> List<Int> {
  var group: List<Int> = [first], visited = 0
  while visited < group.size {
    stroke = scene.marks[group[visited]].stroke
    halo = stroke.halo()
    reached = unsorted
      .filter(((i, its_halo)) => its_halo.overlaps(halo) and scene.marks[i].stroke.touches(stroke))
      .map(it => it.0)
    unsorted.retain(it => not reached.has(it.0))
    group.extend(reached)
    visited += 1
  }

  group
}
