// Turning an object over.
part of scene

// Turns an object over where it stands, with any waterline that was set by hand. One that would
// land on itself is left alone, so that there's nothing to undo.
pub fn Scene.flip(edit self, id: Int) {
  spec sides = (old self).edges_of(id)
  claim leaves_others(old self, self, id) and @marks.size == old @marks.size
  claim if @has(id) { @spans(id, sides.left, sides.right) }
  claim turns_only_knots(old self, self, id, sides, not (old self).is_symmetric(id, sides))
  claim if (old self).is_symmetric(id, sides) {
    identical(self, old self)
  } else {
    is_flipped(old self, self, id, sides.left, sides.right)
  }

  edges = @edges_of(id)
  if @is_symmetric(id, edges) { return }
  for edit mark in @marks {
    if mark.owner == id { mark.stroke = mark.stroke.flipped(edges) }
  }

  @flip_hand_line(id, edges)
}

fn Scene.is_symmetric(self, id: Int, edges: Bounds) -> Bool {
  @has_symmetric_hand_line(id, edges)
    and @marks.all(mark => mark.owner != id or mark.stroke.is_symmetric(edges))
}

// The object's strokes, and any waterline that it was given by hand, have been turned over between
// these columns.
spec fn is_flipped(before: Scene, after: Scene, id: Int, left: Int, right: Int) -> Bool {
  (every i, mark in before.marks {
    mark.owner != id or stroke.is_flipped(mark.stroke, after.marks[i].stroke, left, right)
  })
    and match before.hand_line(id) {
      some(line) =>
        after.hand_line(id) is some(now) and waterline.is_flipped(line, now, left, right)
      none => after.hand_line(id) is none
    }
}

// Flipping an object twice gives back exactly the scene that there was. This is only here to be
// proved.
pub fn flipped_twice(scene: Scene, id: Int) -> Scene {
  claim result == scene

  var after = copy scene
  after.flip(id)
  spec once = after
  spec edges = scene.edges_of(id)
  spec again = once.edges_of(id)
  after.flip(id)

  // The first flip leaves the same edges, so the second is made too, and about the same middle.
  prove scene.is_symmetric(id, edges) or (again.left, again.right) == (edges.left, edges.right)
  prove scene.is_symmetric(id, edges) or not once.is_symmetric(id, again)
  prove after.marks == scene.marks
  after
}
