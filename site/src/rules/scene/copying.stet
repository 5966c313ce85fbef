// Copying an object.
part of scene

// A copy stands this far to one side of its original.
const copy_gap = 40

// Makes a copy of an object beside it, and returns the copy's id. There's none if the object isn't
// there.
pub fn Scene.duplicate(edit self, id: Int) -> Int? {
  claim (result is not none) == (old self).has(id)
  claim match result {
    some(twin) => is_copied(old self, self, id, twin, (old self).shift_of_copy(id))
      and leaves_others(old self, self, twin)
    none => identical(self, old self)
  }

  if not @has(id) { return none }
  (own, across) = (@marks.filter(mark => mark.owner == id), @shift_of_copy(id))
  twin = @next_id
  @next_id += 1
  @marks.append(own.map(mark => Mark {
    ..mark,
    stroke: mark.stroke.shifted(across, 0),
    owner: twin,
  }))

  if @hand_line(id) is some(line) { @put_hand_line(twin, line.shifted(across, 0)) }
  twin
}

fn Scene.shift_of_copy(self, id: Int) -> Int {
  claim if @has(id) {
    result == if fits(self, id, 40) { 40 } else if fits(self, id, -40) { -40 } else { 0 }
  }

  claim every stroke in @strokes_of(id) { stroke.has_room(result, 0) }

  edges = @edges_of(id)
  if edges.right + copy_gap <= geometry.width { return copy_gap }
  if edges.left >= copy_gap { -copy_gap } else { 0 }
}

// The scene ends with a new object. It has just this one's strokes, in their order, and any
// waterline that was set by hand, all dx to the right.
spec fn is_copied(before: Scene, after: Scene, id: Int, twin: Int, dx: Int) -> Bool {
  strokes = before.strokes_of(id)
  not before.has(twin)
    and after.marks.size == before.marks.size + strokes.size
    and (every i, original in strokes {
      mark = after.marks[before.marks.size + i]
      mark.owner == twin and stroke.is_translated(original, mark.stroke, dx, 0)
    })
    and match before.hand_line(id) {
      some(line) => after.hand_line(twin) is some(now) and waterline.is_translated(line, now, dx, 0)
      none => after.hand_line(twin) is none
    }
}

// Every point of the object would be on the sheet, if it were this far to the right.
spec fn fits(scene: Scene, id: Int, dx: Int) -> Bool {
  every mark in scene.marks { mark.owner != id or mark.stroke.has_room(dx, 0) }
}
