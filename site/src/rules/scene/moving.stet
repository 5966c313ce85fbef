// Moving an object.
part of scene

// Moves an object as far toward (dx, dy) as the sheet allows. A waterline that was set by hand goes
// along, and stays at the same place on the object.
pub fn Scene.move(edit self, id: Int, dx: Int, dy: Int) {
  spec shift = (old self).allowed_shift(id, dx, dy)
  claim @marks.size == old @marks.size and @land == old @land
  claim every i, mark in old @marks {
    stroke = if mark.owner == id { mark.stroke.shifted(shift.0, shift.1) } else { mark.stroke }
    @marks[i] == Mark { ..mark, stroke }
  }

  claim every other: Int {
    if other == id and (old self).hand_line(id) is some(line) {
      @hand_line(id) is some(now) and waterline.is_translated(line, now, shift.0, shift.1)
    } else {
      @hand_line(other) == (old self).hand_line(other)
    }
  }

  // Nothing is bent, even at the edge of the sheet, and only an edge cuts a move short.
  claim is_carried(old self, self, id, shift.0, shift.1)
  claim if has_room(old self, id, dx, dy) { shift == (dx, dy) }

  (across, down) = @allowed_shift(id, dx, dy)
  for edit mark in @marks {
    if mark.owner == id { mark.stroke = mark.stroke.shifted(across, down) }
  }

  if @hand_line(id) is some(line) { @put_hand_line(id, line.shifted(across, down)) }
}

fn Scene.allowed_shift(self, id: Int, dx: Int, dy: Int) -> (Int, Int) {
  claim if @has(id) { has_room(self, id, result.0, result.1) }
  claim if has_room(self, id, dx, dy) { result == (dx, dy) }
  claim min(0, dx) <= result.0 <= max(0, dx) and min(0, dy) <= result.1 <= max(0, dy)

  strokes = @strokes_of(id)
  points = strokes.flat_map(stroke => stroke.points)
  bounds = geometry.bounds_of(points)

  prove every mark in @marks {
    mark.owner != id or every point in mark.stroke.points { points.has(point) }
  }

  // If each stroke has room, so has the rectangle round them all.
  prove if has_room(self, id, dx, dy) {
    0 <= bounds.left + dx
      and bounds.right + dx <= geometry.width
      and 0 <= bounds.top + dy
      and bounds.bottom + dy <= geometry.height
  } by {
    prove every stroke in strokes { stroke.has_room(dx, dy) }
    prove every point in points {
      0 <= point.x + dx <= geometry.width and 0 <= point.y + dy <= geometry.height
    }
  }

  across = min(max(dx, -bounds.left), geometry.width - bounds.right)
  down = min(max(dy, -bounds.top), geometry.height - bounds.bottom)
  line = @hand_line(id) else return (across, down)
  (across, line.allowed_drop(down))
}

// The object's strokes, and any waterline that it was given by hand, have all gone by just
// (dx, dy). Every other stroke, waterline and quay is as it was.
pub spec fn is_carried(before: Scene, after: Scene, id: Int, dx: Int, dy: Int) -> Bool {
  after.land == before.land
    and after.marks.size == before.marks.size
    and every i, mark in before.marks {
      (across, down) = if mark.owner == id { (dx, dy) } else { (0, 0) }
      after.marks[i].owner == mark.owner
        and stroke.is_translated(mark.stroke, after.marks[i].stroke, across, down)
        and match before.hand_line_at(i) {
          some(line) =>
            after.hand_line_at(i) is some(now) and waterline.is_translated(line, now, across, down)
          none => after.hand_line_at(i) is none
        }
    }
}

// Going by (dx, dy) would leave the object on the sheet, and its waterline on the water.
pub spec fn has_room(scene: Scene, id: Int, dx: Int, dy: Int) -> Bool {
  scene.has(id)
    and (every mark in scene.marks { mark.owner != id or mark.stroke.has_room(dx, dy) })
    and if scene.hand_line(id) is some(line) { line.has_room(dy) }
}
