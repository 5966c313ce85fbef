// What the claims about a scene say, where several changes share the words. None of this is run.
part of scene

// Every stroke is still in its place, and under any waterline that it had been given by hand.
pub spec fn keeps_work(before: Scene, after: Scene) -> Bool {
  before.marks.size <= after.marks.size and every i in 0..before.marks.size {
    after.marks[i].stroke == before.marks[i].stroke
      and (before.hand_line_at(i) is none
        or is_same_line(before.hand_line_at(i), after.hand_line_at(i)))
  }
}

// Neither is set by hand, or both are, and on the same row in every column.
pub spec fn is_same_line(before: Waterline?, after: Waterline?) -> Bool {
  match before {
    some(line) => after is some(now) and every x: Int { now.row_at(x) == line.row_at(x) }
    none => after is none
  }
}

pub spec fn has_same_hand_lines(before: Scene, after: Scene) -> Bool {
  every id: Int { after.hand_line(id) == before.hand_line(id) }
}

// No guess has been stored as if it were set by hand.
pub spec fn invents_no_waterline(before: Scene, after: Scene) -> Bool {
  every id: Int {
    after.hand_line(id) is none
      or any earlier: Int { before.hand_line(earlier) == after.hand_line(id) }
  }
}

// The object has been given this waterline by hand. Every stroke and quay, and every other
// waterline, is as it was.
pub spec fn is_given_line(before: Scene, after: Scene, id: Int, line: Waterline) -> Bool {
  after.marks == before.marks and after.land == before.land and every i, mark in before.marks {
    after.hand_line_at(i) == if mark.owner == id { some(line) } else { before.hand_line_at(i) }
  }
}

// Every stroke is still in its place and its object. Every object but this one has the strokes, the
// waterline and the name that it had, and the land is as it was.
spec fn leaves_others(before: Scene, after: Scene, id: Int) -> Bool {
  after.land == before.land
    and after.marks.size >= before.marks.size
    and (every i, mark in before.marks {
      after.marks[i].owner == mark.owner and (mark.owner == id or after.marks[i] == mark)
    })
    and (every other: Int {
      other == id or after.hand_line(other) == before.hand_line(other)
    })
    and identical(after.names, before.names)
}

// These are the columns of the leftmost and the rightmost points that were drawn in the object.
spec fn Scene.spans(self, id: Int, left: Int, right: Int) -> Bool {
  (every mark in @marks {
    mark.owner != id or every point in mark.stroke.points { left <= point.x <= right }
  })
    and @reaches(id, left)
    and @reaches(id, right)
}

spec fn Scene.reaches(self, id: Int, x: Int) -> Bool {
  any mark in @marks {
    mark.owner == id and any point in mark.stroke.points { point.x == x }
  }
}
