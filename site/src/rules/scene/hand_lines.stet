// The waterlines that were set by hand. Each is kept in two maps, for the sake of the saved form,
// and only this file reads or writes those.
part of scene

// The waterline that was set by hand for this object, if there is one.
pub fn Scene.hand_line(self, id: Int) -> Waterline? {
  row = try @hand_rows.get(id)
  if @hand_knots.get(id) is some(knots) { Waterline.through(knots) } else { Waterline.level(row) }
}

// The waterline that was set by hand for the object that this mark is in, if there is one.
pub fn Scene.hand_line_at(self, index: Int) -> Waterline? { @hand_line(@marks[index].owner) }

fn Scene.put_hand_line(edit self, id: Int, take line: Waterline?) {
  proved require line is none or id < @next_id
  claim every other: Int {
    @hand_line(other) == if other == id { line } else { (old self).hand_line(other) }
  }

  claim identical(self, Scene { ..old self, hand_rows: @hand_rows, hand_knots: @hand_knots })

  if line is some(set) { @hand_rows[id] = set.lowest() } else { @hand_rows.swap_remove(id) }
  if line is some(:through(knots)) { @hand_knots[id] = knots } else { @hand_knots.swap_remove(id) }
}

// Turns an object's hand-set line over between these edges. A flip leaves every row as it was, so
// this changes just the knots. `put_hand_line` would write the lowest row too, and then two flips
// couldn't be proved to give back the very same scene, since a saved one's two maps may disagree.
fn Scene.flip_hand_line(edit self, id: Int, edges: Bounds) {
  if edit @hand_knots.get(id) is some(knots) { knots = waterline.flipped(knots, edges) }
}

// Whether `flip_hand_line` would change nothing.
fn Scene.has_symmetric_hand_line(self, id: Int, edges: Bounds) -> Bool {
  knots = @hand_knots.get(id) else return true
  waterline.flipped(knots, edges) == knots
}

// This object's knots have been turned over if `is_turned`, and nothing else has changed but the
// marks.
spec fn turns_only_knots(
  before: Scene,
  after: Scene,
  id: Int,
  edges: Bounds,
  is_turned: Bool,
) -> Bool {
  identical(after, Scene { ..before, marks: after.marks, hand_knots: after.hand_knots })
    and every other: Int {
      knots = before.hand_knots.get(other)
      after.hand_knots.get(other)
        == if other == id and is_turned {
          knots.map(it => waterline.flipped(it, edges))
        } else {
          knots
        }
    }
}
