// The object that the traveler chose. An id alone can't say which that was, since every sketch has
// the same ids, and a join or an Undo frees one to be used again.
import ./desk { Desk }
import ./stroke { Stroke }

// `strokes` are the object's as it was last seen. It stays chosen while it's away, so that Undo or
// Redo can bring it back selected.
pub type Selection {
  pub readonly id: Int,
  sketch_number: Int,
  strokes: List<Stroke>,
  is_away: Bool = false,
}

pub fn Selection.new(desk: Desk, id: Int) -> Selection {
  Selection { id, sketch_number: desk.sketch_number, strokes: desk.sheet().strokes_of(id) }
}

// What's left of the selection once the desk has changed.
pub fn Selection.followed(self, desk: Desk) -> Selection? {
  claim if result is some(left) { desk.sketch_number == @sketch_number and left.id == @id }

  if desk.sketch_number != @sketch_number { return none }
  if not desk.sheet().has(@id) { return Selection { ..self, is_away: true } }
  found = Selection(desk, @id)
  if @is_away and found.strokes != @strokes { none } else { found }
}
