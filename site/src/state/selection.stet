// Which object is selected. rules/selection.stet says what's left of that after a change.
import ../rules/selection { Selection }
import ./sketch

var chosen: Selection? = none
pub live id = @chosen?.id

pub fn select(id: Int?) { @chosen = id.map(it => Selection(sketch.desk, it)) }

internal fn follow_sketch() { @chosen = @chosen?.followed(sketch.desk) }
