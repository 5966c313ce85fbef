// Which outline a mark belongs to, when it's inside one but doesn't touch it. That's decided when
// the mark is drawn, and again if erasing splits its object.
import ./geometry { Bounds }
import ./silhouette
import ./stroke { Stroke }
import ./waterline { Waterline }

// A window is at least this many rows above its outline's waterline. Anything lower is a boat.
const least_clearance = 12

// What a mark was to the innermost outline round it, when it was drawn. A window joined that, and
// was clear of its water, and a boat did neither. Any other mark is plain, and so is every mark
// that an older page saved. The role is saved since it can't be worked out later: a low window and
// a boat differ only in where the waterline then was.
pub type Role = plain | window | boat

// Strokes that may be round a mark, and where they meet the water. `owner` is the number of the
// object, or of the piece of one, that they're in.
pub data Outline { owner: Int, strokes: [Stroke], waterline: Waterline }

// A mark's stroke, and the outlines that are round it, from the innermost outward.
pub type Enclosure { stroke: read Stroke, outlines: List<Outline> }

pub fn Enclosure.new(stroke: Stroke, candidates: [Outline]) -> Enclosure {
  Enclosure { stroke, outlines: outlines_round(stroke, candidates) }
}

// The owner that a new mark joins, if it touches nothing.
pub fn Enclosure.owner_when_drawn(self) -> Int? { @innermost_clear_of(@outlines) }

// The role to save with a new mark, which is joining these owners.
pub fn Enclosure.role_when_drawn(self, joined: [Int]) -> Role {
  innermost = @outlines.first() else return :plain
  match (joined.has(innermost.owner), @is_clear_of(innermost)) {
    (true, true) => :window
    (false, false) => :boat
    else => :plain
  }
}

// The owner that a mark stays with when its object is split, or none if it comes loose.
//
// The rule is that the saved role decides, wherever a waterline has been set since: the innermost
// outline keeps its window, and doesn't take its boat. What the role leaves open is guessed.
pub fn Enclosure.owner_when_split(self, role: Role, was_tied: fn() -> Bool) -> Int? {
  innermost = try @outlines.first()
  undecided = match role {
    :window => return innermost.owner
    :boat => @outlines[1..]
    :plain => @outlines[..]
  }

  // The first guess is to judge the mark as if it were being drawn now. This is how an old sketch's
  // windows stay, and how a house's boat stays a window of the arch that's round them both.
  if @innermost_clear_of(undecided) is some(owner) { return owner }

  // So it looks like a boat. But if no erased stroke tied it here, it can only have come as a
  // window. This is mainly for an old sketch's low window, drawn over a line that was set by hand.
  if was_tied() { none } else { innermost.owner }
}

fn Enclosure.innermost_clear_of(self, outlines: [Outline]) -> Int? {
  outlines.first_where(outline => @is_clear_of(outline))?.owner
}

// A boat under an arch isn't a window in it, since it's on the arch's water.
fn Enclosure.is_clear_of(self, outline: Outline) -> Bool {
  silhouette.of([@stroke]).all(it => it.bottom <= outline.waterline.row_at(it.x) - least_clearance)
}

// How far it is from the middle of a stroke to an outline, straight left, right and up.
data Gaps { left: Int, right: Int, above: Int }

// Both are round the stroke, and the first is closer to it on the left, on the right and above.
spec fn is_inside(inner: Outline, outer: Outline, stroke: Stroke) -> Bool {
  gaps_to(inner, stroke.bounds()) is some(near)
    and gaps_to(outer, stroke.bounds()) is some(far)
    and near.left < far.left
    and near.right < far.right
    and near.above < far.above
}

// Those that are round the stroke, from the innermost outward. That goes by the sum of their three
// gaps, and those that tie stay in order.
fn outlines_round(stroke: Stroke, candidates: [Outline]) -> List<Outline> {
  claim is_permutation(result, candidates.filter(it => gaps_to(it, stroke.bounds()) is not none))
  claim every j in 0..result.size {
    every i in 0..j { not is_inside(result[j], result[i], stroke) }
  }

  bounds = stroke.bounds()
  candidates.filter(it => gaps_to(it, bounds) is not none).sorted_by(outline => {
    gaps = gaps_to(outline, bounds) else panic("it's round the stroke")
    gaps.left + gaps.right + gaps.above
  })
}

// There are none unless the outline is round the area. A sketched house often has no floor, so it's
// enough to be on both sides and over it.
fn gaps_to(outline: Outline, area: Bounds) -> Gaps? {
  if not stroke.bounds_of(outline.strokes).overlaps(area) { return none }
  middle = area.center()
  var across = List<Int>(), down = List<Int>()
  for edge in outline.strokes.flat_map(it => it.segments()) {
    from = (edge.from.x - middle.x, edge.from.y - middle.y)
    to = (edge.to.x - middle.x, edge.to.y - middle.y)
    add_crossings(edit across, from, to)
    add_crossings(edit down, (from.1, from.0), (to.1, to.0))
  }

  Gaps {
    left: -(try across.filter(x => x <= 0).max()),
    right: try across.filter(x => x >= 0).min(),
    above: -(try down.filter(y => y <= 0).max()),
  }
}

// Adds where an edge meets an axis. Each end is how far along the axis it is, and how far off it.
// This uses whole numbers, so that rounding can't let an axis slip between two edges.
fn add_crossings(edit places: List<Int>, from: (Int, Int), to: (Int, Int)) {
  if from.1 == 0 { places.push(from.0) }
  if to.1 == 0 { places.push(to.0) }
  if from.1 * to.1 < 0 {
    places.push(from.0 + (to.0 - from.0) * from.1 / (from.1 - to.1))
  }
}
