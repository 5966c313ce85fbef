// Guessing where an object meets the water.
import ./geometry { Level, horizon }
import ./silhouette { Extent }
import ./stroke { Stroke }
import ./waterline { Knot, Waterline }

// An oar, or a wall that overshoots its corner, may dip this far into the water.
const deepest_dip = 18

// The base of an object is the lowest row that this share of its width reaches down to.
const base_percent = 15

// A building's foot goes down by no more than this for each column across. What's steeper is its
// side.
const steepest_foot = 2

// A foot that varies by no more than this many rows was meant to be level.
const hand_shake = 24

// A knot is left out if the line passes within this many rows of it anyway.
const tolerance = 2

pub fn of(strokes: [Stroke]) -> Waterline {
  foot = foot_of_building(strokes) else return :level(level(strokes))
  :through([foot[0]] + knots_needed(foot))
}

// Where a building meets the water, if these strokes are one and its foot isn't level.
fn foot_of_building(strokes: [Stroke]) -> List<Knot>? {
  bounds = stroke.bounds_of(strokes)
  if bounds.top >= horizon or bounds.bottom <= horizon { return none }
  ink = silhouette.of(strokes)
  if 2 * ink.count(column => column.top < horizon) < ink.size { return none }

  // A taut string is steepest at its ends, so what's left of it is in one piece.
  var foot = string_under(ink)
  while foot.size > 1 and is_steep(foot[0], foot[1]) { foot.remove(0) }
  while foot.size > 1 and is_steep(foot[foot.size - 2], foot[foot.size - 1]) { foot.pop() }
  rows = foot.map(knot => knot.y)
  if (try rows.max()) - (try rows.min()) > hand_shake { foot } else { none }
}

// The corners of a string that's stretched taut under the ink that's below the horizon.
fn string_under(ink: [Extent]) -> List<Knot> {
  var string = List<Knot>()
  for column in ink {
    if column.bottom <= horizon { continue }
    next = Knot { x: column.x, y: geometry.level_near(column.bottom) }
    while string.size > 1 and not sags(string[string.size - 2], string[string.size - 1], next) {
      string.pop()
    }

    string.push(next)
  }

  string
}

// Whether the middle knot is below the straight line between the other two.
fn sags(left: Knot, middle: Knot, right: Knot) -> Bool {
  (middle.y - left.y) * (right.x - left.x) > (right.y - left.y) * (middle.x - left.x)
}

fn is_steep(left: Knot, right: Knot) -> Bool {
  (right.y - left.y).abs() > steepest_foot * (right.x - left.x)
}

// Those of a taut string's knots, after its first, that a line needs in order to follow it.
fn knots_needed(string: [Knot]) -> List<Knot> {
  last = string[string.size - 1]
  chord = Waterline.through([string[0], last])

  // The knot that sags most is needed. A tie goes to the one that's nearest the middle, or else to
  // both, so that flipping an object just flips its line.
  needs = string.map(knot => {
    (knot.y - chord.row_at(knot.x), -(2 * knot.x - string[0].x - last.x).abs())
  })

  most = needs.max() else panic("the string has knots")
  if most.0 <= tolerance { return [last] }
  (some(left), some(right)) = (needs.find(most), needs.find_last_where(it => it == most))
    else panic("some knot is needed most")
  between = if left < right { knots_needed(string[left..=right]) } else { [] }
  knots_needed(string[..=left]) + between + knots_needed(string[right..])
}

// An object rests on its base, if that's close to its lowest ink. Otherwise it stands on legs, as a
// bridge or a lamp post does, and meets the water at their feet. Whatever is in the sky is as far
// off as can be, and so is mirrored in the horizon.
fn level(strokes: [Stroke]) -> Level {
  rows = silhouette.underside(strokes).sorted().reversed()
  foot = rows.first() else return horizon
  base = rows[rows.size * base_percent / 100]
  is_dipping = foot - base <= min(deepest_dip, stroke.bounds_of(strokes).height() / 4)
  geometry.level_near(if is_dipping { base } else { foot })
}
