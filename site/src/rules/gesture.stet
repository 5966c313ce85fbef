// What one press and drag of the pointer does to a scene. The page shows the outcome as the drag
// goes on, but keeps it only at the end, so a gesture that's interrupted changes nothing.
import ./bending
import ./eraser { Sweep }
import ./geometry { Point }
import ./placing { Linking }
import ./objects { Object }
import ./scene {
  Scene, has_room, has_same_hand_lines, invents_no_waterline, is_carried, is_given_line, keeps_work,
}
import ./stroke { Kind, Stroke }
import ./tools { Brush }
import ./waterline { Knot, Knots, Waterline }

// A line gets no point that's closer than this to the one before, which smooths out a shaky hand.
const point_spacing = 4.0
const lamp_spacing = 36.0

// Land has a broad edge, so that even a straight line makes a jetty.
const land_radius = 6

// A press this close to an object counts as on it.
const grasp = 12

// A press this close to a knot of a waterline counts as on it.
const knot_grasp = 9

// `blur` is how far a press may be from where it was meant, as a finger's is on a small screen.
pub data Hand { selected: Int? = none, blur: Int = 0 }

pub type Gesture =
  | drawing(Stroke, Linking)
  | blocking(Stroke, Linking)
  | marking_land(Stroke)
  | moving(id: Int, from: Point, to: Point)
  | shifting_line(id: Int, from: Point, to: Point, line: Waterline)
  | bending(id: Int, from: Point, to: Point, knots: Knots, index: Int)
  | erasing(Sweep)

// There's no gesture if the tool needs an object, and none was pressed.
pub fn begin(
  brush: Brush,
  at: Point,
  linking: Linking,
  scene: Scene,
  shown: [Object],
  hand: Hand = Hand {},
) -> Gesture? {
  match brush.tool {
    :pen => :drawing(dab(brush, :line, at), linking)
    :shape => :drawing(dab(brush, :shape, at), linking)
    :block => :blocking(dab(brush, :shape, at), linking)
    :lamp => :drawing(dab(brush, :lamps, at), linking)
    :land => :marking_land(Stroke { ..dab(brush, :shape, at), radius: land_radius })
    :move => :moving((try objects.at(shown, at, grasp)).id, at, at)
    :waterline => {
      if bending_at(shown, at, hand) is some(gesture) { return gesture }
      object = try with_waterline_at(shown, at, hand)
      :shifting_line(object.id, at, at, object.waterline)
    }
    :eraser => :erasing(Sweep(at, scene, shown))
  }
}

// Only the selected object's knots can be taken.
fn bending_at(shown: [Object], at: Point, hand: Hand) -> Gesture? {
  object = try shown.first_where(it => it.id == hand.selected)
  knots = try bending.knots_of(object)
  :bending(object.id, at, at, knots, try bending.knot_at(knots, at, max(knot_grasp, hand.blur)))
}

// The line that stands for an object's waterline, which sticks out a little at each end.
pub fn handle_of(object: Object) -> List<Knot> {
  bounds = object.bounds().grown(18)
  object.waterline.spanning(bounds.left, bounds.right)
}

// The object whose line is closest to the point. Away from any line, pressing the object will do.
fn with_waterline_at(shown: [Object], at: Point, hand: Hand) -> read Object? {
  reach = max(grasp, hand.blur)
  if not shown.any(object => gap_to_handle(object, at, reach) is not none) {
    return objects.at(shown, at, grasp)
  }

  // The pieces of an erased object share one line, so a tie goes to the selected one, or else to
  // the one that's in the point's column.
  shown.min_by(object => {
    bounds = object.bounds()
    gap = gap_to_handle(object, at, reach) else Int.max_value()
    (gap, object.id != hand.selected, not (bounds.left <= at.x <= bounds.right))
  })
}

// How far the point is from the object's line, if it's close enough to take hold of that. A line
// may be steep, so the columns beside the point count too.
fn gap_to_handle(object: Object, at: Point, reach: Int) -> Int? {
  handle = handle_of(object)
  (left, right) = (max(handle[0].x, at.x - reach), min(handle[handle.size - 1].x, at.x + reach))
  if left > right { return none }
  rows = List.filled_by(right - left + 1, i => Int(object.waterline.row_at(left + i)))
  is_close = rows.any(row => row <= at.y + reach) and rows.any(row => row >= at.y - reach)
  if is_close { (object.waterline.row_at(at.x) - at.y).abs() } else { none }
}

// A shape has a fine edge whatever the nib, so that its corners stay sharp.
fn dab(brush: Brush, kind: Kind, at: Point) -> Stroke {
  radius = match kind {
    :line => brush.nib.radius
    :shape => 1
    :lamps => brush.nib.radius + 3
  }

  Stroke { kind, color: brush.color, radius, points: [at] }
}

pub fn Gesture.reach(edit self, to: Point, scene: Scene, shown: [Object]) {
  match edit self {
    :drawing(stroke, _) if stroke.kind == :lamps => string_lamps(edit stroke, to)
    :drawing(stroke, _) | :marking_land(stroke) => extend(edit stroke, to)
    :blocking(stroke, _) => stroke.points = corners(stroke.points[0], to)
    :moving(_, _, end) | :shifting_line(_, _, end, _) | :bending(_, _, end, _, _) => end = to
    :erasing(sweep) => sweep.go_to(to, scene, shown)
  }
}

fn extend(edit stroke: Stroke, to: Point) {
  last = stroke.points[stroke.points.size - 1]
  if last.distance_to(to) >= point_spacing { stroke.points.push(to) }
}

// Lamps are evenly spaced, however fast the pointer goes.
fn string_lamps(edit stroke: Stroke, to: Point) {
  var last = stroke.points[stroke.points.size - 1]
  while last.distance_to(to) >= lamp_spacing {
    share = lamp_spacing / last.distance_to(to)
    dx = (share * F64(to.x - last.x)).round().to_int_clamped()
    dy = (share * F64(to.y - last.y)).round().to_int_clamped()
    last = geometry.point_near(last.x + dx, last.y + dy)
    stroke.points.push(last)
  }
}

fn corners(from: Point, to: Point) -> List<Point> {
  [from, Point { x: to.x, y: from.y }, to, Point { x: from.x, y: to.y }]
}

// `subject` is the object that the gesture was about.
pub data Outcome { scene: Scene, subject: Int? = none, meeting: Meeting? = none }

// A new stroke met an object. The page may have misjudged that, so it keeps the means to try again.
pub data Meeting { before: Scene, stroke: Stroke, neighbor: Int, has_joined: Bool }

pub fn Meeting.overruled(self) -> Outcome {
  claim is_drawn(@before, result.scene, @stroke)

  Gesture.drawing(@stroke, if @has_joined { :apart } else { :together }).outcome(@before)
}

// The scene has gained this one stroke, and lost nothing.
spec fn is_drawn(before: Scene, after: Scene, stroke: Stroke) -> Bool {
  keeps_work(before, after)
    and invents_no_waterline(before, after)
    and placing.links_only_what_it_touches(before, after, stroke)
    and placing.gives_lines_only_to_what_it_touches(before, after, stroke)
    and after.land == before.land
    and after.marks.size == before.marks.size + 1
    and after.marks[before.marks.size].stroke == stroke
}

// The gesture has done what it was for, and nothing else.
spec fn Gesture.is_done(self, before: Scene, after: Scene) -> Bool {
  match self {
    :drawing(stroke, _) | :blocking(stroke, _) => is_drawn(before, after, stroke)
    :erasing(sweep) => sweep.has_erased(before, after)
    :marking_land(patch) => {
      after.land == before.land + [patch]
        and after.marks == before.marks
        and has_same_hand_lines(before, after)
    }
    :moving(id, from, to) => {
      (dx, dy) = (to.x - from.x, to.y - from.y)
      if has_room(before, id, dx, dy) { return is_carried(before, after, id, dx, dy) }
      any across in min(0, dx)..=max(0, dx) {
        any down in min(0, dy)..=max(0, dy) { is_carried(before, after, id, across, down) }
      }
    }
    :shifting_line(id, from, to, line) => {
      if to.y == from.y { return identical(after, before) }
      is_given_line(before, after, id, line.shifted(0, to.y - from.y))
    }
    :bending(id, from, to, knots, index) => {
      if to == from { return identical(after, before) }
      (x, y) = bending.pulled(knots[index], from, to)
      is_given_line(before, after, id, :through(bending.with_knot_at(knots, index, x, y)))
    }
  }
}

pub fn Gesture.outcome(self, before: Scene) -> Outcome {
  spec after = result.scene
  claim @is_done(before, after)

  // Only the eraser costs a stroke or a quay, and nothing hands a waterline back to be guessed.
  claim if self is not :erasing(_) {
    after.land.starts_with(before.land)
      and after.marks.size >= before.marks.size
      and every i in 0..before.marks.size {
        before.hand_line_at(i) is none or after.hand_line_at(i) is not none
      }
  }

  // Overruling starts again from this same scene and stroke.
  claim if result.meeting is some(meeting) {
    identical(meeting.before, before) and is_drawn(before, after, meeting.stroke)
  }

  var scene = copy before
  match self {
    :drawing(stroke, linking) | :blocking(stroke, linking) => {
      placement = placing.place(edit scene, stroke, linking)
      meeting = placement.neighbor.map(neighbor => {
        Meeting { before, stroke, neighbor, has_joined: neighbor == placement.id }
      })

      Outcome { scene, subject: placement.id, meeting }
    }
    :erasing(sweep) => {
      sweep.erase(edit scene)
      Outcome { scene }
    }
    :marking_land(patch) => {
      scene.add_land(patch)
      Outcome { scene }
    }
    :moving(id, from, to) => {
      scene.move(id, to.x - from.x, to.y - from.y)
      Outcome { scene, subject: id }
    }
    :shifting_line(id, from, to, line) => {
      // A click only selects the object, and leaves its waterline to be guessed.
      if to.y != from.y { scene.set_waterline(id, line.shifted(0, to.y - from.y)) }
      Outcome { scene, subject: id }
    }
    :bending(id, from, to, knots, index) => {
      (x, y) = bending.pulled(knots[index], from, to)
      if to != from {
        scene.set_waterline(id, :through(bending.with_knot_at(knots, index, x, y)))
      }

      Outcome { scene, subject: id }
    }
  }
}
