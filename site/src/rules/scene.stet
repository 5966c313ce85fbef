// All that the traveler has made: strokes, the objects that they belong to, the waterlines that
// were set by hand, and the land. Only this file can change a scene, so its claims hold whatever
// the page does.
import json { Json }
import ./enclosure { Role }
import ./geometry { Bounds, Level }
import ./stroke { Stroke }
import ./waterline { Knots, Waterline }

// A copy stands this far to one side of its original.
const copy_gap = 40

// Each stroke is kept once, with the id of its one object. An object is just the strokes that have
// its id, so it can't be empty or share one.
pub data Mark { stroke: Stroke, owner: Int, role: Role = :plain }

pub Mark is Json { omits_defaults = true }

pub type Scene {
  pub readonly marks: List<Mark> = [],  // These are in the order that they were drawn.
  pub readonly land: List<Stroke> = [],

  // A guess is never stored, so it can't go stale or take the place of one of these. Each line
  // has its lowest row here, as when all were level. So old sketches open, and a tab that's still
  // running an old page can read a new one.
  hand_rows: Map<Int, Level> = Map(),
  hand_knots: Map<Int, Knots> = Map(),
  names: Map<Int, Text> = Map(),
  next_id: Int = 1,
}
  claim every mark in @marks { mark.owner < @next_id }
  claim every id, _ in @hand_rows { id < @next_id }

pub Scene is Json { hand_rows as "hand_lines" }

pub fn Scene.new() -> Scene { Scene {} }

pub fn Scene.is_empty(self) -> Bool { @marks.is_empty() and @land.is_empty() }

pub fn Scene.has(self, id: Int) -> Bool {
  claim result == any mark in @marks { mark.owner == id }

  @marks.any(mark => mark.owner == id)
}

pub fn Scene.strokes_of(self, id: Int) -> List<Stroke> {
  claim result.size == @marks.count(mark => mark.owner == id)
  claim every mark in @marks { mark.owner != id or result.has(mark.stroke) }

  // They're in the order that they were drawn, so a window stays on top of its wall.
  claim every i, mark in @marks {
    mark.owner != id or result.get(@marks[..i].count(it => it.owner == id)) == mark.stroke
  }

  prove every i, mark in @marks {
    mark.owner != id
      or @marks.filter(it => it.owner == id).get(@marks[..i].count(it => it.owner == id)) == mark
  } by {
    prove @marks == @marks[..i] + @marks[i..]
    filter_join(@marks[..i], @marks[i..], it => it.owner == id)
  }

  @marks.filter(mark => mark.owner == id).map(mark => mark.stroke)
}

pub fn Scene.name_of(self, id: Int) -> Text { @names.get(id) else "Sketch {id}" }

// The waterline that was set by hand for this object, if there is one.
pub fn Scene.hand_line(self, id: Int) -> Waterline? {
  row = try @hand_rows.get(id)
  if @hand_knots.get(id) is some(knots) { Waterline.through(knots) } else { Waterline.level(row) }
}

fn Scene.put_hand_line(edit self, id: Int, take line: Waterline?) {
  proved require line is none or id < @next_id
  claim every other: Int {
    @hand_line(other) == if other == id { line } else { (old self).hand_line(other) }
  }

  claim identical(self, Scene { ..old self, hand_rows: @hand_rows, hand_knots: @hand_knots })

  if line is some(set) { @hand_rows[id] = set.lowest() } else { @hand_rows.swap_remove(id) }
  if line is some(:through(knots)) { @hand_knots[id] = knots } else { @hand_knots.swap_remove(id) }
}

pub spec fn has_same_hand_lines(before: Scene, after: Scene) -> Bool {
  every id: Int { after.hand_line(id) == before.hand_line(id) }
}

// The waterline that was set by hand for the object that this mark is in, if there is one.
pub fn Scene.hand_line_at(self, index: Int) -> Waterline? { @hand_line(@marks[index].owner) }

// Neither is set by hand, or both are, and on the same row in every column.
pub spec fn is_same_line(before: Waterline?, after: Waterline?) -> Bool {
  match before {
    some(line) => after is some(now) and every x: Int { now.row_at(x) == line.row_at(x) }
    none => after is none
  }
}

// Every stroke is still in its place, and under any waterline that it had been given by hand.
pub spec fn keeps_work(before: Scene, after: Scene) -> Bool {
  before.marks.size <= after.marks.size and every i in 0..before.marks.size {
    after.marks[i].stroke == before.marks[i].stroke
      and (before.hand_line_at(i) is none
        or is_same_line(before.hand_line_at(i), after.hand_line_at(i)))
  }
}

// No guess has been stored as if it were set by hand.
pub spec fn invents_no_waterline(before: Scene, after: Scene) -> Bool {
  every id: Int {
    after.hand_line(id) is none
      or any earlier: Int { before.hand_line(earlier) == after.hand_line(id) }
  }
}

// Makes the stroke an object of its own, and returns that object's id.
pub fn Scene.add(edit self, stroke: Stroke, role: Role = :plain) -> Int {
  claim @marks == old @marks + [Mark { stroke, owner: result, role }]
  claim not (old self).has(result) and @hand_line(result) is none
  claim keeps_work(old self, self) and @land == old @land and has_same_hand_lines(old self, self)

  id = @next_id
  @next_id += 1
  @marks.push(Mark { stroke, owner: id, role })
  id
}

// One object has one waterline, so two that were given different ones by hand have to stay apart.
pub fn Scene.can_join(self, a: Int, b: Int) -> Bool {
  if a == b or not @has(a) or not @has(b) { return false }
  (some(line_a), some(line_b)) = (@hand_line(a), @hand_line(b)) else return true
  line_a.coincides_with(line_b)
}

// Gives the other object's strokes to the keeper, if they can be joined.
pub fn Scene.join(edit self, keeper: Int, other: Int) -> ignorable Bool {
  claim result == (old self).can_join(keeper, other)
  claim invents_no_waterline(old self, self)
  claim every i, mark in old @marks {
    @hand_line_at(i) == (old self).hand_line_at(i)
      or (mark.owner == keeper and (old self).hand_line(other) is not none)
      or (mark.owner == other and (old self).hand_line(keeper) is not none)
  }

  claim keeps_work(old self, self) and @marks.size == old @marks.size and @land == old @land
  claim every i, mark in old @marks {
    @marks[i].owner == if result and mark.owner == other { keeper } else { mark.owner }
  }

  if not @can_join(keeper, other) { return false }
  for edit mark in @marks {
    if mark.owner == other { mark.owner = keeper }
  }

  if @hand_line(keeper) is none { @put_hand_line(keeper, @hand_line(other)) }
  @put_hand_line(other, none)
  @names.swap_remove(other)

  // Most strokes join an object at once. Their ids are used again, so that names count up by ones.
  if other == @next_id - 1 { @next_id = other }
  true
}

// The object has been given this waterline by hand. Every stroke and quay, and every other
// waterline, is as it was.
pub spec fn is_given_line(before: Scene, after: Scene, id: Int, line: Waterline) -> Bool {
  after.marks == before.marks and after.land == before.land and every i, mark in before.marks {
    after.hand_line_at(i) == if mark.owner == id { some(line) } else { before.hand_line_at(i) }
  }
}

pub fn Scene.set_waterline(edit self, id: Int, line: Waterline) {
  claim is_given_line(old self, self, id, line)

  if @has(id) { @put_hand_line(id, line) }
}

pub fn Scene.rename(edit self, id: Int, name: Str) {
  claim @marks == old @marks and has_same_hand_lines(old self, self) and @land == old @land

  @names[id] = name
}

// The object's strokes, and any waterline that it was given by hand, have all gone by just
// (dx, dy). Every other stroke, waterline and quay is as it was.
pub spec fn is_carried(before: Scene, after: Scene, id: Int, dx: Int, dy: Int) -> Bool {
  after.land == before.land
    and after.marks.size == before.marks.size
    and every i, mark in before.marks {
      (across, down) = if mark.owner == id { (dx, dy) } else { (0, 0) }
      after.marks[i].owner == mark.owner
        and stroke.is_translated(mark.stroke, after.marks[i].stroke, across, down)
        and match before.hand_line_at(i) {
          some(line) =>
            after.hand_line_at(i) is some(now) and waterline.is_translated(line, now, across, down)
          none => after.hand_line_at(i) is none
        }
    }
}

// Going by (dx, dy) would leave the object on the sheet, and its waterline on the water.
pub spec fn has_room(scene: Scene, id: Int, dx: Int, dy: Int) -> Bool {
  scene.has(id)
    and (every mark in scene.marks { mark.owner != id or mark.stroke.has_room(dx, dy) })
    and if scene.hand_line(id) is some(line) { line.has_room(dy) }
}

// Moves an object as far toward (dx, dy) as the sheet allows. A waterline that was set by hand goes
// along, and stays at the same place on the object.
pub fn Scene.move(edit self, id: Int, dx: Int, dy: Int) {
  spec shift = (old self).allowed_shift(id, dx, dy)
  claim @marks.size == old @marks.size and @land == old @land
  claim every i, mark in old @marks {
    stroke = if mark.owner == id { mark.stroke.shifted(shift.0, shift.1) } else { mark.stroke }
    @marks[i] == Mark { ..mark, stroke }
  }

  claim every other: Int {
    if other == id and (old self).hand_line(id) is some(line) {
      @hand_line(id) is some(now) and waterline.is_translated(line, now, shift.0, shift.1)
    } else {
      @hand_line(other) == (old self).hand_line(other)
    }
  }

  // Nothing is bent, even at the edge of the sheet, and only an edge cuts a move short.
  claim is_carried(old self, self, id, shift.0, shift.1)
  claim if has_room(old self, id, dx, dy) { shift == (dx, dy) }

  (across, down) = @allowed_shift(id, dx, dy)
  for edit mark in @marks {
    if mark.owner == id { mark.stroke = mark.stroke.shifted(across, down) }
  }

  if @hand_line(id) is some(line) { @put_hand_line(id, line.shifted(across, down)) }
}

fn Scene.allowed_shift(self, id: Int, dx: Int, dy: Int) -> (Int, Int) {
  claim if @has(id) { has_room(self, id, result.0, result.1) }
  claim if has_room(self, id, dx, dy) { result == (dx, dy) }
  claim min(0, dx) <= result.0 <= max(0, dx) and min(0, dy) <= result.1 <= max(0, dy)

  strokes = @strokes_of(id)
  points = strokes.flat_map(stroke => stroke.points)
  bounds = geometry.bounds_of(points)

  prove every mark in @marks {
    mark.owner != id or every point in mark.stroke.points { points.has(point) }
  }

  // If each stroke has room, so has the rectangle round them all.
  prove if has_room(self, id, dx, dy) {
    0 <= bounds.left + dx
      and bounds.right + dx <= geometry.width
      and 0 <= bounds.top + dy
      and bounds.bottom + dy <= geometry.height
  } by {
    prove every stroke in strokes { stroke.has_room(dx, dy) }
    prove every point in points {
      0 <= point.x + dx <= geometry.width and 0 <= point.y + dy <= geometry.height
    }
  }

  across = min(max(dx, -bounds.left), geometry.width - bounds.right)
  down = min(max(dy, -bounds.top), geometry.height - bounds.bottom)
  line = @hand_line(id) else return (across, down)
  (across, line.allowed_drop(down))
}

// These are the columns of the leftmost and the rightmost points that were drawn in the object.
spec fn Scene.spans(self, id: Int, left: Int, right: Int) -> Bool {
  (every mark in @marks {
    mark.owner != id or every point in mark.stroke.points { left <= point.x <= right }
  })
    and @reaches(id, left)
    and @reaches(id, right)
}

spec fn Scene.reaches(self, id: Int, x: Int) -> Bool {
  any mark in @marks {
    mark.owner == id and any point in mark.stroke.points { point.x == x }
  }
}

fn Scene.edges_of(self, id: Int) -> Bounds {
  claim if @has(id) { @spans(id, result.left, result.right) }

  stroke.edges_of(@strokes_of(id))
}

// Every stroke is still in its place and its object. Every object but this one has the strokes, the
// waterline and the name that it had, and the land is as it was.
spec fn leaves_others(before: Scene, after: Scene, id: Int) -> Bool {
  after.land == before.land
    and after.marks.size >= before.marks.size
    and (every i, mark in before.marks {
      after.marks[i].owner == mark.owner and (mark.owner == id or after.marks[i] == mark)
    })
    and (every other: Int {
      other == id or after.hand_line(other) == before.hand_line(other)
    })
    and identical(after.names, before.names)
}

// The object's strokes, and any waterline that it was given by hand, have been turned over between
// these columns.
spec fn is_flipped(before: Scene, after: Scene, id: Int, left: Int, right: Int) -> Bool {
  (every i, mark in before.marks {
    mark.owner != id or stroke.is_flipped(mark.stroke, after.marks[i].stroke, left, right)
  })
    and match before.hand_line(id) {
      some(line) =>
        after.hand_line(id) is some(now) and waterline.is_flipped(line, now, left, right)
      none => after.hand_line(id) is none
    }
}

// Turns an object over where it stands, with any waterline that was set by hand. One that would
// land on itself is left alone, so that there's nothing to undo.
pub fn Scene.flip(edit self, id: Int) {
  spec sides = (old self).edges_of(id)
  claim leaves_others(old self, self, id) and @marks.size == old @marks.size
  claim if @has(id) { @spans(id, sides.left, sides.right) }
  claim identical(self, Scene { ..old self, marks: @marks, hand_knots: @hand_knots })
  claim every other: Int {
    knots = (old @hand_knots).get(other)
    is_turned = other == id and not (old self).is_symmetric(id, sides)
    @hand_knots.get(other)
      == if is_turned { knots.map(it => waterline.flipped(it, sides)) } else { knots }
  }

  claim if (old self).is_symmetric(id, sides) {
    identical(self, old self)
  } else {
    is_flipped(old self, self, id, sides.left, sides.right)
  }

  edges = @edges_of(id)
  if @is_symmetric(id, edges) { return }
  for edit mark in @marks {
    if mark.owner == id { mark.stroke = mark.stroke.flipped(edges) }
  }

  if edit @hand_knots.get(id) is some(knots) { knots = waterline.flipped(knots, edges) }
}

fn Scene.is_symmetric(self, id: Int, edges: Bounds) -> Bool {
  if @hand_knots.get(id) is some(knots) and waterline.flipped(knots, edges) != knots {
    return false
  }

  @marks.all(mark => mark.owner != id or mark.stroke.is_symmetric(edges))
}

// Flipping an object twice gives back exactly the scene that there was. This is only here to be
// proved.
pub fn flipped_twice(scene: Scene, id: Int) -> Scene {
  claim result == scene

  var after = copy scene
  after.flip(id)
  spec once = after
  spec edges = scene.edges_of(id)
  spec again = once.edges_of(id)
  after.flip(id)

  // The first flip leaves the same edges, so the second is made too, and about the same middle.
  prove scene.is_symmetric(id, edges) or (again.left, again.right) == (edges.left, edges.right)
  prove scene.is_symmetric(id, edges) or not once.is_symmetric(id, again)
  prove after.marks == scene.marks
  after
}

// Every point of the object would be on the sheet, if it were this far to the right.
spec fn fits(scene: Scene, id: Int, dx: Int) -> Bool {
  every mark in scene.marks { mark.owner != id or mark.stroke.has_room(dx, 0) }
}

// The scene ends with a new object. It has just this one's strokes, in their order, and any
// waterline that was set by hand, all dx to the right.
spec fn is_copied(before: Scene, after: Scene, id: Int, twin: Int, dx: Int) -> Bool {
  strokes = before.strokes_of(id)
  not before.has(twin)
    and after.marks.size == before.marks.size + strokes.size
    and (every i, original in strokes {
      mark = after.marks[before.marks.size + i]
      mark.owner == twin and stroke.is_translated(original, mark.stroke, dx, 0)
    })
    and match before.hand_line(id) {
      some(line) => after.hand_line(twin) is some(now) and waterline.is_translated(line, now, dx, 0)
      none => after.hand_line(twin) is none
    }
}

// Makes a copy of an object beside it, and returns the copy's id. There's none if the object isn't
// there.
pub fn Scene.duplicate(edit self, id: Int) -> Int? {
  claim (result is not none) == (old self).has(id)
  claim match result {
    some(twin) => is_copied(old self, self, id, twin, (old self).shift_of_copy(id))
      and leaves_others(old self, self, twin)
    none => identical(self, old self)
  }

  if not @has(id) { return none }
  (own, across) = (@marks.filter(mark => mark.owner == id), @shift_of_copy(id))
  twin = @next_id
  @next_id += 1
  @marks.append(own.map(mark => Mark {
    ..mark,
    stroke: mark.stroke.shifted(across, 0),
    owner: twin,
  }))

  if @hand_line(id) is some(line) { @put_hand_line(twin, line.shifted(across, 0)) }
  twin
}

fn Scene.shift_of_copy(self, id: Int) -> Int {
  claim if @has(id) {
    result == if fits(self, id, 40) { 40 } else if fits(self, id, -40) { -40 } else { 0 }
  }

  claim every stroke in @strokes_of(id) { stroke.has_room(result, 0) }

  edges = @edges_of(id)
  if edges.right + copy_gap <= geometry.width { return copy_gap }
  if edges.left >= copy_gap { -copy_gap } else { 0 }
}

// Takes one stroke away. The rest of its object keeps any waterline that was set by hand.
pub fn Scene.erase(edit self, index: Int) {
  require 0 <= index < @marks.size
  claim @marks == (old @marks)[..index] + (old @marks)[index + 1..]
  claim has_same_hand_lines(old self, self) and @land == old @land

  @marks.remove(index)
}

pub fn Scene.remove(edit self, id: Int) {
  claim @marks == (old @marks).filter(mark => mark.owner != id) and @land == old @land
  claim every other: Int {
    other == id or @hand_line(other) == (old self).hand_line(other)
  }

  @marks.retain(mark => mark.owner != id)
  @put_hand_line(id, none)
  @names.swap_remove(id)
}

// Makes a new object of those of this one's marks whose indexes are listed. Both parts keep a
// waterline that was set by hand.
pub fn Scene.split(edit self, id: Int, indexes: [Int]) {
  claim keeps_work(old self, self) and @marks.size == old @marks.size and @land == old @land
  claim every i in 0..@marks.size { @hand_line_at(i) == (old self).hand_line_at(i) }
  claim every i, mark in old @marks {
    @marks[i].owner == if mark.owner == id and indexes.has(i) { old @next_id } else { mark.owner }
  }

  part = @next_id
  @next_id += 1
  @put_hand_line(part, @hand_line(id))
  for i, edit mark in @marks {
    if mark.owner == id and indexes.has(i) { mark.owner = part }
  }
}

pub fn Scene.add_land(edit self, patch: Stroke) {
  claim identical(self, Scene { ..old self, land: old @land + [patch] })

  @land.push(patch)
}

pub fn Scene.erase_land(edit self, index: Int) {
  require 0 <= index < @land.size
  claim identical(self, Scene { ..old self, land: @land })
  claim @land == (old @land)[..index] + (old @land)[index + 1..]

  @land.remove(index)
}
