// All that the traveler has made: strokes, the objects that they belong to, the waterlines that
// were set by hand, and the land. Only this file and its parts in scene/ can change a scene, so
// their claims hold whatever the page does.
part scene/hand_lines, scene/moving, scene/flipping, scene/copying, scene/specs

import json { Json }
import ./enclosure { Role }
import ./geometry { Bounds, Level }
import ./stroke { Stroke }
import ./waterline { Knots, Waterline }

// Each stroke is kept once, with the id of its one object. An object is just the strokes that have
// its id, so it can't be empty or share one.
pub data Mark { stroke: Stroke, owner: Int, role: Role = :plain }

pub Mark is Json { omits_defaults = true }

pub type Scene {
  pub readonly marks: List<Mark> = [],  // These are in the order that they were drawn.
  pub readonly land: List<Stroke> = [],

  // Every line that was set by hand has its lowest row in the first map, as when all were level,
  // and any knots in the second. So old sketches open, and a tab that's still running an old page
  // can read a new one. Use these through scene/hand_lines.stet. A guess is never stored, so it
  // can't go stale or take the place of one of these.
  hand_rows: Map<Int, Level> = Map(),
  hand_knots: Map<Int, Knots> = Map(),
  names: Map<Int, Text> = Map(),
  next_id: Int = 1,
}
  claim every mark in @marks { mark.owner < @next_id }
  claim every id, _ in @hand_rows { id < @next_id }

pub Scene is Json { hand_rows as "hand_lines" }

pub fn Scene.new() -> Scene { Scene {} }

pub fn Scene.is_empty(self) -> Bool { @marks.is_empty() and @land.is_empty() }

pub fn Scene.has(self, id: Int) -> Bool {
  claim result == any mark in @marks { mark.owner == id }

  @marks.any(mark => mark.owner == id)
}

pub fn Scene.strokes_of(self, id: Int) -> List<Stroke> {
  claim result.size == @marks.count(mark => mark.owner == id)
  claim every mark in @marks { mark.owner != id or result.has(mark.stroke) }

  // They're in the order that they were drawn, so a window stays on top of its wall.
  claim every i, mark in @marks {
    mark.owner != id or result.get(@marks[..i].count(it => it.owner == id)) == mark.stroke
  }

  prove every i, mark in @marks {
    mark.owner != id
      or @marks.filter(it => it.owner == id).get(@marks[..i].count(it => it.owner == id)) == mark
  } by {
    prove @marks == @marks[..i] + @marks[i..]
    filter_join(@marks[..i], @marks[i..], it => it.owner == id)
  }

  @marks.filter(mark => mark.owner == id).map(mark => mark.stroke)
}

fn Scene.edges_of(self, id: Int) -> Bounds {
  claim if @has(id) { @spans(id, result.left, result.right) }

  stroke.edges_of(@strokes_of(id))
}

pub fn Scene.name_of(self, id: Int) -> Text { @names.get(id) else "Sketch {id}" }

// Makes the stroke an object of its own, and returns that object's id.
pub fn Scene.add(edit self, stroke: Stroke, role: Role = :plain) -> Int {
  claim @marks == old @marks + [Mark { stroke, owner: result, role }]
  claim not (old self).has(result) and @hand_line(result) is none
  claim keeps_work(old self, self) and @land == old @land and has_same_hand_lines(old self, self)

  id = @next_id
  @next_id += 1
  @marks.push(Mark { stroke, owner: id, role })
  id
}

// One object has one waterline, so two that were given different ones by hand have to stay apart.
pub fn Scene.can_join(self, a: Int, b: Int) -> Bool {
  if a == b or not @has(a) or not @has(b) { return false }
  (some(line_a), some(line_b)) = (@hand_line(a), @hand_line(b)) else return true
  line_a.coincides_with(line_b)
}

// Gives the other object's strokes to the keeper, if they can be joined.
pub fn Scene.join(edit self, keeper: Int, other: Int) -> ignorable Bool {
  claim result == (old self).can_join(keeper, other)
  claim invents_no_waterline(old self, self)
  claim every i, mark in old @marks {
    @hand_line_at(i) == (old self).hand_line_at(i)
      or (mark.owner == keeper and (old self).hand_line(other) is not none)
      or (mark.owner == other and (old self).hand_line(keeper) is not none)
  }

  claim keeps_work(old self, self) and @marks.size == old @marks.size and @land == old @land
  claim every i, mark in old @marks {
    @marks[i].owner == if result and mark.owner == other { keeper } else { mark.owner }
  }

  if not @can_join(keeper, other) { return false }
  for edit mark in @marks {
    if mark.owner == other { mark.owner = keeper }
  }

  if @hand_line(keeper) is none { @put_hand_line(keeper, @hand_line(other)) }
  @put_hand_line(other, none)
  @names.swap_remove(other)

  // Most strokes join an object at once. Their ids are used again, so that names count up by ones.
  if other == @next_id - 1 { @next_id = other }
  true
}

pub fn Scene.set_waterline(edit self, id: Int, line: Waterline) {
  claim is_given_line(old self, self, id, line)

  if @has(id) { @put_hand_line(id, line) }
}

pub fn Scene.rename(edit self, id: Int, name: Str) {
  claim @marks == old @marks and has_same_hand_lines(old self, self) and @land == old @land

  @names[id] = name
}

// Takes one stroke away. The rest of its object keeps any waterline that was set by hand.
pub fn Scene.erase(edit self, index: Int) {
  require 0 <= index < @marks.size
  claim @marks == (old @marks)[..index] + (old @marks)[index + 1..]
  claim has_same_hand_lines(old self, self) and @land == old @land

  @marks.remove(index)
}

pub fn Scene.remove(edit self, id: Int) {
  claim @marks == (old @marks).filter(mark => mark.owner != id) and @land == old @land
  claim every other: Int {
    other == id or @hand_line(other) == (old self).hand_line(other)
  }

  @marks.retain(mark => mark.owner != id)
  @put_hand_line(id, none)
  @names.swap_remove(id)
}

// Makes a new object of those of this one's marks whose indexes are listed. Both parts keep a
// waterline that was set by hand.
pub fn Scene.split(edit self, id: Int, indexes: [Int]) {
  claim keeps_work(old self, self) and @marks.size == old @marks.size and @land == old @land
  claim every i in 0..@marks.size { @hand_line_at(i) == (old self).hand_line_at(i) }
  claim every i, mark in old @marks {
    @marks[i].owner == if mark.owner == id and indexes.has(i) { old @next_id } else { mark.owner }
  }

  part = @next_id
  @next_id += 1
  @put_hand_line(part, @hand_line(id))
  for i, edit mark in @marks {
    if mark.owner == id and indexes.has(i) { mark.owner = part }
  }
}

pub fn Scene.add_land(edit self, patch: Stroke) {
  claim identical(self, Scene { ..old self, land: old @land + [patch] })

  @land.push(patch)
}

pub fn Scene.erase_land(edit self, index: Int) {
  require 0 <= index < @land.size
  claim identical(self, Scene { ..old self, land: @land })
  claim @land == (old @land)[..index] + (old @land)[index + 1..]

  @land.remove(index)
}
