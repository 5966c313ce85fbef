// Whether two scenes are the same to the traveler. `==` can't say, since a scene also has traces of
// objects that have gone.
import ./scene { Mark, Scene }
import ./stroke { Stroke }
import ./waterline { Waterline }

// They have the same strokes, objects, names, waterlines and land, whatever else they hold.
pub spec fn show_the_same(a: Scene, b: Scene) -> Bool {
  a.marks == b.marks and a.land == b.land and every mark in a.marks {
    a.name_of(mark.owner) == b.name_of(mark.owner)
      and a.hand_line(mark.owner) == b.hand_line(mark.owner)
  }
}

// The other has each of this one's quays, and each of its strokes, in an object with the same name
// and the same line or none set by hand.
pub spec fn has_nothing_more(scene: Scene, other: Scene) -> Bool {
  scene.marks.size <= other.marks.size
    and scene.land.size <= other.land.size
    and (every patch in scene.land { other.land.has(patch) })
    and every mark in scene.marks {
      any twin in other.marks {
        twin.stroke == mark.stroke
          and other.name_of(twin.owner) == scene.name_of(mark.owner)
          and other.hand_line(twin.owner) == scene.hand_line(mark.owner)
      }
    }
}

pub fn are_alike(a: Scene, b: Scene) -> Bool {
  claim if show_the_same(a, b) { result }
  claim if result { has_nothing_more(a, b) and has_nothing_more(b, a) }

  a.marks.size == b.marks.size
    and have_same_items(a.land, b.land)
    and have_same_items(looks_of(a), looks_of(b))
}

// All that can be told of a stroke. The order of drawing shows only where an object's strokes meet,
// so `covered` counts the earlier ones that it touches.
data Look { stroke: Stroke, name: Text, hand_line: Waterline?, covered: Int }

fn looks_of(scene: Scene) -> List<Look> {
  List.filled_by(scene.marks.size, i => {
    Mark { stroke, owner, .. } = scene.marks[i]
    covered = scene.marks[..i].count(it => it.owner == owner and it.stroke.touches(stroke))
    Look { stroke, name: scene.name_of(owner), hand_line: scene.hand_line(owner), covered }
  })
}

fn have_same_items<T: Equal>(a: [T], b: [T]) -> Bool {
  a.size == b.size and a.all(item => b.has(item)) and b.all(item => a.has(item))
}
