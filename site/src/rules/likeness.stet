// Whether two scenes are the same to the traveler. `==` can't say, since a scene also has traces of
// objects that have gone.
import ./scene { Scene }

// They have the same strokes, objects, names, waterlines and land, whatever else they hold.
pub spec fn show_the_same(a: Scene, b: Scene) -> Bool {
  a.marks == b.marks and a.land == b.land and every mark in a.marks {
    a.name_of(mark.owner) == b.name_of(mark.owner)
      and a.hand_line(mark.owner) == b.hand_line(mark.owner)
  }
}

// The other has each of this one's quays, and each of its strokes, in an object with the same name
// and the same line or none set by hand.
pub spec fn has_nothing_more(scene: Scene, other: Scene) -> Bool {
  scene.marks.size <= other.marks.size
    and (every patch in scene.land { other.land.has(patch) })
    and every mark in scene.marks {
      any twin in other.marks {
        twin.stroke == mark.stroke
          and other.name_of(twin.owner) == scene.name_of(mark.owner)
          and other.hand_line(twin.owner) == scene.hand_line(mark.owner)
      }
    }
}
