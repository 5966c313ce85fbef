// The lines that are shown over the picture while it's worked on. They aren't part of it.
import ./rules/geometry { Bounds }
import ./rules/gesture
import ./rules/objects { Object }
import ./sketch

pub view Guides() {
  tool = sketch.brush.tool

  if tool == :waterline {
    for object in sketch.shown_objects { <Waterline object={object}/> }
  }

  selected = sketch.selected else return

  if tool == :move or tool == :waterline { <Outline bounds={selected.bounds().grown(6)}/> }
  if tool != :waterline { <Waterline object={selected} class="faint"/> }
}

view Outline(bounds: Bounds) {
  <rect
    class="outline"
    x={bounds.left}
    y={bounds.top}
    width={bounds.width()}
    height={bounds.height()}
    rx="6"
  />
}

view Waterline(object: Object, ...g) {
  live knots = gesture.handle_of(object)

  <g class="waterline" class.by-hand={object.is_set_by_hand} ...>
    for i, to in @knots[1..] key i {
      <line x1={@knots[i].x} y1={@knots[i].y} x2={to.x} y2={to.y}/>
    }
    for end in [@knots[0], @knots[@knots.size - 1]] key end.x {
      <circle cx={end.x} cy={end.y} r="5"/>
    }
  </g>
}
