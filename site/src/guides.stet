// The lines that are shown over the picture while it's worked on. They aren't part of it.
import ./rules/bending
import ./rules/geometry { Bounds }
import ./rules/gesture
import ./rules/objects { Object }
import ./state/pointer

pub view Guides() {
  tool = pointer.brush.tool

  if tool == :waterline {
    for object in pointer.shown_objects { <Waterline object={object}/> }
  }

  selected = pointer.subject else return

  if tool == :move or tool == :waterline { <SelectionBox bounds={selected.bounds().grown(6)}/> }
  if tool != :waterline { <Waterline object={selected} class="faint"/> }

  // With other tools, the knots show only if the line has a shape to see.
  if tool == :waterline or selected.waterline is :through(_) {
    <Knots object={selected} class.faint={tool != :waterline}/>
  }
}

view SelectionBox(bounds: Bounds) {
  <rect
    class="selection-box"
    x={bounds.left}
    y={bounds.top}
    width={bounds.width()}
    height={bounds.height()}
    rx="6"
  />
}

view Waterline(object: Object, ...g) {
  live knots = gesture.handle_of(object)

  <g class="waterline" class.by-hand={object.is_set_by_hand} ...>
    for i, to in @knots[1..] key i {
      <line x1={@knots[i].x} y1={@knots[i].y} x2={to.x} y2={to.y}/>
    }
  </g>
}

view Knots(object: Object, ...g) {
  knots = bending.knots_of(object) else return

  <g class="knots" class.by-hand={object.is_set_by_hand} ...>
    for i, knot in knots key i {
      <line x1={knot.x} y1={knot.y} x2={knot.x} y2={knot.y}/>
    }
  </g>
}
