// The lines that are shown over the picture while it's worked on. They aren't part of it.
import ./rules/geometry { Bounds }
import ./rules/gesture
import ./rules/objects { Object }
import ./sketch

pub view Guides() {
  tool = sketch.brush.tool

  if tool == :waterline {
    for object in sketch.shown_objects { <Waterline object={object}/> }
  }

  selected = sketch.selected else return

  if tool == :move or tool == :waterline { <Outline bounds={selected.bounds().grown(6)}/> }
  if tool != :waterline { <Waterline object={selected} class="faint"/> }
}

view Outline(bounds: Bounds) {
  <rect
    class="outline"
    x={bounds.left}
    y={bounds.top}
    width={bounds.width()}
    height={bounds.height()}
    rx="6"
  />
}

view Waterline(object: Object, ...g) {
  live line = gesture.handle_of(object)

  <g class="waterline" class.by-hand={object.is_set_by_hand} ...>
    <line x1={@line.left} x2={@line.right} y1={@line.top} y2={@line.top}/>
    for x in [@line.left, @line.right] { <circle cx={x} cy={@line.top} r="5"/> }
  </g>
}
