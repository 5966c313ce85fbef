// The tools, paints and nibs, under the picture.
import icons { Icon }
import ./rules/color { Color }
import ./rules/tools { Brush, Nib, Paint, Tool }
import ./state/pointer

table icon_of(tool: Tool) -> icons.Drawing {
  :pen       => icons.pen_line
  :shape     => icons.pentagon
  :block     => icons.square
  :lamp      => icons.lightbulb
  :land      => icons.brick_wall
  :move      => icons.hand
  :waterline => icons.waves
  :eraser    => icons.eraser
}

pub view Toolbar() {
  <div class="toolbar">
    <div class="tools" role="group" aria-label="Tool">
      for tool in Tool.all {
        <button
          class="plain"
          aria-pressed={pointer.brush.tool == tool}
          data-tip={tool.hint}
          data-tip-keys={tool.keys.upper_ascii()}
          data-tip-side="top"
          on.click={pointer.set_brush(Brush { ..pointer.brush, tool })}
        >
          <Icon name={icon_of(tool)}/>
          {tool.label}
        </button>
      }
    </div>
    <Paints/>
    <Nibs/>
  </div>
}

fn choose_color(color: Color) { pointer.set_brush(Brush { ..pointer.brush, color }) }

view Paints() {
  <div class="paints" role="group" aria-label="Color">
    for paint in Paint.all {
      <button
        class="plain"
        aria-label={paint.label}
        aria-pressed={pointer.brush.color == paint.color}
        style.background-color="rgb({paint.color.red} {paint.color.green} {paint.color.blue})"
        on.click={choose_color(paint.color)}
      ></button>
    }
    <input
      type="color"
      aria-label="Any color"
      value={pointer.brush.color.hex()}
      on.input={if color.parse(value) is some(chosen) { choose_color(chosen) }}
    />
  </div>
}

view Nibs() {
  <div class="nibs" role="group" aria-label="Nib">
    for nib in Nib.all {
      <button
        class="plain"
        aria-label={nib.label}
        aria-pressed={pointer.brush.nib == nib}
        on.click={pointer.set_brush(Brush { ..pointer.brush, nib })}
      >
        <span style.width="{nib.radius * 2 + 2}px"></span>
      </button>
    }
  </div>
}
