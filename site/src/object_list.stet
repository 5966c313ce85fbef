// The list of the objects that the page has found, with the controls for the selected one.
import icons { Icon }
import ./paint/svg_path
import ./rules/bending
import ./rules/geometry
import ./rules/objects { Object }
import ./state/edits
import ./state/selection
import ./state/sketch
import ./commands

pub view ObjectList() {
  <section class="objects" aria-label="Objects">
    <h2>"Objects" <small>"nearest first"</small></h2>
    if sketch.objects_on_sheet.is_empty() {
      <p class="muted">"Nothing yet. Whatever you draw is listed here, with its waterline."</p>
    }
    <ul tabindex="-1">
      for object in sketch.objects_on_sheet.reversed() { <Row object={object}/> }
    </ul>
  </section>
}

view Row(object: Object) {
  live name = sketch.scene.name_of(object.id)
  live is_selected = selection.id == object.id

  <li class.selected={@is_selected}>
    <button
      class="plain"
      aria-label={@name}
      aria-pressed={@is_selected}
      on.click={selection.select(if @is_selected { none } else { object.id })}
    >
      <Thumbnail object={object}/>
      <span>
        <b>{@name}</b>
        <small>
          "{object.strokes.size.with_noun("stroke", "strokes")} · "
          if object.is_set_by_hand { <em>"set by hand"</em> } else { "guessed" }
        </small>
      </span>
    </button>
    if @is_selected { <Controls object={object}/> }
  </li>
}

view Controls(object: Object) {
  <div class="controls">
    <label>
      "Waterline"
      <input
        type="range"
        aria-label="Waterline's height"
        min={geometry.horizon}
        max={geometry.height}
        value={Int(object.waterline.lowest())}
        on.keydown={commands.keep_arrows(event)}
        on.input={edits.slide_waterline(geometry.level_near(value))}
      />
    </label>
    <button
      class="ghost icon small"
      aria-label="Remove"
      data-tip="Remove"
      on.click={edits.remove()}
    >
      <Icon name={icons.trash_2}/>
    </button>
  </div>
  <div class="controls shaping">
    <button
      class="small"
      disabled={bending.with_bend_added(object) is none}
      on.click={edits.add_bend()}
    >
      "Add a bend"
    </button>
    <button class="small" on.click={edits.make_level()}>"Make level"</button>
  </div>
  <div class="controls shaping">
    <button class="small" on.click={edits.flip()}>
      <Icon name={icons.arrow_left_right}/>
      "Flip"
    </button>
    <button class="small" on.click={edits.duplicate()}>
      <Icon name={icons.copy_icon}/>
      "Copy"
    </button>
  </div>
}

view Thumbnail(object: Object) {
  live box = object.bounds().grown(4)

  <svg viewBox="{@box.left} {@box.top} {@box.width()} {@box.height()}" aria-hidden="true">
    for i, stroke in object.strokes key i {
      <path
        class.filled={stroke.kind == :shape}
        d={svg_path.of(stroke)}
        stroke-width={stroke.radius * 2}
        style.color="rgb({stroke.color.red} {stroke.color.green} {stroke.color.blue})"
      />
    }
  </svg>
}
