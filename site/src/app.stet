import icons { Icon }
import site
import widgets/toasts { ToastList }
import widgets/tooltips { Tooltips }
import ./rules/eraser { Sweep }
import ./rules/gesture { Gesture }
import ./rules/scene { Scene }
import ./sample/sample
import ./state/edits
import ./state/history
import ./state/sketch
import ./commands
import ./hint { Hint }
import ./object_list { ObjectList }
import ./stage { Stage }
import ./still
import ./toolbar { Toolbar }
import ./weather { WeatherPanel }

const config = site.Config { base: "./", wasm: ["site/src/water/water"] }

// Whatever handlers are added, only the traveler's hand stores a waterline, and only the eraser
// unmarks a quay.
claim never uses Scene.set_waterline except [
  Gesture.outcome,
  edits.slide_waterline,
  edits.add_bend,
  edits.make_level,
]

claim never uses Scene.erase_land except [Sweep.erase]

view Page() {
  <div class="studio dark" on.keydown={commands.hear(event)}>
    <Header/>
    <main>
      <Stage/>
      <Hint/>
    </main>
    <Toolbar/>
    <aside>
      <WeatherPanel/>
      <ObjectList/>
    </aside>
    <Tooltips/>
    <ToastList/>
  </div>
}

view Header() {
  <header>
    <h1>"Canal Reflection Pen"</h1>

    // This comes first, so that Undo and Redo stay under the pointer as it comes and goes.
    if sketch.can_bring_back {
      <HeaderButton
        label="Bring back last sketch"
        icon={icons.archive_restore}
        on.click={edits.bring_back()}
      />
    }
    <HeaderButton
      label="Undo"
      icon={icons.undo_2}
      class="ghost"
      disabled={not history.can_undo}
      on.click={history.undo()}
    />
    <HeaderButton
      label="Redo"
      icon={icons.redo_2}
      class="ghost"
      disabled={not history.can_redo}
      on.click={history.redo()}
    />
    if sketch.scene.is_empty() {
      <HeaderButton
        label="Show the sample"
        icon={icons.landmark}
        class="start-over"
        on.click={edits.start_over(sample.venice())}
      />
    } else {
      <HeaderButton
        label="Empty canal"
        icon={icons.file}
        class="start-over"
        on.click={edits.start_over(Scene())}
      />
    }
    <HeaderButton
      label="Save picture"
      icon={icons.download}
      class="primary"
      on.click={still.request()}
    />
  </header>
}

// On a phone only the icon shows.
view HeaderButton(label: Str, icon: icons.Drawing, ...button) {
  <button aria-label={label} ...>
    <Icon name={icon}/>
    <span class="wide-only">{label}</span>
  </button>
}
