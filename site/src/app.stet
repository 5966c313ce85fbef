import icons { Icon }
import site
import widgets/tooltips { Tooltips }
import ./commands
import ./hint { Hint }
import ./object_list { ObjectList }
import ./sample
import ./scene { Scene }
import ./sketch
import ./stage { Stage }
import ./toolbar { Toolbar }
import ./weather { WeatherPanel }

const config = site.Config { base: "./", wasm: ["site/src/water"] }

view Page() {
  <div class="studio dark" on.keydown={commands.hear(event)}>
    <header>
      <h1>"Canal Reflection Pen"</h1>
      <button
        class="ghost icon"
        aria-label="Undo"
        data-tip="Undo"
        disabled={not sketch.history.can_undo()}
        on.click={sketch.undo()}
      >
        <Icon name={icons.undo_2}/>
      </button>
      <button
        class="ghost icon"
        aria-label="Redo"
        data-tip="Redo"
        disabled={not sketch.history.can_redo()}
        on.click={sketch.redo()}
      >
        <Icon name={icons.redo_2}/>
      </button>
      if sketch.scene.is_empty() {
        <button on.click={sketch.start_over(sample.venice())}>
          <Icon name={icons.landmark}/>"Show the sample"
        </button>
      } else {
        <button on.click={sketch.start_over(Scene())}>
          <Icon name={icons.file}/>"Empty canal"
        </button>
      }
    </header>
    <main>
      <Stage/>
      <Hint/>
      <Toolbar/>
    </main>
    <aside>
      <WeatherPanel/>
      <ObjectList/>
    </aside>
    <Tooltips/>
  </div>
}
