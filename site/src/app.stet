import site
import widgets/tooltips { Tooltips }
import ./object_list { ObjectList }
import ./sketch
import ./stage { Stage }
import ./toolbar { Toolbar }

const config = site.Config { base: "./", wasm: ["site/src/water"] }

view Page() {
  <div class="studio dark">
    <header>
      <h1>"Canal Reflection Pen"</h1>
    </header>
    <main>
      <Stage/>
      <p class="hint">{sketch.brush.tool.hint}</p>
      <Toolbar/>
    </main>
    <aside><ObjectList/></aside>
    <Tooltips/>
  </div>
}
