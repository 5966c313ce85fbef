import ./sketch
import ./stage { Stage }
import ./toolbar { Toolbar }

view Page() {
  <div class="studio dark">
    <header>
      <h1>"Canal Reflection Pen"</h1>
    </header>
    <main>
      <Stage/>
      <p class="hint">{sketch.brush.tool.hint}</p>
      <Toolbar/>
    </main>
  </div>
}
