// The picture, and the surface over it that hears the pointer.
import browser
import ./geometry { Point, height, horizon, width }
import ./ink
import ./light { Light }
import ./scenery
import ./sketch

pub view Stage() {
  <div class="stage">
    <canvas role="img" aria-label="The canal" on.mount={await animate(element)}></canvas>
    <svg
      class="surface"
      viewBox="0 0 {width} {height}"
      aria-hidden="true"
      on.pointerdown={if event.button == 0 { sketch.begin(event.id, point_of(event), event.shift) }}
      on.pointermove={sketch.reach(event.id, point_of(event))}
      on.pointerup={sketch.finish(event.id)}
      on.pointercancel={sketch.interrupt(event.id)}
    ></svg>
  </div>
}

// The event gives pixels on the screen, and the sheet may be shown at any size.
fn point_of(event: PointerEvent) -> Point {
  x = event.x * F64(width) / event.width
  y = event.y * F64(height) / event.height
  geometry.point_near(x.round().to_int_clamped(), y.round().to_int_clamped())
}

fn animate(canvas: HTMLCanvasElement) {
  pen = canvas.get_context("2d") else return
  ink.start_sheet(pen, width)
  loop {
    scenery.draw_sky(pen, :sunset)
    pen.fill_style = Light.sunset.depths.hex()
    pen.fill_rect(0, horizon, width, height - horizon)
    scenery.draw_objects(pen, sketch.shown_objects)
    _ = await Window.next_frame()
  }
}
