// The picture, and the surface over it that hears the pointer.
import browser
import ./paint/ink
import ./paint/painter { Painter, Subject }
import ./rules/geometry { Point, height, width }
import ./state/pointer
import ./guides { Guides }
import ./still
import ./weather

// How many of the screen's pixels a press may miss by.
const finger_blur = 22.0
const mouse_blur = 7.0

// When a browser's graphics restart, it gives each canvas back in its own time, blank and unscaled.
var is_wiped = false

pub view Stage() {
  <div class="stage">
    <canvas role="img" aria-label="The canal" on.mount={await animate(element)}></canvas>
    <svg
      class="surface using-{pointer.brush.tool.name}"
      viewBox="0 0 {width} {height}"
      aria-hidden="true"
      on.pointerdown={if event.button == 0 { press(event) }}
      on.pointermove={follow(event)}
      on.pointerup={pointer.finish(event.id)}
      on.pointercancel={pointer.interrupt(event.id)}
    >
      <Guides/>
    </svg>
  </div>
}

fn press(event: PointerEvent) {
  blur = (if event.touch { finger_blur } else { mouse_blur }) * F64(width) / event.width
  pointer.begin(event.id, point_of(event), event.shift, blur.to_int_clamped())
}

// A browser sends one move for each frame, with the ones in between folded into it. Without those,
// a quick curve would have corners.
fn follow(event: PointerEvent) {
  for step in folded_into(event) {
    (x, y) = (event.x + step.client_x - event.client_x, event.y + step.client_y - event.client_y)
    pointer.reach(event.id, point_of(PointerEvent { ..event, x, y }))
  }

  pointer.reach(event.id, point_of(event))
}

// Some browsers don't offer these, and nor does a page that's served without HTTPS.
fn folded_into(event: PointerEvent) -> List<browser.PointerEvent> {
  move = browser.event_of(event.handle)?.as<browser.PointerEvent>() else return []
  move.get_coalesced_events() catch _ { [] }
}

// The event gives pixels on the screen, and the sheet may be shown at any size.
fn point_of(event: PointerEvent) -> Point {
  x = event.x * F64(width) / event.width
  y = event.y * F64(height) / event.height
  geometry.point_near(x.round().to_int_clamped(), y.round().to_int_clamped())
}

fn animate(canvas: HTMLCanvasElement) {
  pen = canvas.get_context("2d") else return
  var painter = Painter()
  for used in painter.pens() + [pen] { used.canvas.on_contextrestored(_ => @is_wiped = true) }
  var last_frame = await Window.next_frame()
  loop {
    now = await Window.next_frame()

    // A very fast screen gets every other frame, and a hidden tab's long gap counts as a short one.
    if now - last_frame < 10.0 { continue }
    seconds = if weather.is_paused { 0.0 } else { min(now - last_frame, 100.0) / 1000.0 }
    last_frame = now

    pixels = sharp_width(canvas)
    if canvas.width != pixels or @is_wiped { ink.start_sheet(pen, pixels) }
    if replace(edit @is_wiped, false) { painter.forget_layers() }
    (objects, land) = (pointer.shown_objects, pointer.shown_land)
    painter.show(Subject { objects, land, light: weather.light, pixels })
    painter.advance(seconds, weather.breeze, pointer.hull)
    painter.paint(pen)
    still.save_if_wanted(painter)
  }
}

// The canvas has a pixel for each of the screen's, within reason.
fn sharp_width(canvas: HTMLCanvasElement) -> Int {
  (F64(canvas.client_width) * window.device_pixel_ratio).round()
    .to_int_clamped(width / 2, width * 2)
}
