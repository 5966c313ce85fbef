// Puts each frame together from three layers: the sky, the water, and what stands in front. A layer
// is drawn again only when it has changed.
import browser
import ../rules/geometry { height, horizon, width }
import ../rules/objects { Object }
import ../rules/stroke { Stroke }
import ../rules/waterline { Waterline }
import ../water/light { Light }
import ../water/reflection { Image }
import ../water/wake { Hull }
import ../water/water { Water }
import ./ink { Pen }
import ./mirror
import ./quay
import ./scenery
import ./sky

// All that the still layers depend on. `pixels` is the canvas's width.
pub data Subject { objects: List<Object>, land: List<Stroke>, light: Light, pixels: Int }

data Mirrored { strokes: List<Stroke>, waterline: Waterline, images: List<Image> }

pub type Painter {
  water: Water,
  sky_pen: Pen,
  water_pen: Pen,
  front_pen: Pen,
  mirror_pen: Pen,
  subject: Subject? = none,
  mirrored: Map<Int, Mirrored> = Map(),
  quay_walls: List<Image> = [],
  breeze: F64? = none,
  is_stale: Bool = true,
}

pub fn Painter.new() -> Painter {
  water_pen = ink.new_pen()
  water_pen.canvas.width = width
  water_pen.canvas.height = water.rows
  Painter {
    water: Water(),
    sky_pen: ink.new_pen(),
    water_pen,
    front_pen: ink.new_pen(),
    mirror_pen: ink.new_pen(is_read_back: true),
  }
}

pub fn Painter.pens(self) -> List<Pen> { [@sky_pen, @water_pen, @front_pen, @mirror_pen] }

// Has the next `show` draw every layer again. The waves and the wake go on as they were.
pub fn Painter.forget_layers(edit self) { @subject = none }

pub fn Painter.show(edit self, subject: Subject) {
  if @subject == subject { return }
  if @subject?.light != subject.light or @subject?.pixels != subject.pixels {
    @water.set_light(subject.light)
    @mirrored.clear()
    ink.start_sheet(@sky_pen, subject.pixels)
    sky.draw(@sky_pen, subject.light)
  }

  if @subject?.land != subject.land or @subject?.light != subject.light {
    mask = quay.mask(@mirror_pen, subject.land)
    if @subject?.land != subject.land { @water.set_land(mask) }
    @quay_walls = quay.reflections(subject.land, mask, subject.light)
  }

  @mirror_objects(subject)
  @fill_water(subject.objects)
  draw_front(@front_pen, subject)
  @subject = subject
  @is_stale = true
}

fn Painter.mirror_objects(edit self, subject: Subject) {
  @mirrored.retain((id, known) => {
    subject.objects.any(
      it => it.id == id and it.waterline == known.waterline and it.strokes == known.strokes
    )
  })

  for object in subject.objects {
    if @mirrored.has(object.id) { continue }
    images = mirror.images_of(@mirror_pen, object, subject.light)
    @mirrored[object.id] = Mirrored { strokes: object.strokes, waterline: object.waterline, images }
  }
}

// The water sorts reflections by their waterlines, and on a tie puts the later in front.
fn Painter.fill_water(edit self, objects: [Object]) {
  as_begun = objects.map(object => (object.rank, object.id)).sorted()
  @water.set_reflections(@quay_walls + as_begun.flat_map(((_, id)) => @mirrored[id].images))
}

pub fn Painter.advance(edit self, seconds: F64, breeze: F64, hull: Hull?) {
  if seconds == 0.0 and @breeze == breeze { return }
  @breeze = breeze
  @is_stale = true
  @water.advance(seconds, breeze, hull: hull)
}

// Water that's held still costs nothing, since the last frame is left on the canvas.
pub fn Painter.paint(edit self, pen: Pen) {
  if not replace(edit @is_stale, false) { return }
  ink.put_bytes(@water_pen, @water.picture())
  pen.draw_image(@sky_pen.canvas, 0, 0, width, height)
  pen.draw_image(@water_pen.canvas, 0, horizon, width, water.rows)
  pen.draw_image(@front_pen.canvas, 0, 0, width, height)
}

// The last frame on a new canvas of this width, with the sky and the strokes drawn again to be
// sharp.
pub fn Painter.still(self, pixels: Int) -> HTMLCanvasElement {
  subject = @subject else panic("a frame is painted before a still is made")
  (pen, front_pen) = (ink.new_pen(), ink.new_pen())
  ink.start_sheet(pen, pixels)
  sky.draw(pen, subject.light)
  pen.image_smoothing_quality = :high
  pen.draw_image(@water_pen.canvas, 0, horizon, width, water.rows)
  draw_front(front_pen, Subject { ..subject, pixels })
  pen.draw_image(front_pen.canvas, 0, 0, width, height)
  pen.canvas
}

fn draw_front(pen: Pen, subject: Subject) {
  ink.start_sheet(pen, subject.pixels)
  quay.draw(pen, subject.land, subject.light)
  scenery.draw_objects(pen, subject.objects, subject.light)
}
