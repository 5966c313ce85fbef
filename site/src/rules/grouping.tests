import json
import ./helpers { block, draw, drawn, line, pen_line, receding_wall, separate_objects, through }

fn erase(edit scene: Scene, index: Int) {
  loosen(edit scene, [index])
  scene.erase(index)
}

// How many strokes each object has, and its waterline, from far to near.
fn summary(scene: Scene) -> List<(Int, Int)> {
  objects.of(scene).map(object => (object.strokes.size, Int(object.waterline.lowest())))
}

const palace = block(100, 200, 400, 400)
const pole = line([(250, 350), (250, 600)])
const left_post = line([(100, 400), (100, 500)])
const right_post = line([(300, 400), (300, 500)])
const lintel = line([(100, 400), (300, 400)])

test "marks that don't touch are separate objects, until a stroke connects them" {
  expect summary(drawn([left_post, right_post])) == [(1, 502), (1, 502)]
  expect summary(drawn([left_post, right_post, lintel])) == [(3, 502)]
}

test "a house can be drawn from the roof down" {
  roof = line([(100, 400), (200, 330), (300, 400)])
  expect summary(drawn([roof, left_post, right_post])) == [(3, 502)]
}

test "a pole in front of a palace keeps its own waterline, unless it's told to join" {
  expect summary(drawn([palace, pole])) == [(1, 402), (1, 602)]

  var scene = drawn([palace])
  expect place(edit scene, pole, :together) == Placement { id: 1, neighbor: 1 }
  expect summary(scene) == [(2, 602)]
}

test "a pole that's told to join one of two things that it stands in front of leaves the other" {
  var scene = drawn([palace, block(200, 450, 300, 500)])
  expect place(edit scene, line([(250, 350), (250, 380), (250, 600)]), :together).neighbor == 1
  expect summary(scene) == [(1, 502), (2, 602)]
}

test "a stroke can be kept apart from what it touches" {
  var scene = drawn([palace])
  expect place(edit scene, block(150, 300, 200, 350), :apart) == Placement { id: 2, neighbor: 1 }
}

test "a ledge on a palace doesn't tie it to the pole in front" {
  ledge = line([(120, 370), (180, 370), (250, 370), (380, 370)])
  expect summary(drawn([palace, pole, ledge])) == [(2, 402), (1, 602)]
}

test "a window belongs to the outline round it, but a boat under an arch doesn't" {
  arch = [left_post, lintel, right_post]
  expect summary(drawn(arch + [block(180, 430, 220, 460)])) == [(4, 502)]
  expect summary(drawn(arch + [block(150, 485, 250, 495)])) == [(1, 497), (3, 502)]
}

test "a stroke between two waterlines that were set by hand leaves both as they are" {
  var scene = drawn([left_post, right_post])
  scene.set_waterline(1, :level(480))
  scene.set_waterline(2, :level(490))
  draw(edit scene, [lintel])
  expect summary(scene) == [(1, 480), (2, 490)]
}

test "erasing the only link splits an object, and both halves keep a waterline set by hand" {
  var scene = drawn([left_post, lintel, right_post])
  scene.set_waterline(1, :level(480))
  erase(edit scene, 1)
  expect summary(scene) == [(1, 480), (1, 480)]
}

test "each erased piece keeps the whole of a bent line, and the pieces can join again" {
  bent = through([(100, 480), (200, 500), (300, 470)])
  var scene = drawn([left_post, lintel, right_post])
  scene.set_waterline(1, bent)
  erase(edit scene, 1)
  expect objects.of(scene).map(object => object.waterline) == [bent, bent]
  draw(edit scene, [lintel])
  expect objects.of(scene).map(object => object.waterline) == [bent]
}

test "a rail joins all the posts that it touches, and erasing it frees them all" {
  posts = [100, 150, 200, 300].map(x => line([(x, 400), (x, 400 + x)]))
  var scene = drawn(posts + [lintel])
  expect summary(scene) == [(5, 702)]
  erase(edit scene, 4)
  expect summary(scene) == [(1, 502), (1, 552), (1, 602), (1, 702)]
}

test "erasing one of two links leaves an object whole, with its window" {
  floor = line([(100, 500), (300, 500)])
  var scene = drawn([left_post, lintel, right_post, floor, block(180, 430, 220, 460)])
  erase(edit scene, 3)
  expect summary(scene) == [(4, 502)]
}

test "when told to, strokes are grouped with all that they touch" (strokes: List<Stroke>) {
  var scene = Scene()
  for stroke in strokes.first_items(6) {
    touched = objects.of(scene).filter(object => object.touches(stroke))
    is_apart_from_one_of_several = touched.size > 1 and touched.any(it => stands_apart(stroke, it))
    if not is_apart_from_one_of_several { _ = place(edit scene, stroke, :together) }
  }

  for a in scene.marks {
    for b in scene.marks { expect a.owner == b.owner or not a.stroke.touches(b.stroke) }
  }
}

test "a window in a far house doesn't tie it to the near arch that frames it" {
  house = line([(300, 400), (300, 280), (450, 280), (450, 400)])
  arch = line([(100, 650), (100, 150), (700, 150), (700, 650)])
  expect summary(drawn([house, arch, block(350, 310, 390, 350)])) == [(2, 402), (1, 652)]
}

type Margin = Int where 20 <= it <= 70
type Spacing = Int where 1 <= it <= 40

// An outline that's this much further out on each side than the one within it. Its wing leaves by
// the right foot, and may cross those that are round it.
data Ring { left: Margin, right: Margin, above: Margin, wing: Int where 0 <= it <= 300, turn: Few }

// As a hand draws it, with a point every few pixels.
fn dotted(corners: [(Int, Int)], spacing: Int) -> Stroke {
  var places: List<(Int, Int)> = [corners[0]]
  for (x, y) in corners[1..] {
    (from_x, from_y) = places[places.size - 1]
    steps = max(1, ((x - from_x).abs() + (y - from_y).abs()) / spacing)
    for step in 1..=steps {
      places.push((from_x + (x - from_x) * step / steps, from_y + (y - from_y) * step / steps))
    }
  }

  line(places)
}

test "a window joins the innermost outline, however far each reaches and whichever came first" (
  inner: Ring,
  outer: List<Ring>,
  spacing: Spacing,
) {
  var left = 390, right = 410, top = 330, outlines = List<(Int, Stroke)>()
  for i, ring in [inner] + outer.first_items(3) {
    (left, right, top) = (left - ring.left, right + ring.right, top - ring.above)
    foot = 400 + 50 * i
    corners = [(left, foot), (left, top), (right, top), (right, foot), (right + ring.wing, foot)]
    outlines.push((ring.turn, dotted(corners, spacing)))
  }

  var scene = separate_objects(outlines.sorted_by(it => it.0).map(it => it.1))
  window = block(390, 330, 410, 350)
  expect scene.strokes_of(place(edit scene, window, :guessed).id) == [outlines[0].1, window]
}

test "a window is found in an outline that has a point level with its middle" {
  house = line([(370, 400), (370, 340), (370, 310), (400, 310), (430, 310), (430, 340), (430, 400)])
  expect summary(drawn([house, block(390, 330, 410, 350)])) == [(2, 402)]
}

test "where neither outline is inside the other, a window joins the one whose gaps add up to less" {
  tall = line([(350, 600), (350, 100), (450, 100), (450, 600)])
  owners = [549, 550, 551].map(right => {
    wide = line([(250, 400), (250, 300), (right, 300), (right, 400)])
    var scene = separate_objects([wide, tall])
    place(edit scene, block(390, 330, 410, 350), :guessed).id
  })

  // On a tie it's the nearer.
  expect owners == [1, 2, 2]
}

test "erasing the rope between two houses leaves each with its own window" {
  far_house = [line([(100, 400), (100, 250), (250, 250), (250, 400)]), block(150, 290, 190, 330)]
  near_house = [line([(500, 520), (500, 300), (650, 300), (650, 520)]), block(550, 420, 590, 470)]
  var scene = drawn(far_house[..] + near_house + [line([(250, 320), (500, 320)])])
  erase(edit scene, 4)
  expect summary(scene) == [(2, 402), (2, 522)]
}

type Few = Int where 0 <= it <= 3
data House { depth: Few, windows: Few, bars: Few }

// An outline in the nth plot, with windows that have bars, none of which touch the walls.
fn House.strokes(self, plot: Int) -> List<Stroke> {
  (left, foot) = (100 + 250 * plot, 400 + 50 * @depth)
  var strokes: List<Stroke> = [
    line([(left, foot), (left, 200), (left + 200, 200), (left + 200, foot)]),
  ]
  for window in 0..@windows {
    x = left + 20 + 60 * window
    strokes.push(block(x, 250, x + 40, 300))
    for bar in 0..@bars {
      strokes.push(line([(x, 260 + 10 * bar), (x + 40, 260 + 10 * bar)]))
    }
  }

  strokes
}

test "erasing the strokes that linked some houses gives each one back its own marks" (
  houses: List<House>,
  is_framed: Bool,
) {
  var strokes = List<Stroke>(), links = List<Stroke>()
  for plot, house in houses.first_items(4) {
    strokes += house.strokes(plot)
    left = 100 + 250 * plot
    if plot > 0 { links.push(line([(left - 50, 220), (left, 220)])) }
  }

  // An arch that's drawn round them all afterward doesn't make windows of them.
  if is_framed and not strokes.is_empty() {
    strokes.push(line([(20, 700), (20, 100), (1180, 100), (1180, 700)]))
    links.push(line([(20, 220), (100, 220)]))
  }

  var scene = drawn(strokes + links)
  expect objects.of(scene).size <= 1
  loosen(edit scene, List.filled_by(links.size, i => strokes.size + i))
  for _ in links { scene.erase(strokes.size) }
  expect objects.of(scene).map(it => it.strokes) == objects.of(drawn(strokes)).map(it => it.strokes)
}

// A mark in a house whose foot is on row 420. It may be a window or a boat, as the line decides.
data Fixture { lift: Int where 2 <= it <= 20, is_tied: Bool }

type AnyRow = Int where 320 <= it <= 480

fn groups(scene: Scene) -> List<List<Stroke>> {
  objects.of(scene).sorted_by(it => it.rank).map(it => it.strokes)
}

test "erasing ropes leaves every window and boat where it was, whenever a line was set by hand" (
  fixture: Fixture,
  before: AnyRow?,
  after: AnyRow?,
  is_framed: Bool,
  order: (Few, Few, Few),
  is_one_sweep: Bool,
) {
  neighbor = [
    line([(100, 420), (100, 250), (300, 250), (300, 420)]),
    line([(100, 250), (200, 180)]),
    line([(200, 180), (300, 250)]),
  ]
  var scene = drawn([line([(600, 420), (600, 250), (800, 250), (800, 420)])] + neighbor)
  var ropes: List<(Int, Stroke)> = [(order.0, line([(300, 280), (600, 280)]))]
  if is_framed {
    draw(edit scene, [line([(20, 700), (20, 100), (1180, 100), (1180, 700)])])
    ropes.push((order.1, line([(20, 280), (100, 280)])))
  }

  if before is some(row) { scene.set_waterline(1, :level(row)) }
  owner = place(edit scene, block(680, 370, 720, 420 - fixture.lift), :guessed).id
  if fixture.is_tied { ropes.push((order.2, line([(600, 375), (680, 375)]))) }
  if after is some(row) { scene.set_waterline(1, :level(row)) }

  untied = groups(scene)
  end = scene.marks.size
  draw(edit scene, ropes.sorted_by(it => it.0).map(it => it.1))

  // What belongs to the arch but is tied to the house goes with the house, if that's freed first.
  if is_one_sweep or (is_framed and fixture.is_tied and owner != 1) {
    loosen(edit scene, List.filled_by(ropes.size, i => end + i))
    for _ in ropes { scene.erase(end) }
  } else {
    for _ in ropes { erase(edit scene, end) }
  }

  expect groups(scene) == untied
}

const small_house = line([(600, 420), (600, 250), (800, 250), (800, 420)])
const low_window = block(680, 380, 720, 415)

// Draws a larger house on the left, ties it to this column, and erases the rope.
fn tie_and_free(edit scene: Scene, x: Int = 600) {
  draw(edit scene, List.filled_by(5, i => block(100, 250 + i, 300, 420)))
  count = objects.of(scene).size
  draw(edit scene, [line([(300, 260), (x, 260)])])
  expect objects.of(scene).size == count - 1
  erase(edit scene, scene.marks.size - 1)
}

fn house_with_low_window() -> Scene {
  var scene = drawn([small_house])
  scene.set_waterline(1, :level(450))
  draw(edit scene, [low_window])
  scene
}

test "a low window that an older page saved stays with its house" {
  saved = json.encode(house_with_low_window())
  older = saved.replace(`,"role":"window"`, "")
  expect older != saved and not older.contains("role")
  var scene = json.decode<Scene>(older)
  tie_and_free(edit scene)
  expect groups(scene)[0] == [small_house, low_window]
}

test "a low window is still one after a reload, a copy, a move and a flip" {
  var scene = json.decode<Scene>(json.encode(house_with_low_window()))
  twin = try scene.duplicate(1)
  scene.remove(1)
  scene.move(twin, -40, 0)
  scene.set_waterline(twin, through([(600, 330), (800, 340)]))
  scene.flip(twin)
  draw(edit scene, [line([(600, 400), (680, 400)])])
  erase(edit scene, 2)
  expect summary(scene) == [(2, 340)]
}

test "a low window that's drawn on a rope stays when that's erased" {
  var scene = drawn([small_house])
  scene.set_waterline(1, :level(450))
  draw(edit scene, [line([(600, 400), (700, 400)]), low_window])
  erase(edit scene, 1)
  expect summary(scene) == [(2, 450)]
}

test "a boat comes loose though its arch's line was raised before it was drawn, or lowered after" {
  var scene = drawn([small_house])
  (before, after) = each((330, 330), (422, 450))
  scene.set_waterline(1, :level(before))
  boat = block(680, before - 20, 720, before - 5)
  draw(edit scene, [boat, line([(600, before - 15), (680, before - 15)])])
  scene.set_waterline(1, :level(after))
  expect summary(scene) == [(3, after)]
  erase(edit scene, 2)
  expect summary(scene) == [(1, after), (1, after)]
}

test "a mark on a house's raised water stays with the arch that it joined" {
  (arch, mark) = (line([(20, 700), (20, 100), (1180, 100), (1180, 700)]), block(680, 370, 720, 408))
  var scene = drawn([small_house, arch])
  scene.set_waterline(1, :level(420))
  draw(edit scene, [mark, line([(20, 280), (600, 280)])])
  erase(edit scene, 3)
  expect groups(scene) == [[small_house], [arch, mark]]
}

test "a window stays with a house that is itself a window in an awning" {
  awning = line([(560, 270), (560, 200), (840, 200), (840, 270)])
  roof = line([(600, 250), (800, 250)])
  strokes = [awning, roof, small_house, block(680, 350, 720, 380)]
  var scene = drawn(strokes)
  tie_and_free(edit scene, x: 560)
  expect groups(scene)[0] == strokes
}

test "a window stays with an outline that has been drawn again since" {
  window = block(680, 300, 720, 340)
  var scene = drawn([small_house.shifted(4, 0), window, small_house])
  erase(edit scene, 0)
  tie_and_free(edit scene)
  expect groups(scene)[0] == [window, small_house]
}

// Whether the block joins the object that's there. Its ink reaches just to these edges.
fn joins(strokes: [Stroke], left: Int, top: Int, right: Int, bottom: Int) -> Bool {
  objects.of(drawn(strokes + [block(left + 2, top + 2, right - 2, bottom - 2)])).size == 1
}

test "a stroke stands behind an object only if it crosses the horizon, and is wide enough" {
  expect not joins([pole], 200, 309, 300, 420) and joins([pole], 200, 310, 300, 420)
  tall_pole = line([(250, 200), (250, 600)])
  expect not joins([tall_pole], 200, 150, 300, 311) and joins([tall_pole], 200, 150, 300, 310)
  expect not joins([pole], 200, 150, 300, 420) and joins([pole], 201, 150, 300, 420)

  // With its sign, the pole is 80 wide.
  signpost = [pole, line([(250, 370), (326, 370)])]
  expect not joins(signpost, 200, 150, 360, 420) and joins(signpost, 201, 150, 360, 420)
}

test "a stroke stands behind only what rises 12 above its waterline, and goes 40 below" {
  expect not joins([pole], 100, 150, 450, 360) and joins([pole], 100, 150, 450, 359)
  expect not joins([pole], 100, 150, 450, 562) and joins([pole], 100, 150, 450, 563)

  // Something flatter than 40 may be a deck, and nothing stands in front of that.
  tall_pole = line([(250, 200), (250, 600)])
  expect not joins([tall_pole], 100, 290, 450, 330) and joins([tall_pole], 100, 291, 450, 330)
}

test "a palace that's drawn behind a pole joins its own wing, and leaves the pole's waterline" {
  var scene = drawn([pole, block(400, 250, 500, 400)])
  scene.set_waterline(1, :level(580))
  expect place(edit scene, palace, :guessed) == Placement { id: 2, neighbor: 2 }
  expect summary(scene) == [(2, 402), (1, 580)]
}

test "a far boat under a near arch joins it, and a window that's drawn first stays apart" {
  arch = line([(100, 650), (100, 150), (700, 150), (700, 650)])
  expect summary(drawn([arch, block(300, 380, 420, 400)])) == [(2, 652)]
  expect objects.of(drawn([block(180, 430, 220, 460), left_post, lintel, right_post])).size == 2
}

type Span = Int where 0 <= it <= 200
type Form = filled | open | gabled

// Something that's at least 100 wide, and reaches from above the horizon to below it.
data Building { form: Form, width: Span, rise: Span, drop: Span }

fn Building.stroke(self) -> Stroke {
  (left, right, top, foot) = (452 - @width, 548 + @width, 307 - @rise, 309 + @drop)
  match @form {
    :filled => block(left, top, right, foot)
    :open => line([(left, foot), (left, top), (right, top), (right, foot)])
    :gabled => line([(left, foot), (500, top), (right, foot), (left, foot)])
  }
}

// Something that's at most 50 wide, and may end above a building's foot or well below it.
data Post { shift: Span, lean: Int where 0 <= it <= 46, top: Span, length: Span }

fn Post.stroke(self) -> Stroke {
  (x, y) = (430 + @shift / 2, 200 + @top)
  line([(x, y), (x + @lean, y + 100 + @length)])
}

test "a post that stands in front of a building does so whichever is drawn first" (
  building: Building,
  post: Post,
) {
  (far, near) = (building.stroke(), post.stroke())
  building_first = drawn([far, near])
  stands_in_front = far.touches(near) and objects.of(building_first).size == 2
  stands_behind = far.touches(near) and objects.of(drawn([near, far])).size == 2
  if stands_in_front {
    expect summary(drawn([near, far])) == summary(building_first)
  }

  // The only other reason to stand apart is that the building is itself in front.
  if stands_behind and not stands_in_front {
    expect guess.of([far]).lowest() > guess.of([near]).lowest()
  }
}

test "a ledge along a receding wall joins it, and a pole at its far end stands apart" {
  ledge = pen_line([(770, 350), (1190, 598)])
  far_pole = pen_line([(820, 330), (820, 500)])
  expect objects.of(drawn([receding_wall, ledge, far_pole])).map(it => (it.strokes, it.waterline))
    == [([far_pole], :level(503)), ([receding_wall, ledge], through([(760, 361), (1200, 621)]))]
}

test "a stroke stands in front if it rises 12 and drops 40 from the line in its own columns" {
  // The wall's line is on row 426 at column 870, and on row 491 at column 980.
  counts = [(430, 463), (430, 464), (481, 464), (482, 464)].map(((top, foot)) => {
    objects.of(drawn([receding_wall, line([(870, foot), (980, top)])])).size
  })

  expect counts == [1, 2, 2, 1]
}

test "a receding wall stands behind a pole at its far end, and takes in one at its near end" {
  expect objects.of(drawn([line([(820, 330), (820, 597)]), receding_wall])).size == 2
  expect objects.of(drawn([line([(1100, 330), (1100, 597)]), receding_wall])).size == 1
}

test "a window in a receding outline is above the line in its own columns, and a boat isn't" {
  outline = line([(760, 360), (760, 100), (1190, 10), (1190, 620)])
  expect joins([outline], 1100, 290, 1150, 420) and not joins([outline], 780, 325, 830, 385)
}

test "nothing stands in front of an object in the columns where its line is the horizon" {
  var scene = drawn([palace])
  scene.set_waterline(1, through([(200, 310), (400, 400)]))
  expect place(edit scene, line([(150, 250), (150, 400)]), :guessed).id == 1
  expect place(edit scene, line([(250, 250), (250, 400)]), :guessed).id == 2
}

test "a mark that's on two objects joins the one that shows there" {
  scene = drawn([receding_wall, block(850, 400, 1100, 489)])
  owners = [900, 1050].map(x => {
    var marked = copy scene
    place(edit marked, block(x, 410, x + 10, 420), :guessed).id
  })

  expect owners == [2, 1]
}
