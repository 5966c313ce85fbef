import json
import ./helpers { block, draw, drawn, left_post, line, lintel, right_post, summary, through }
import ./placing { place }
import ./objects

fn erase(edit scene: Scene, index: Int) {
  loosen(edit scene, [index])
  scene.erase(index)
}

// Each object's strokes, in the order that the objects were begun.
fn groups(scene: Scene) -> List<List<Stroke>> {
  objects.of(scene).sorted_by(it => it.rank).map(it => it.strokes)
}

// Pieces that were linked by touch.

test "erasing the only link splits an object, and both halves keep a waterline set by hand" {
  var scene = drawn([left_post, lintel, right_post])
  scene.set_waterline(1, :level(480))
  erase(edit scene, 1)
  expect summary(scene) == [(1, 480), (1, 480)]
}

test "each erased piece keeps the whole of a bent line, and the pieces can join again" {
  bent = through([(100, 480), (200, 500), (300, 470)])
  var scene = drawn([left_post, lintel, right_post])
  scene.set_waterline(1, bent)
  erase(edit scene, 1)
  expect objects.of(scene).map(object => object.waterline) == [bent, bent]
  draw(edit scene, [lintel])
  expect objects.of(scene).map(object => object.waterline) == [bent]
}

test "a rail joins all the posts that it touches, and erasing it frees them all" {
  posts = [100, 150, 200, 300].map(x => line([(x, 400), (x, 400 + x)]))
  var scene = drawn(posts + [lintel])
  expect summary(scene) == [(5, 702)]
  erase(edit scene, 4)
  expect summary(scene) == [(1, 502), (1, 552), (1, 602), (1, 702)]
}

test "erasing one of two links leaves an object whole, with its window" {
  floor = line([(100, 500), (300, 500)])
  var scene = drawn([left_post, lintel, right_post, floor, block(180, 430, 220, 460)])
  erase(edit scene, 3)
  expect summary(scene) == [(4, 502)]
}

// Windows stay with their outlines, and boats come loose.

test "erasing the rope between two houses leaves each with its own window" {
  far_house = [line([(100, 400), (100, 250), (250, 250), (250, 400)]), block(150, 290, 190, 330)]
  near_house = [line([(500, 520), (500, 300), (650, 300), (650, 520)]), block(550, 420, 590, 470)]
  var scene = drawn(far_house[..] + near_house + [line([(250, 320), (500, 320)])])
  erase(edit scene, 4)
  expect summary(scene) == [(2, 402), (2, 522)]
}

const small_house = line([(600, 420), (600, 250), (800, 250), (800, 420)])
const low_window = block(680, 380, 720, 415)

// Draws a larger house on the left, ties it to this column, and erases the rope.
fn tie_and_free(edit scene: Scene, x: Int = 600) {
  draw(edit scene, List.filled_by(5, i => block(100, 250 + i, 300, 420)))
  count = objects.of(scene).size
  draw(edit scene, [line([(300, 260), (x, 260)])])
  expect objects.of(scene).size == count - 1
  erase(edit scene, scene.marks.size - 1)
}

fn house_with_low_window() -> Scene {
  var scene = drawn([small_house])
  scene.set_waterline(1, :level(450))
  draw(edit scene, [low_window])
  scene
}

test "a low window is still one after a reload, a copy, a move and a flip" {
  var scene = json.decode<Scene>(json.encode(house_with_low_window()))
  twin = try scene.duplicate(1)
  scene.remove(1)
  scene.move(twin, -40, 0)
  scene.set_waterline(twin, through([(600, 330), (800, 340)]))
  scene.flip(twin)
  draw(edit scene, [line([(600, 400), (680, 400)])])
  erase(edit scene, 2)
  expect summary(scene) == [(2, 340)]
}

test "a low window that an older page saved stays with its house" {
  saved = json.encode(house_with_low_window())
  older = saved.replace(`,"role":"window"`, "")
  expect older != saved and not older.contains("role")
  var scene = json.decode<Scene>(older)
  tie_and_free(edit scene)
  expect groups(scene)[0] == [small_house, low_window]
}

test "a low window that's drawn on a rope stays when that's erased" {
  var scene = drawn([small_house])
  scene.set_waterline(1, :level(450))
  draw(edit scene, [line([(600, 400), (700, 400)]), low_window])
  erase(edit scene, 1)
  expect summary(scene) == [(2, 450)]
}

test "a boat comes loose though its arch's line was raised before it was drawn, or lowered after" {
  var scene = drawn([small_house])
  (before, after) = each((330, 330), (422, 450))
  scene.set_waterline(1, :level(before))
  boat = block(680, before - 20, 720, before - 5)
  draw(edit scene, [boat, line([(600, before - 15), (680, before - 15)])])
  scene.set_waterline(1, :level(after))
  expect summary(scene) == [(3, after)]
  erase(edit scene, 2)
  expect summary(scene) == [(1, after), (1, after)]
}

test "a mark on a house's raised water stays with the arch that it joined" {
  (arch, mark) = (line([(20, 700), (20, 100), (1180, 100), (1180, 700)]), block(680, 370, 720, 408))
  var scene = drawn([small_house, arch])
  scene.set_waterline(1, :level(420))
  draw(edit scene, [mark, line([(20, 280), (600, 280)])])
  erase(edit scene, 3)
  expect groups(scene) == [[small_house], [arch, mark]]
}

test "a window stays with a house that is itself a window in an awning" {
  awning = line([(560, 270), (560, 200), (840, 200), (840, 270)])
  roof = line([(600, 250), (800, 250)])
  strokes = [awning, roof, small_house, block(680, 350, 720, 380)]
  var scene = drawn(strokes)
  tie_and_free(edit scene, x: 560)
  expect groups(scene)[0] == strokes
}

test "a window stays with an outline that has been drawn again since" {
  window = block(680, 300, 720, 340)
  var scene = drawn([small_house.shifted(4, 0), window, small_house])
  erase(edit scene, 0)
  tie_and_free(edit scene)
  expect groups(scene)[0] == [window, small_house]
}

// The same, for generated houses.

type Few = Int where 0 <= it <= 3
data House { depth: Few, windows: Few, bars: Few }

// An outline in the nth plot, with windows that have bars, none of which touch the walls.
fn House.strokes(self, plot: Int) -> List<Stroke> {
  (left, foot) = (100 + 250 * plot, 400 + 50 * @depth)
  var strokes: List<Stroke> = [
    line([(left, foot), (left, 200), (left + 200, 200), (left + 200, foot)]),
  ]
  for window in 0..@windows {
    x = left + 20 + 60 * window
    strokes.push(block(x, 250, x + 40, 300))
    for bar in 0..@bars {
      strokes.push(line([(x, 260 + 10 * bar), (x + 40, 260 + 10 * bar)]))
    }
  }

  strokes
}

test "erasing the strokes that linked some houses gives each one back its own marks" (
  houses: List<House>,
  is_framed: Bool,
) {
  var strokes = List<Stroke>(), links = List<Stroke>()
  for plot, house in houses.first_items(4) {
    strokes += house.strokes(plot)
    left = 100 + 250 * plot
    if plot > 0 { links.push(line([(left - 50, 220), (left, 220)])) }
  }

  // An arch that's drawn round them all afterward doesn't make windows of them.
  if is_framed and not strokes.is_empty() {
    strokes.push(line([(20, 700), (20, 100), (1180, 100), (1180, 700)]))
    links.push(line([(20, 220), (100, 220)]))
  }

  var scene = drawn(strokes + links)
  expect objects.of(scene).size <= 1
  loosen(edit scene, List.filled_by(links.size, i => strokes.size + i))
  for _ in links { scene.erase(strokes.size) }
  expect objects.of(scene).map(it => it.strokes) == objects.of(drawn(strokes)).map(it => it.strokes)
}

// A mark in a house whose foot is on row 420. It may be a window or a boat, as the line decides.
data Fixture { lift: Int where 2 <= it <= 20, is_tied: Bool }

type AnyRow = Int where 320 <= it <= 480

test "erasing ropes leaves every window and boat where it was, whenever a line was set by hand" (
  fixture: Fixture,
  before: AnyRow?,
  after: AnyRow?,
  is_framed: Bool,
  order: (Few, Few, Few),
  is_one_sweep: Bool,
) {
  neighbor = [
    line([(100, 420), (100, 250), (300, 250), (300, 420)]),
    line([(100, 250), (200, 180)]),
    line([(200, 180), (300, 250)]),
  ]
  var scene = drawn([line([(600, 420), (600, 250), (800, 250), (800, 420)])] + neighbor)
  var ropes: List<(Int, Stroke)> = [(order.0, line([(300, 280), (600, 280)]))]
  if is_framed {
    draw(edit scene, [line([(20, 700), (20, 100), (1180, 100), (1180, 700)])])
    ropes.push((order.1, line([(20, 280), (100, 280)])))
  }

  if before is some(row) { scene.set_waterline(1, :level(row)) }
  owner = place(edit scene, block(680, 370, 720, 420 - fixture.lift), :guessed).id
  if fixture.is_tied { ropes.push((order.2, line([(600, 375), (680, 375)]))) }
  if after is some(row) { scene.set_waterline(1, :level(row)) }

  untied = groups(scene)
  end = scene.marks.size
  draw(edit scene, ropes.sorted_by(it => it.0).map(it => it.1))

  // What belongs to the arch but is tied to the house goes with the house, if that's freed first.
  if is_one_sweep or (is_framed and fixture.is_tied and owner != 1) {
    loosen(edit scene, List.filled_by(ropes.size, i => end + i))
    for _ in ropes { scene.erase(end) }
  } else {
    for _ in ropes { erase(edit scene, end) }
  }

  expect groups(scene) == untied
}
