// Which outline a new mark joins. splitting.tests has the tests of its staying there.
import ./helpers {
  block, drawn, joins, left_post, line, lintel, right_post, separate_objects, summary,
}
import ./placing { place }
import ./objects

test "a window belongs to the outline round it, but a boat under an arch doesn't" {
  arch = [left_post, lintel, right_post]
  expect summary(drawn(arch + [block(180, 430, 220, 460)])) == [(4, 502)]
  expect summary(drawn(arch + [block(150, 485, 250, 495)])) == [(1, 497), (3, 502)]
}

test "a window in a receding outline is above the line in its own columns, and a boat isn't" {
  outline = line([(760, 360), (760, 100), (1190, 10), (1190, 620)])
  expect joins([outline], 1100, 290, 1150, 420) and not joins([outline], 780, 325, 830, 385)
}

test "a window is found in an outline that has a point level with its middle" {
  house = line([(370, 400), (370, 340), (370, 310), (400, 310), (430, 310), (430, 340), (430, 400)])
  expect summary(drawn([house, block(390, 330, 410, 350)])) == [(2, 402)]
}

test "a far boat under a near arch joins it, and a window that's drawn first stays apart" {
  arch = line([(100, 650), (100, 150), (700, 150), (700, 650)])
  expect summary(drawn([arch, block(300, 380, 420, 400)])) == [(2, 652)]
  expect objects.of(drawn([block(180, 430, 220, 460), left_post, lintel, right_post])).size == 2
}

test "a window in a far house doesn't tie it to the near arch that frames it" {
  house = line([(300, 400), (300, 280), (450, 280), (450, 400)])
  arch = line([(100, 650), (100, 150), (700, 150), (700, 650)])
  expect summary(drawn([house, arch, block(350, 310, 390, 350)])) == [(2, 402), (1, 652)]
}

test "where neither outline is inside the other, a window joins the one whose gaps add up to less" {
  tall = line([(350, 600), (350, 100), (450, 100), (450, 600)])
  owners = [549, 550, 551].map(right => {
    wide = line([(250, 400), (250, 300), (right, 300), (right, 400)])
    var scene = separate_objects([wide, tall])
    place(edit scene, block(390, 330, 410, 350), :guessed).id
  })

  // On a tie it's the nearer.
  expect owners == [1, 2, 2]
}

type Margin = Int where 20 <= it <= 70
type Spacing = Int where 1 <= it <= 40
type Turn = Int where 0 <= it <= 3

// An outline that's this much further out on each side than the one within it. Its wing leaves by
// the right foot, and may cross those that are round it.
data Ring { left: Margin, right: Margin, above: Margin, wing: Int where 0 <= it <= 300, turn: Turn }

// As a hand draws it, with a point every few pixels.
fn dotted(corners: [(Int, Int)], spacing: Int) -> Stroke {
  var places: List<(Int, Int)> = [corners[0]]
  for (x, y) in corners[1..] {
    (from_x, from_y) = places[places.size - 1]
    steps = max(1, ((x - from_x).abs() + (y - from_y).abs()) / spacing)
    for step in 1..=steps {
      places.push((from_x + (x - from_x) * step / steps, from_y + (y - from_y) * step / steps))
    }
  }

  line(places)
}

test "a window joins the innermost outline, however far each reaches and whichever came first" (
  inner: Ring,
  outer: List<Ring>,
  spacing: Spacing,
) {
  var left = 390, right = 410, top = 330, outlines = List<(Int, Stroke)>()
  for i, ring in [inner] + outer.first_items(3) {
    (left, right, top) = (left - ring.left, right + ring.right, top - ring.above)
    foot = 400 + 50 * i
    corners = [(left, foot), (left, top), (right, top), (right, foot), (right + ring.wing, foot)]
    outlines.push((ring.turn, dotted(corners, spacing)))
  }

  var scene = separate_objects(outlines.sorted_by(it => it.0).map(it => it.1))
  window = block(390, 330, 410, 350)
  expect scene.strokes_of(place(edit scene, window, :guessed).id) == [outlines[0].1, window]
}
