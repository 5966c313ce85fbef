import ./helpers {
  block, draw, drawn, joins, left_post, line, lintel, pen_line, receding_wall, right_post, summary,
  through,
}

const palace = block(100, 200, 400, 400)
const pole = line([(250, 350), (250, 600)])

// Strokes that touch.

test "marks that don't touch are separate objects, until a stroke connects them" {
  expect summary(drawn([left_post, right_post])) == [(1, 502), (1, 502)]
  expect summary(drawn([left_post, right_post, lintel])) == [(3, 502)]
}

test "a house can be drawn from the roof down" {
  roof = line([(100, 400), (200, 330), (300, 400)])
  expect summary(drawn([roof, left_post, right_post])) == [(3, 502)]
}

test "a ledge on a palace doesn't tie it to the pole in front" {
  ledge = line([(120, 370), (180, 370), (250, 370), (380, 370)])
  expect summary(drawn([palace, pole, ledge])) == [(2, 402), (1, 602)]
}

test "a mark that's on two objects joins the one that shows there" {
  scene = drawn([receding_wall, block(850, 400, 1100, 489)])
  owners = [900, 1050].map(x => {
    var marked = copy scene
    place(edit marked, block(x, 410, x + 10, 420), :guessed).id
  })

  expect owners == [2, 1]
}

test "a stroke between two waterlines that were set by hand leaves both as they are" {
  var scene = drawn([left_post, right_post])
  scene.set_waterline(1, :level(480))
  scene.set_waterline(2, :level(490))
  draw(edit scene, [lintel])
  expect summary(scene) == [(1, 480), (2, 490)]
}

// Strokes that stand in front.

test "a pole in front of a palace keeps its own waterline, unless it's told to join" {
  expect summary(drawn([palace, pole])) == [(1, 402), (1, 602)]

  var scene = drawn([palace])
  expect place(edit scene, pole, :together) == Placement { id: 1, neighbor: 1 }
  expect summary(scene) == [(2, 602)]
}

test "a ledge along a receding wall joins it, and a pole at its far end stands apart" {
  ledge = pen_line([(770, 350), (1190, 598)])
  far_pole = pen_line([(820, 330), (820, 500)])
  expect objects.of(drawn([receding_wall, ledge, far_pole])).map(it => (it.strokes, it.waterline))
    == [([far_pole], :level(503)), ([receding_wall, ledge], through([(760, 361), (1200, 621)]))]
}

test "a stroke stands in front if it rises 12 and drops 40 from the line in its own columns" {
  // The wall's line is on row 426 at column 870, and on row 491 at column 980.
  counts = [(430, 463), (430, 464), (481, 464), (482, 464)].map(((top, foot)) => {
    objects.of(drawn([receding_wall, line([(870, foot), (980, top)])])).size
  })

  expect counts == [1, 2, 2, 1]
}

test "nothing stands in front of an object in the columns where its line is the horizon" {
  var scene = drawn([palace])
  scene.set_waterline(1, through([(200, 310), (400, 400)]))
  expect place(edit scene, line([(150, 250), (150, 400)]), :guessed).id == 1
  expect place(edit scene, line([(250, 250), (250, 400)]), :guessed).id == 2
}

// Strokes that stand behind.

test "a stroke stands behind an object only if it crosses the horizon, and is wide enough" {
  expect not joins([pole], 200, 309, 300, 420) and joins([pole], 200, 310, 300, 420)
  tall_pole = line([(250, 200), (250, 600)])
  expect not joins([tall_pole], 200, 150, 300, 311) and joins([tall_pole], 200, 150, 300, 310)
  expect not joins([pole], 200, 150, 300, 420) and joins([pole], 201, 150, 300, 420)

  // With its sign, the pole is 80 wide.
  signpost = [pole, line([(250, 370), (326, 370)])]
  expect not joins(signpost, 200, 150, 360, 420) and joins(signpost, 201, 150, 360, 420)
}

test "a stroke stands behind only what rises 12 above its waterline, and goes 40 below" {
  expect not joins([pole], 100, 150, 450, 360) and joins([pole], 100, 150, 450, 359)
  expect not joins([pole], 100, 150, 450, 562) and joins([pole], 100, 150, 450, 563)

  // Something flatter than 40 may be a deck, and nothing stands in front of that.
  tall_pole = line([(250, 200), (250, 600)])
  expect not joins([tall_pole], 100, 290, 450, 330) and joins([tall_pole], 100, 291, 450, 330)
}

test "a palace that's drawn behind a pole joins its own wing, and leaves the pole's waterline" {
  var scene = drawn([pole, block(400, 250, 500, 400)])
  scene.set_waterline(1, :level(580))
  expect place(edit scene, palace, :guessed) == Placement { id: 2, neighbor: 2 }
  expect summary(scene) == [(2, 402), (1, 580)]
}

test "a receding wall stands behind a pole at its far end, and takes in one at its near end" {
  expect objects.of(drawn([line([(820, 330), (820, 597)]), receding_wall])).size == 2
  expect objects.of(drawn([line([(1100, 330), (1100, 597)]), receding_wall])).size == 1
}

type Span = Int where 0 <= it <= 200
type Form = filled | open | gabled

// Something that's at least 100 wide, and reaches from above the horizon to below it.
data Building { form: Form, width: Span, rise: Span, drop: Span }

fn Building.stroke(self) -> Stroke {
  (left, right, top, foot) = (452 - @width, 548 + @width, 307 - @rise, 309 + @drop)
  match @form {
    :filled => block(left, top, right, foot)
    :open => line([(left, foot), (left, top), (right, top), (right, foot)])
    :gabled => line([(left, foot), (500, top), (right, foot), (left, foot)])
  }
}

// Something that's at most 50 wide, and may end above a building's foot or well below it.
data Post { shift: Span, lean: Int where 0 <= it <= 46, top: Span, length: Span }

fn Post.stroke(self) -> Stroke {
  (x, y) = (430 + @shift / 2, 200 + @top)
  line([(x, y), (x + @lean, y + 100 + @length)])
}

test "a post that stands in front of a building does so whichever is drawn first" (
  building: Building,
  post: Post,
) {
  (far, near) = (building.stroke(), post.stroke())
  building_first = drawn([far, near])
  stands_in_front = far.touches(near) and objects.of(building_first).size == 2
  stands_behind = far.touches(near) and objects.of(drawn([near, far])).size == 2
  if stands_in_front {
    expect summary(drawn([near, far])) == summary(building_first)
  }

  // The only other reason to stand apart is that the building is itself in front.
  if stands_behind and not stands_in_front {
    expect guess.of([far]).lowest() > guess.of([near]).lowest()
  }
}

// Overruling the page.

test "a stroke can be kept apart from what it touches" {
  var scene = drawn([palace])
  expect place(edit scene, block(150, 300, 200, 350), :apart) == Placement { id: 2, neighbor: 1 }
}

test "a pole that's told to join one of two things that it stands in front of leaves the other" {
  var scene = drawn([palace, block(200, 450, 300, 500)])
  expect place(edit scene, line([(250, 350), (250, 380), (250, 600)]), :together).neighbor == 1
  expect summary(scene) == [(1, 502), (2, 602)]
}

test "when told to, strokes are grouped with all that they touch" (strokes: List<Stroke>) {
  var scene = Scene()
  for stroke in strokes.first_items(6) {
    touched = objects.of(scene).filter(object => object.touches(stroke))
    is_apart_from_one_of_several = touched.size > 1 and touched.any(it => stands_apart(stroke, it))
    if not is_apart_from_one_of_several { _ = place(edit scene, stroke, :together) }
  }

  for a in scene.marks {
    for b in scene.marks { expect a.owner == b.owner or not a.stroke.touches(b.stroke) }
  }
}
