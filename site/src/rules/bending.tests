import ./helpers { at, block, line, one_object, through }
import ./stroke { Stroke }

fn line_to_bend(stroke: Stroke) -> Waterline? {
  knots_of(objects.of(one_object([stroke]))[0]).map(knots => Waterline.through(knots))
}

test "a level line's knots are at its object's edges, unless its ink is under 40 wide" {
  expect line_to_bend(block(100, 400, 136, 500)) == through([(100, 502), (136, 502)])
  expect line_to_bend(block(100, 400, 135, 500)) is none
  expect line_to_bend(Stroke { ..line([(100, 400)]), radius: 20 }) is none
}

const three: Knots = [Knot { x: 100, y: 420 }, Knot { x: 190, y: 420 }, Knot { x: 200, y: 400 }]

test "a press takes the closest knot within reach, but never in the middle of a wide piece" {
  expect [at(109, 420), at(110, 420), at(194, 414), at(196, 406)].map(it => knot_at(three, it, 9))
    == [some(0), none, some(1), some(2)]
  expect [40, 130, 131, 159, 160].map(x => knot_at(three, at(x, 430), 70))
    == [some(0), some(0), none, none, some(1)]
}

test "a knot follows the pointer, and reaches the sheet's edge wherever it was taken" {
  knot = Knot { x: 100, y: 420 }
  expect pulled(knot, at(95, 428), at(145, 388)) == (150, 380)
  expect pulled(knot, at(95, 428), at(0, 750)) == (0, 750)
  expect pulled(knot, at(108, 428), at(3, 428)) == (0, 420)
  expect pulled(Knot { x: 1195, y: 420 }, at(1200, 420), at(1200, 400)) == (1195, 400)
}

test "a knot stays on the water, and stops a column short of its neighbors" {
  expect with_knot_at(three, 1, 900, 0)[1] == Knot { x: 199, y: 310 }
  expect with_knot_at(three, 1, 0, 900)[1] == Knot { x: 101, y: 750 }
  expect with_knot_at(three, 2, 900, 500)[2] == Knot { x: 900, y: 500 }
}

fn bent(places: [(Int, Int)]) -> Waterline? {
  :through(knots) = through(places) else panic("it has knots")
  with_bend(knots).map(it => Waterline.through(it))
}

test "a bend goes on the line, in the middle of the widest piece, or the leftmost of those" {
  expect bent([(0, 400), (10, 400), (110, 500)])
    == through([(0, 400), (10, 400), (60, 450), (110, 500)])
  expect bent([(0, 400), (100, 500), (200, 310)])
    == through([(0, 400), (50, 450), (100, 500), (200, 310)])
  expect bent([(5, 400), (7, 410)]) == through([(5, 400), (6, 405), (7, 410)])
  expect bent([(5, 400), (6, 410), (7, 400)]) is none
}
