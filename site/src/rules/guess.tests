import ./helpers { block, line, pen_line, receding_wall, shape, through }

test "a wall and a pole each meet the water at their lowest ink" {
  expect level([block(100, 200, 300, 400)]) == 402
  expect level([line([(500, 450), (500, 700)])]) == 702
}

test "an oar that dips under a hull doesn't lift the boat out of the water" {
  expect level([block(100, 500, 300, 520), line([(250, 450), (280, 534)])]) == 522
}

test "a bridge stands on its piers" {
  piers = [line([(100, 400), (100, 470)]), line([(400, 400), (400, 470)])]
  expect level(piers + [line([(100, 400), (400, 400)])]) == 472
}

test "the moon is mirrored in the horizon" { expect level([block(100, 50, 140, 90)]) == horizon }

test "a level guess is never under the lowest ink, or far above it" (
  first: Stroke,
  rest: List<Stroke>,
) {
  strokes = [first] + rest
  bottom = stroke.bounds_of(strokes).bottom
  expect geometry.level_near(bottom - 18) <= level(strokes) <= geometry.level_near(bottom)
}

test "a building's line follows its foot, and spans its doorway" {
  expect of([receding_wall]) == through([(760, 361), (1200, 621)])
  expect of([shape([(100, 150), (100, 480), (300, 480), (450, 400), (450, 200)])])
    == through([(100, 481), (300, 481), (450, 401)])
  expect of([pen_line([(500, 420), (520, 280), (680, 260), (700, 500)])])
    == through([(500, 423), (700, 503)])
}

fn house(left_foot: Int, right_foot: Int) -> Stroke {
  shape([(100, 150), (100, left_foot), (450, right_foot), (450, 150)])
}

test "a foot that varies by 24 rows or less stays level, and so does a hull" {
  expect of([house(420, 435)]) == :level(433)
  expect of([house(420, 444)]) is :level(_)
  expect of([house(420, 445)]) == through([(100, 421), (450, 446)])
  expect of([shape([(500, 540), (560, 600), (740, 600), (800, 540)])]) == :level(601)
}

test "a building has ink above the horizon in at least half its columns" {
  low_wall = shape([(100, 330), (100, 400), (299, 500), (299, 330)])
  expect of([low_wall, shape([(100, 330), (100, 309), (199, 309), (199, 330)])]) is :through(_)
  expect of([low_wall, shape([(100, 330), (100, 309), (198, 309), (198, 330)])]) is :level(_)
  expect of([low_wall, shape([(100, 330), (100, 311), (299, 311), (299, 330)])]) is :level(_)
}

test "a piece that's steeper than two down for one across is dropped, whichever way it's drawn" {
  is_reversed = each(false, true)
  lines = [520, 521].map(foot => {
    corners = [(100, 100), (100, 320), (200, foot), (400, foot + 50), (400, 100)]
    of([shape(if is_reversed { corners.reversed() } else { corners })])
  })

  expect lines == [through([(100, 321), (200, 521), (400, 571)]), through([(200, 522), (400, 572)])]
}

test "a foot is followed from where it crosses the horizon to where it leaves the sheet" {
  expect of([house(210, 560)]) == through([(200, 311), (450, 561)])
  expect of([house(400, 750)]) == through([(100, 401), (450, 750)])
}

test "a shaky foot gets two points, and a round one keeps a tenth of its own" {
  shaky = List.filled_by(100, i => (100 + 4 * i, 400 + i + i * i % 3))
  expect of([shape(shaky + [(496, 100), (100, 100)])]) is :through([_, _])
  round = List.filled_by(101, i => (100 + 4 * i, 500 - (i - 50) * (i - 50) / 25))
  expect of([shape(round + [(500, 100), (100, 100)])]) is :through(knots) and knots.size <= 10
}

type Step = Int where 1 <= it <= 150
type Foot = Int where 310 <= it <= 749

// The row of a taut string is the lowest that any straight line between two corners has there.
fn string_row(corners: [(Int, Int)], x: Int) -> F64 {
  var lowest = 0.0
  for (left, left_y) in corners {
    for (right, right_y) in corners {
      if left <= x <= right and left < right {
        row = F64(left_y) + F64((right_y - left_y) * (x - left)) / F64(right - left)
        lowest = max(lowest, row + 1.0)
      }
    }
  }

  lowest
}

test "a building's line is within 3 rows of what a plain model of the string gives" (
  first: Foot,
  second: (Step, Foot),
  rest: List<(Step, Foot)>,
) {
  var corners: List<(Int, Int)> = [(100, first)]
  for (step, foot) in [second] + rest.first_items(5) {
    corners.push((corners[corners.size - 1].0 + step, foot))
  }

  end = corners[corners.size - 1].0
  building = shape(corners + [(end, 100), (100, 100)])
  rows = List.filled_by(end - 99, i => string_row(corners, 100 + i))
  var kept = List<(Int, F64)>()
  for i in 1..rows.size {
    if (rows[i] - rows[i - 1]).abs() <= 2.000001 {
      kept += [(99 + i, rows[i - 1]), (100 + i, rows[i])]
    }
  }

  guessed = of([building])
  variation = (kept.map(it => it.1).max() else 0.0) - (kept.map(it => it.1).min() else 0.0)
  if variation <= 24.0 {
    expect guessed == :level(level([building]))
    return
  }

  expect guessed is :through(knots)
    and (knots[0].x, knots[knots.size - 1].x) == (kept[0].0, kept[kept.size - 1].0)
  expect kept.all(((x, row)) => (F64(guessed.row_at(x)) - row).abs() <= 3.0)
}

fn is_guessed_alike_when_flipped(strokes: [Stroke]) -> Bool {
  flipped = strokes.map(stroke => {
    Stroke { ..stroke, points: stroke.points.map(it => helpers.at(1200 - it.x, it.y)) }
  })

  match of(strokes) {
    :level(row) => of(flipped) == :level(row)
    :through(knots) => of(flipped) == through(knots.reversed().map(it => (1200 - it.x, it.y)))
  }
}

test "a round foot, whose deepest corners tie, gets the same line whichever way it faces" {
  (bulge, fall) = (each(20, 25, 45, 80), each(0..3))
  foot = List.filled_by(101, i => (100 + 4 * i, 500 + fall * i / 2 - (i - 50) * (i - 50) / bulge))
  expect is_guessed_alike_when_flipped([shape(foot + [(500, 100), (100, 100)])])
}

test "any ink gets the same line whichever way it faces" (first: Stroke, rest: List<Stroke>) {
  expect is_guessed_alike_when_flipped([first] + rest)
}
