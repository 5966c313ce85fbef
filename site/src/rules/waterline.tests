import ./helpers { Course, through }

const bent = through([(100, 421), (275, 421), (450, 381)])

test "a line runs straight from knot to knot, and level beyond its ends" {
  expect [-50, 100, 200, 275, 310, 449, 450, 2000].map(x => Int(bent.row_at(x)))
    == [421, 421, 421, 421, 413, 381, 381, 381]
  expect (bent.highest(), bent.lowest()) == (381, 421)
}

test "a shift stops before any point would leave the water" {
  expect bent.shifted(50, 30) == through([(150, 451), (325, 451), (500, 411)])
  expect bent.shifted(0, -111) == through([(100, 350), (275, 350), (450, 310)])
  expect bent.shifted(-300, 999) == through([(-200, 750), (-25, 750), (150, 710)])
}

test "a shift moves every column's row alike" (course: Course, dx: i16, dy: i16, x: i16) {
  line = course.line()
  moved = line.shifted(dx, dy)
  expect moved.row_at(Int(x) + dx) - line.row_at(x) == moved.lowest() - line.lowest()
  expect line.highest() <= line.row_at(x) <= line.lowest()
}

test "lines coincide if they differ in no column, on the sheet or off it" {
  expect bent.coincides_with(through([(275, 421), (450, 381), (900, 381)]))
  expect through([(0, 400), (9, 400)]).coincides_with(:level(400))
  expect not bent.coincides_with(:level(421)) and not bent.coincides_with(bent.shifted(1, 0))
  expect not through([(1300, 400), (1301, 401), (1302, 400)]).coincides_with(:level(400))
}

test "a line is cut into as few strips as it has steps" {
  expect Waterline.level(400).strips(0, 1200) == [Strip { waterline: 400 }]
  expect through([(10, 400), (14, 402)]).strips(5, 20) == [
    Strip { waterline: 400, first: 5, end: 12 },
    Strip { waterline: 401, first: 12, end: 14 },
    Strip { waterline: 402, first: 14, end: 20 },
  ]
}
