import ./helpers { at, block, line }

test "lines touch where they cross, even far from their ends" {
  expect line([(0, 0), (400, 400)]).touches(line([(0, 400), (400, 0)]))
}

test "lines touch across a gap of 3 between their ink, and no more" {
  wall = line([(100, 100), (100, 300)])
  expect wall.touches(line([(107, 200), (200, 200)]))
  expect not wall.touches(line([(108, 200), (200, 200)]))
}

test "a dot touches a shape that it's inside, but not an empty outline" {
  dot = line([(150, 150)])
  wall = block(100, 100, 200, 200)
  expect dot.touches(wall) and wall.touches(dot)
  expect not dot.touches(Stroke { ..wall, kind: :line })
}

test "a shape has ink along the edge that closes it, and a line doesn't" {
  wall = block(100, 100, 200, 200)
  expect wall.is_near(at(98, 150), 0) and not wall.is_near(at(97, 150), 0)
  expect wall.is_near(at(90, 150), 8)
  expect not Stroke { ..wall, kind: :line }.is_near(at(100, 150), 0)
}

test "a shape that's drawn round twice is solid" {
  once = block(100, 100, 200, 200)
  expect Stroke { ..once, points: once.points + once.points }.is_near(at(150, 150), 0)
}

test "skipping far segments never changes what touches" (a: Stroke, b: Stroke) {
  reach = F64(a.radius + b.radius + 3)
  edges_meet = a.segments().any(mine => b.segments().any(theirs => mine.gap_to(theirs) <= reach))
  one_is_inside = a.points.any(p => b.surrounds(p)) or b.points.any(p => a.surrounds(p))
  expect a.touches(b) == (edges_meet or one_is_inside)
  expect b.touches(a) == a.touches(b)
}
