import ./helpers { block, line }

test "a wall and a pole each meet the water at their lowest ink" {
  expect level([block(100, 200, 300, 400)]) == 402
  expect level([line([(500, 450), (500, 700)])]) == 702
}

test "an oar that dips under a hull doesn't lift the boat out of the water" {
  expect level([block(100, 500, 300, 520), line([(250, 450), (280, 534)])]) == 522
}

test "a bridge stands on its piers" {
  piers = [line([(100, 400), (100, 470)]), line([(400, 400), (400, 470)])]
  expect level(piers + [line([(100, 400), (400, 400)])]) == 472
}

test "the moon is mirrored in the horizon" {
  expect level([block(100, 50, 140, 90)]) == geometry.horizon
}

test "a guess is never under the lowest ink, or far above it" (first: Stroke, rest: List<Stroke>) {
  strokes = [first] + rest
  bottom = stroke.bounds_of(strokes).bottom
  expect geometry.level_near(bottom - 18) <= level(strokes) <= geometry.level_near(bottom)
}
