import ./helpers { line }

test "the underside is a row lower where the pen went up between two rows, and nowhere else" {
  falling = line([(100, 400), (104, 402)])
  rising = line([(104, 402), (100, 400)])
  for stroke in [falling, rising] {
    expect of([stroke]).map(column => column.bottom) == [402, 402, 403, 403, 404]
  }

  expect underside([falling]) == [402, 402, 403, 403, 404]
  expect underside([rising]) == [402, 403, 403, 404, 404]
}
