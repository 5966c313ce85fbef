const gondola = Hull { id: 1, x: 300, waterline: 600, length: 200 }

fn Wake.run(edit self, seconds: Int, hull: Hull) {
  for _ in 0..seconds * 10 { @advance(0.1, hull) }
}

// The steepest slope on a row, within 60 of the column x.
fn Wake.steepness_near(self, x: Int, y: Level) -> F32 {
  var slopes = List.filled(cell_count, Slope {})
  @tilt(edit slopes, y)
  slopes[(x - 60) / cell_width..(x + 60) / cell_width].map(it => it.across.hypot(it.toward)).max()
    else 0.0
}

fn after_a_tow() -> Wake {
  var wake = Wake()
  for step in 0..=30 {
    wake.advance(1.0 / 60.0, Hull { ..gondola, x: 150 + 5 * step })
  }

  wake
}

test "a wake starts at the boat, travels to the far water, and dies away" {
  set_time_limit(2m)
  var wake = after_a_tow()
  expect wake.steepness_near(300, 600) > 0.5 and wake.steepness_near(700, 420) == 0.0
  wake.run(4, gondola)
  expect wake.steepness_near(700, 420) > 0.1
  wake.run(19, gondola)
  expect wake.steepness_near(700, 420) < 0.05 and wake.steepness_near(300, 600) < 0.05
}

test "a boat at rest makes no wake, and nor does choosing another or drawing on it" {
  var wake = Wake()
  wake.run(1, gondola)
  wake.run(1, Hull { ..gondola, id: 2, x: 700 })
  wake.run(1, Hull { ..gondola, id: 2, x: 720, length: 240 })
  expect wake.is_settled()
}

test "a boat that comes straight nearer makes a wake, however long the page has been open" {
  var wake = Wake()
  wake.run(60, gondola)
  for step in 1..=30 {
    wake.advance(1.0 / 60.0, Hull { ..gondola, waterline: 600 + 2 * step })
  }

  expect wake.steepness_near(300, 660) > 0.5
}

test "a wake doesn't cross land" {
  var wake = after_a_tow()
  wake.set_shores((x, _) => 560 <= x < 600)
  wake.run(4, gondola)
  expect wake.steepness_near(700, 600) == 0.0 and wake.steepness_near(480, 600) > 0.1
}
