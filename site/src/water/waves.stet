// The small waves that the breeze raises, in perspective.
import math { tau }
import ../rules/geometry { Level, horizon, width }

// The water is measured at every fourth column, since waves are much wider than they're tall.
pub const cell_width = 4
pub const cell_count: Int = width / cell_width + 1

// How steep the water is, sideways and toward the viewer. A fresh breeze gives about -1 to 1.
pub data Slope { across: F32 = 0.0, toward: F32 = 0.0 }

// A train of straight waves. It has so many crests across the view and into it, and moves by
// `speed` crests a second.
data Train { across: F64, into: F64, speed: F64, strength: F64 }

const train_count = 6

// No two of these keep in step, so their sum doesn't seem to repeat.
const trains = [
  Train { across: 0.41, into: 9.1, speed: 0.31, strength: 0.34 },
  Train { across: -0.93, into: 13.7, speed: 0.43, strength: 0.3 },
  Train { across: 1.71, into: 17.9, speed: -0.37, strength: 0.24 },
  Train { across: -2.33, into: 6.3, speed: -0.23, strength: 0.2 },
  Train { across: -1.37, into: 27.1, speed: 0.67, strength: 0.2 },
  Train { across: 3.19, into: 33.4, speed: 0.79, strength: 0.14 },
]

// How large things on the water look, from a little over 0 at the horizon to 1 at the bottom.
pub fn nearness(y: Level) -> F64 { F64(y - horizon + 60) / F64(geometry.height - horizon + 60) }

// The slopes along one row, at a time in seconds.
pub fn slopes(y: Level, time: F64, breeze: F64) -> List<Slope> {
  var waves = [Wave {}; train_count]
  for i, train in trains { waves[i] = train.at_left_edge(nearness(y), time, breeze) }

  var row = List.filled(cell_count, Slope {})
  for edit slope in row {
    for edit wave in waves {
      slope.across += wave.sin
      slope.toward += wave.cos
      wave.step()
    }
  }

  row
}

// A train as it's met along a row. It's a point that turns round a circle by the same angle at each
// cell, which is much quicker than taking a sine there.
data Wave { cos: F32 = 0.0, sin: F32 = 0.0, turn_cos: F32 = 1.0, turn_sin: F32 = 0.0 }

fn Train.at_left_edge(self, scale: F64, time: F64, breeze: F64) -> Wave {
  turn = tau * @across * F64(cell_width) / (F64(width) * 0.4 * scale)
  at_middle = tau * (@into * scale.ln() - @speed * time)
  angle = (at_middle - turn * F64(cell_count / 2)).floor_mod(tau)
  Wave {
    cos: F32(@strength * breeze * angle.cos()),
    sin: F32(@strength * breeze * angle.sin()),
    turn_cos: F32(turn.cos()),
    turn_sin: F32(turn.sin()),
  }
}

inline fn Wave.step(edit self) {
  (@cos, @sin) = (@cos * @turn_cos - @sin * @turn_sin, @sin * @turn_cos + @cos * @turn_sin)
}
