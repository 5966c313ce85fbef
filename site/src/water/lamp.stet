// The light of a lamp, and the streak that it makes on the water.
import ../rules/color { Color }
import ../rules/geometry { Bounds, Level, Point }
import ../rules/stroke { Stroke }

const flame = color.rgb(0xffd58a)

pub data Lamp { at: Point, radius: Int, color: Color }

pub fn all_in(strokes: [Stroke]) -> List<Lamp> {
  // There's a lamp at each point of each string, and nowhere else.
  claim every stroke in strokes {
    stroke.kind != :lamps or every point in stroke.points {
      any lamp in result { lamp.at == point }
    }
  }

  claim every lamp in result {
    any stroke in strokes { stroke.kind == :lamps and stroke.points.has(lamp.at) }
  }

  strokes.filter(stroke => stroke.kind == :lamps).flat_map(of)
}

// The paint is the lamp's glass, so even a black one gives a warm light.
pub fn of(stroke: Stroke) -> List<Lamp> {
  claim result.size == stroke.points.size
    and every i, lamp in result { lamp.at == stroke.points[i] }

  color = stroke.color.mixed(flame, 0.45).brightest()
  stroke.points.map(at => Lamp { at, radius: stroke.radius, color })
}

// Every small wave between the lamp and the viewer catches its light. So the streak starts at the
// waterline, and runs well past the place where a mirror would show the lamp.
pub fn Lamp.streak(self, waterline: Level) -> Bounds {
  length = 2 * max(0, waterline - @at.y) + 90 + 8 * @radius
  reach = 2 * @radius + 3
  Bounds { left: @at.x - reach, top: waterline, right: @at.x + reach, bottom: waterline + length }
}

test "a streak is long and narrow, under its lamp, and passes the lamp's mirror image" (
  stroke: Stroke,
  waterline: Level,
) {
  for lamp in of(stroke) {
    streak = lamp.streak(waterline)
    expect streak.top == waterline and streak.bottom > 2 * waterline - lamp.at.y
    expect streak.left + streak.right == 2 * lamp.at.x and streak.height() > 2 * streak.width()
  }
}
