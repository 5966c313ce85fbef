// The times of day, and the colors that each gives to the sky and the water.
import ../rules/color { Color, rgb }
import ../rules/stroke { Stroke }
import ../rules/tools { Paint }

const moonlight = rgb(0x6f78b0)

pub table Light | label: Str | zenith: Color | midsky: Color | haze: Color   | depths: Color {
  morning       | "Morning"  | rgb(0x6fa8d6) | rgb(0xb4d6e6) | rgb(0xfbeed6) | rgb(0x1f6f78)
  sunset        | "Sunset"   | rgb(0x3d4f8c) | rgb(0xd98a94) | rgb(0xffd29a) | rgb(0x173f56)
  night         | "Night"    | rgb(0x0a1233) | rgb(0x24386f) | rgb(0x5a64a0) | rgb(0x112548)
}

// The sky's color at a height from 0, which is the horizon, to 1.
pub fn Light.sky(self, height: F64) -> Color {
  if height < 0.4 { return @haze.mixed(@midsky, height / 0.4) }
  @midsky.mixed(@zenith, (height - 0.4) / 0.6)
}

// How a paint looks in this light. Gold stays lit at night, so that it can be used for windows.
pub fn Light.shade(self, paint: Color) -> Color {
  if self != :night or paint == Paint.gold.color { return paint }
  paint.filtered(moonlight)
}

// Lamps give their own light.
pub fn Light.on(self, stroke: Stroke) -> Stroke {
  Stroke {
    ..stroke,
    color: if stroke.kind == :lamps { stroke.color } else { @shade(stroke.color) },
  }
}
