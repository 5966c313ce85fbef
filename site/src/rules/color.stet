import codec

pub data Color { red: u8, green: u8, blue: u8 }

pub const white = rgb(0xffffff)

// The color that's written as a number such as 0xffaa00.
pub fn rgb(hex: u32) -> Color {
  Color { red: u8.wrap(hex >> 16), green: u8.wrap(hex >> 8), blue: u8.wrap(hex) }
}

// Reads what `Color.hex` writes, which is also what a color field holds.
pub fn parse(text: Str) -> Color? {
  bytes = try codec.from_hex(try text.strip_prefix("#"))
  [red, green, blue] = bytes else return none
  Color { red, green, blue }
}

pub fn Color.hex(self) -> Text { "#{codec.hex([@red, @green, @blue])}" }

// As CSS writes it, with an opacity from 0 to 1.
pub fn Color.faded(self, opacity: F64) -> Text { "rgb({@red} {@green} {@blue} / {opacity})" }

// The color that's `share` of the way from this one to the other.
pub fn Color.mixed(self, other: Color, share: F64) -> Color {
  Color {
    red: between(@red, other.red, share),
    green: between(@green, other.green, share),
    blue: between(@blue, other.blue, share),
  }
}

// How it looks by a light of another color.
pub fn Color.filtered(self, light: Color) -> Color {
  Color {
    red: between(0, @red, F64(light.red) / 255.0),
    green: between(0, @green, F64(light.green) / 255.0),
    blue: between(0, @blue, F64(light.blue) / 255.0),
  }
}

// The same hue, as bright as a screen can show it.
pub fn Color.brightest(self) -> Color {
  peak = max(1, Int(max(@red, max(@green, @blue))))
  Color {
    red: u8(Int(@red) * 255 / peak),
    green: u8(Int(@green) * 255 / peak),
    blue: u8(Int(@blue) * 255 / peak),
  }
}

fn between(from: u8, to: u8, share: F64) -> u8 {
  u8((F64(from) + (F64(to) - F64(from)) * share).round().to_int_clamped(0, 255))
}

expect rgb(0x000000).mixed(rgb(0xc86400), 0.25) == rgb(0x321900)
expect rgb(0x0a80ff).hex() == "#0a80ff"
expect parse("#fff") is none and parse("0a80ff") is none

test "a color reads back" (color: Color) { expect parse(color.hex()) == color }
