import codec

pub data Color { red: u8, green: u8, blue: u8 }

// The color that's written as a number such as 0xffaa00.
pub fn rgb(hex: u32) -> Color {
  Color { red: u8.wrap(hex >> 16), green: u8.wrap(hex >> 8), blue: u8.wrap(hex) }
}

// Reads what `Color.hex` writes, which is also what a color field holds.
pub fn parse(text: Str) -> Color? {
  bytes = try codec.from_hex(try text.strip_prefix("#"))
  [red, green, blue] = bytes else return none
  Color { red, green, blue }
}

pub fn Color.hex(self) -> Text { "#{codec.hex([@red, @green, @blue])}" }

expect rgb(0x0a80ff).hex() == "#0a80ff"
expect parse("#fff") is none and parse("0a80ff") is none

test "a color reads back" (color: Color) { expect parse(color.hex()) == color }
