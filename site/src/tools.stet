// What the traveler can draw with.
import ./color { Color, rgb }
import ./stroke { Radius }

pub table Tool | label: Str  | hint: Str {
  pen          | "Pen"       | "Draw a line. Marks that touch become one object."
  shape        | "Shape"     | "Draw round a hull, a dome or an arch, and it's filled in."
  block        | "Block"     | "Drag from corner to corner for a wall, a door or a window."
  lamp         | "Lamp"      | "Click to hang a lamp on something, or drag for a string of them."
  land         | "Land"      | "Draw round a quay or a bank. Nothing is ever reflected on it."
  move         | "Move"      | "Drag a gondola through the water, and watch its wake spread."
  waterline    | "Waterline" | "Drag a line to where its object meets the water. It's never guessed again."
}

pub table Nib | label: Str | radius: Radius {
  fine        | "Fine"     | 1
  medium      | "Medium"   | 3
  broad       | "Broad"    | 7
}

pub table Paint | label: Str   | color: Color {
  black         | "Black"      | rgb(0x1d1a24)
  walnut        | "Walnut"     | rgb(0x6b4430)
  red           | "Red"        | rgb(0xc2372e)
  terracotta    | "Terracotta" | rgb(0xd9764a)
  rose          | "Rose"       | rgb(0xeaa39a)
  gold          | "Gold"       | rgb(0xf2b84b)
  ivory         | "Ivory"      | rgb(0xfaf0dc)
  green         | "Green"      | rgb(0x3f7d5a)
  blue          | "Blue"       | rgb(0x2c5fa8)
  violet        | "Violet"     | rgb(0x74609c)
}

pub data Brush { tool: Tool = :pen, color: Color = Paint.red.color, nib: Nib = :medium }
