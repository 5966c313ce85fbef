// What the traveler can draw with.
import ./color { Color, rgb }
import ./stroke { Radius }

pub table Tool | label: Str  | keys: Str | hint: Str {
  pen          | "Pen"       | "p"       | "Draw a line. Marks that touch become one object."
  shape        | "Shape"     | "s"       | "Draw round a hull, a dome or an arch to fill it in."
  block        | "Block"     | "b"       | "Drag from corner to corner for a wall or a window."
  lamp         | "Lamp"      | "l"       | "Click to hang a lamp, or drag for a string of them."
  land         | "Land"      | "q"       | "Draw round a quay. Nothing is ever reflected on it."
  move         | "Move"      | "m"       | "Drag a gondola, and watch its wake spread."
  waterline    | "Waterline" | "w"       | "Drag a line, or its points, to the water's edge."
  eraser       | "Erase"     | "e"       | "Click or sweep over strokes or land to erase them."
}

pub table Nib | label: Str | radius: Radius {
  fine        | "Fine"     | 1
  medium      | "Medium"   | 3
  broad       | "Broad"    | 7
}

pub table Paint | label: Str   | color: Color {
  black         | "Black"      | rgb(0x1d1a24)
  walnut        | "Walnut"     | rgb(0x6b4430)
  red           | "Red"        | rgb(0xc2372e)
  terracotta    | "Terracotta" | rgb(0xd9764a)
  rose          | "Rose"       | rgb(0xeaa39a)
  gold          | "Gold"       | rgb(0xf2b84b)
  ivory         | "Ivory"      | rgb(0xfaf0dc)
  green         | "Green"      | rgb(0x3f7d5a)
  blue          | "Blue"       | rgb(0x2c5fa8)
  violet        | "Violet"     | rgb(0x74609c)
}

pub data Brush { tool: Tool = :pen, color: Color = Paint.red.color, nib: Nib = :medium }
