// The reflections of the quays' walls. They're read from the land's mask, so they follow any edge,
// and there's none where one quay runs into another.
import ../rules/color { Color }
import ../rules/geometry { Bounds, Column, Level, height, horizon, width }
import ../rules/waterline { Strip, add_column }
import ../water/reflection { Frame, Image }

// In one column, land runs from `top` down to the water at `row`. Its wall's reflection reaches
// `depth` below that, in 255ths of a row, so that it ends smoothly along a slope.
data Foot { x: Column, top: Level, row: Level, depth: Int }

// One image for each stretch of wall. All the land is within `area`.
pub fn images_of(mask: [u8], area: Bounds, color: Color) -> List<Image> {
  var stretches = List<List<Foot>>()
  for x in max(0, area.left)..min(width, area.right) {
    for foot in feet_in(mask, x, area) {
      match stretches.find_where(feet => foot.follows(feet[feet.size - 1])) {
        some(i) => stretches[i].push(foot)
        none => stretches.push([foot])
      }
    }
  }

  stretches.map(feet => upside_down(feet, color))
}

fn Foot.follows(self, other: Foot) -> Bool {
  @x == other.x + 1 and @top < other.row and other.top < @row
}

// A mask's pixel is land if it has any ink, and is as much wall as it's red.
fn feet_in(mask: [u8], x: Column, area: Bounds) -> List<Foot> {
  var feet = List<Foot>(), top = geometry.level_near(area.top), depth = 0
  for y in max(horizon, area.top)..min(height, area.bottom + 1) {
    at = ((y - horizon) * width + x) * 4
    (red, ink) = (Int(mask[at]), Int(mask[at + 3]))
    if ink == 0 {
      if depth > 0 { feet.push(Foot { x, top, row: y, depth }) }
      (top, depth) = (y + 1, 0)
    } else {
      // What the wall leaves bare of its last row has already taken up some of the reflection.
      depth = if red == 0 { 0 } else { depth + red * ink / 255 - (255 - ink) }
    }
  }

  feet
}

fn upside_down(feet: [Foot], color: Color) -> Image {
  tallest = feet.map(foot => foot.depth.ceil_div(255)).max() else panic("a stretch has a foot")
  var bytes = List<u8>(), strips = List<Strip>()
  for row in 0..tallest {
    for foot in feet {
      bytes.extend([color.red, color.green, color.blue, u8((foot.depth - 255 * row).clamp(0, 255))])
    }
  }

  for foot in feet { add_column(edit strips, foot.x, foot.row) }
  Image { frame: Frame { left: feet[0].x, width: feet.size, height: tallest }, bytes, strips }
}
