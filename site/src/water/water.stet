// The picture of the water, which is painted a pixel at a time for every frame. It runs as Wasm.
import ../rules/geometry { Column, Level, horizon, width }
import ./light { Light }
import ./pixel { Pixel }
import ./reflection { Image, Reflection, hides_what_is_farther, layered }
import ./ripple { Ripple, Ripples }
import ./wake { Hull, Wake }
import ./waves

pub const rows: Int = geometry.height - horizon

pub unique type Water {
  reflections: List<Reflection> = [],
  land: List<Bool> = List.filled(rows * width, false),
  tones: List<Pixel> = tones_for(:sunset),
  wake: Wake = Wake(),
  time: F64 = 0.0,
  breeze: F64 = 1.0,
}
  claim @land.size == rows * width and @tones.size == rows

  // The reflections go from far to near, and so do those in any one column.
  claim every j in 0..@reflections.size {
    every i in 0..j {
      @reflections[i].strip.waterline <= @reflections[j].strip.waterline
    }
  }

export fn Water.new() -> Water { Water {} }

export fn Water.set_light(edit self, light: Light) {
  claim @tones == tones_for(light)
  claim @land == old @land and @reflections == old @reflections

  @tones = tones_for(light)
}

// The color of calm, open water on each row. It mirrors the sky, but less so the more steeply one
// looks down into it.
fn tones_for(light: Light) -> List<Pixel> {
  List.filled_by(rows, row => {
    share = F64(row) / F64(rows)
    pixel.of(light.sky(share).mixed(light.depths, 0.1 + 0.78 * share.pow(0.7)))
  })
}

// A pixel is land if the mask has any ink there at all.
export fn Water.set_land(edit self, mask: [u8]) {
  require mask.size == rows * width * 4
  claim every at, is_land in @land { is_land == (mask[at * 4 + 3] > 0) }
  claim @reflections == old @reflections

  @land = List.filled_by(rows * width, at => mask[at * 4 + 3] > 0)
  land = @land[..]
  @wake.set_shores((x, y) => land[(y - horizon) * width + x])
}

// Of two strips on the same row, the one from the later image is in front.
export fn Water.set_reflections(edit self, images: [Image]) {
  claim is_permutation(@reflections, images.flat_map(image => image.reflections()))
  claim @land == old @land

  @reflections = images.flat_map(image => image.reflections()).sorted_by(it => it.strip.waterline)
}

export fn Water.advance(edit self, seconds: F64, breeze: F64, hull: Hull? = none) {
  claim @land == old @land and @reflections == old @reflections

  @wake.advance(seconds, hull)
  @time += seconds
  @breeze = breeze
}

// Where the pixel (x, y) comes in the picture, and in the land's mask.
spec fn index_of(x: Int, y: Int) -> Int { (y - horizon) * width + x }

// The reflections, laid over each other on the open water, which also shows through their gaps.
spec fn Water.showing(
  self,
  reflections: [Reflection],
  x: Column,
  y: Level,
  ripple: Ripple,
) -> Pixel {
  open = @tone(y, ripple)
  pixel.mixed(layered(reflections, open, x, y, ripple), open, ripple.gap)
}

// Wherever row y isn't land, the picture shows all the reflections.
spec fn Water.has_row(self, picture: [u8], y: Level) -> Bool {
  every x, ripple in @ripples(y).at {
    @land[index_of(x, y)]
      or picture.le32(index_of(x, y) * 4) == @showing(@reflections, x, y, ripple)
  }
}

// Wherever a reflection is solid on row y, the picture shows none of those that come before it.
spec fn Water.is_covered_on_row(self, picture: [u8], y: Level) -> Bool {
  every x, ripple in @ripples(y).at {
    every near, reflection in @reflections {
      if not @land[index_of(x, y)] and pixel.is_solid(reflection.seen_at(x, y, ripple)) {
        picture.le32(index_of(x, y) * 4) == @showing(@reflections[near..], x, y, ripple)
      }
    }
  }
}

// All the pixels from the horizon down, as a canvas takes them.
export fn Water.picture(self) -> List<u8> {
  claim result.size == rows * width * 4

  // Land is left clear, whatever the reflections, the breeze and the wake may be.
  claim every at in 0..rows * width { not @land[at] or result.le32(at * 4) == pixel.clear }

  // Every other pixel shows all the reflections, with each laid over the farther ones.
  claim every y in horizon..geometry.height { @has_row(result, y) }

  // Where a reflection is solid, the pixel is what it would be if there were no farther ones.
  claim every y in horizon..geometry.height { @is_covered_on_row(result, y) }

  var bytes = List<u8>()
  bytes.reserve(rows * width * 4)
  for y in horizon..geometry.height {
    invariant bytes.size == (y - horizon) * width * 4
    invariant every at in 0..(y - horizon) * width {
      not @land[at] or bytes.le32(at * 4) == pixel.clear
    }

    invariant every done in horizon..y { @has_row(bytes, done) }

    spec above = bytes
    row = @row(y, @ripples(y))
    bytes.put_le32s(row, shown => shown)
    prove every x in 0..width { bytes.le32(index_of(x, y) * 4) == row[x] }
    prove @has_row(bytes, y)
    prove every at in 0..(y - horizon) * width { bytes.le32(at * 4) == above.le32(at * 4) }
    prove every done in horizon..y { @has_row(bytes, done) }
  }

  bytes
}

proof fn Water.hides_farther(self, near: Int, x: Column, y: Level, ripple: Ripple) {
  require 0 <= near < @reflections.size
  require pixel.is_solid(@reflections[near].seen_at(x, y, ripple))

  about @showing(@reflections[near..], x, y, ripple)
  claim @showing(@reflections, x, y, ripple) == @showing(@reflections[near..], x, y, ripple)

  hides_what_is_farther(@reflections, near, @tone(y, ripple), x, y, ripple)
  hides_what_is_farther(@reflections[near..], 0, @tone(y, ripple), x, y, ripple)
}

fn Water.ripples(self, y: Level) -> Ripples {
  var slopes = waves.slopes(y, @time, @breeze)
  @wake.tilt(edit slopes, y)
  ripple.along(y, slopes)
}

// Water that leans toward the viewer looks like water that's nearer, and the reverse.
inline fn Water.tone(self, y: Level, ripple: Ripple) -> Pixel {
  depth = y - horizon
  @tones[(depth - ((Int(ripple.tilt) * (depth + 60)) >> 10)).clamp(0, rows - 1)]
}

fn Water.row(self, y: Level, ripples: Ripples) -> List<Pixel> {
  claim result.size == width
  claim every x, ripple in ripples.at {
    open = @tone(y, ripple)
    on_water = pixel.mixed(layered(@reflections, open, x, y, ripple), open, ripple.gap)
    result[x] == if @land[(y - horizon) * width + x] { pixel.clear } else { on_water }
  }

  open = ripples.at.map(ripple => @tone(y, ripple))
  var row = copy open
  for done, reflection in @reflections {
    invariant every x, ripple in ripples.at {
      row[x] == layered(@reflections[..done], open[x], x, y, ripple)
    }

    reflection.cast(edit row, y, ripples)
  }

  for x, edit shown in row {
    is_land = @land[(y - horizon) * width + x]
    shown = if is_land { pixel.clear } else { pixel.mixed(shown, open[x], ripples.at[x].gap) }
  }

  row
}
