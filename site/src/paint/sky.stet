// The sky, with its clouds and stars. They're scattered by a fixed seed, so they never jump about.
import browser
import random
import ../rules/color
import ../rules/geometry { Bounds, height, horizon, width }
import ../water/light { Light }
import ./ink { Pen }

pub fn draw(pen: Pen, light: Light) {
  gradient = pen.create_linear_gradient(0, horizon, 0, 0)
  for share in [0.0, 0.4, 1.0] { gradient.add_color_stop(share, light.sky(share).hex()) }
  pen.fill_style = gradient
  pen.fill_rect(0, 0, width, height)
  if light == :night { draw_stars(pen) }
  draw_clouds(pen, light)

  // This shows only as a dark line round the land, where the water is left clear.
  pen.fill_style = light.depths.hex()
  pen.fill_rect(0, horizon + 3, width, height)
}

fn draw_stars(pen: Pen) {
  var chance = random.new(3)
  for _ in 0..220 {
    (x, y) = (chance.below(width), chance.below(horizon))
    size = 0.8 + chance.float()
    pen.fill_style = color.white.faded(chance.float() * (1.0 - F64(y) / F64(horizon)))
    pen.fill_rect(x, y, size, size)
  }
}

// Each cloud is a few long wisps.
fn draw_clouds(pen: Pen, light: Light) {
  var chance = random.new(11)
  for cloud in 0..9 {
    (x, y) = (cloud * width / 8, 30 + chance.below(210))
    for _ in 0..5 {
      (left, top) = (x - 60 - chance.below(200), y + chance.below(30))
      wisp = Bounds {
        left,
        top,
        right: left + 180 + chance.below(220),
        bottom: top + 8 + chance.below(18),
      }

      ink.draw_glow(pen, wisp, light.haze, 0.38)
    }
  }
}
