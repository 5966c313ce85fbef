import test_tabs
import ./color { Color }
import ./traveler { color_at, draw_block, look, open_empty_canal }

with test_tabs

fn is_green(color: Color) -> Bool { color.green > color.red and color.green > color.blue }

test "far and near objects are each mirrored upside down, in their own waterlines" {
  tab = open_empty_canal()
  draw_block(tab, "Black", (100, 200), (300, 340))
  draw_block(tab, "Green", (100, 200), (300, 260))
  draw_block(tab, "Green", (700, 440), (900, 480))
  look()
  expect not is_green(color_at(tab, 200, 380)) and is_green(color_at(tab, 200, 450))
  expect not is_green(color_at(tab, 200, 510))
  expect is_green(color_at(tab, 800, 495)) and not is_green(color_at(tab, 800, 550))
}
