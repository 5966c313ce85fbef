// Page tests of which outline a window joins, and of its staying there.
import test_tabs { BrowserTab }
import ./traveler { drag, draw_block, listed, look, open_calm_canal, reflects }

with test_tabs

fn draw_arch(tab: BrowserTab) {
  drag(tab, "Pen", [(420, 600), (420, 180), (780, 180), (780, 600)])
}

test "a window in a wide house joins that, and not the narrower arch in front of it" {
  tab = open_calm_canal()
  drag(tab, "Pen", [(520, 380), (520, 280), (680, 280), (680, 380)])
  drag(tab, "Pen", [(680, 280), (1100, 280), (1100, 380)])
  draw_arch(tab)
  draw_block(tab, "Blue", (580, 310), (620, 340))
  expect listed(tab) == ["Sketch 2 1 stroke · guessed", "Sketch 1 3 strokes · guessed"]
  look()
  expect reflects(tab, :blue, 600, 440)
  draw_block(tab, "Blue", (460, 220), (490, 250))
  expect listed(tab) == ["Sketch 2 2 strokes · guessed", "Sketch 1 3 strokes · guessed"]
}
