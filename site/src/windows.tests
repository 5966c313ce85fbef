// Page tests of which outline a window joins, and of its staying there.
import test_tabs { BrowserTab }
import ./rules/tools { Paint }
import ./traveler { color_at, drag, draw_block, listed, look, open_calm_canal, reflects }

with test_tabs

fn draw_arch(tab: BrowserTab) {
  drag(tab, "Pen", [(420, 600), (420, 180), (780, 180), (780, 600)])
}

test "a window in a wide house joins that, and not the narrower arch in front of it" {
  tab = open_calm_canal()
  drag(tab, "Pen", [(520, 380), (520, 280), (680, 280), (680, 380)])
  drag(tab, "Pen", [(680, 280), (1100, 280), (1100, 380)])
  draw_arch(tab)
  draw_block(tab, "Blue", (580, 310), (620, 340))
  expect listed(tab) == ["Sketch 2 1 stroke · guessed", "Sketch 1 3 strokes · guessed"]
  look()
  expect reflects(tab, :blue, 600, 440)
  draw_block(tab, "Blue", (460, 220), (490, 250))
  expect listed(tab) == ["Sketch 2 2 strokes · guessed", "Sketch 1 3 strokes · guessed"]
}

fn draw_houses(tab: BrowserTab) {
  drag(tab, "Pen", [(100, 420), (100, 250), (300, 250), (300, 420)])
  drag(tab, "Pen", [(100, 250), (200, 180), (300, 250)])
  drag(tab, "Pen", [(200, 180), (200, 150)])
  drag(tab, "Pen", [(600, 420), (600, 250), (800, 250), (800, 420)])
}

// The rope ties the two houses into one object.
fn draw_and_erase_rope(tab: BrowserTab) {
  drag(tab, "Pen", [(300, 280), (600, 280)])
  expect listed(tab).size == 1
  drag(tab, "Erase", [(450, 280)])
}

// How many strokes each object has, nearest first, or on a tie the one that was begun later.
fn sizes(tab: BrowserTab) -> List<Int> {
  listed(tab).map(row => row.words().list()[2].to_int() else panic("a row has its count"))
}

test "a window that's drawn over a line set by hand stays with its house when a rope is erased" {
  tab = open_calm_canal()
  draw_houses(tab)
  drag(tab, "Waterline", [(700, 423), (700, 450)])
  draw_block(tab, "Blue", (680, 380), (720, 415))
  draw_and_erase_rope(tab)
  expect sizes(tab) == [2, 3]
  drag(tab, "Move", [(800, 300), (1000, 300)])
  look()
  expect color_at(tab, 900, 400) == Paint.blue.color and color_at(tab, 700, 400) != Paint.blue.color
}

test "a window stays with its house though the line has since been raised through it" {
  tab = open_calm_canal()
  draw_houses(tab)
  draw_block(tab, "Blue", (680, 300), (720, 340))
  drag(tab, "Waterline", [(700, 423), (700, 330)])
  draw_and_erase_rope(tab)
  expect sizes(tab) == [2, 3]
}

test "a flipped copy keeps its own window, though it was tied to its original, cleared and reloaded" {
  tab = open_calm_canal()
  drag(tab, "Pen", [(100, 420), (100, 250), (300, 250), (300, 420)])
  draw_block(tab, "Blue", (130, 290), (170, 330))
  tab.click("Copy")
  drag(tab, "Move", [(340, 400), (800, 400)])
  tab.click("Flip")
  drag(tab, "Pen", [(300, 270), (600, 270)])
  expect sizes(tab) == [5]
  tab.click("Empty canal")
  tab.reload()
  tab.click("Bring back last sketch")
  drag(tab, "Erase", [(450, 270)])
  expect sizes(tab) == [2, 2]
  drag(tab, "Move", [(800, 400), (1000, 400)])
  look()
  expect color_at(tab, 950, 310) == Paint.blue.color and color_at(tab, 150, 310) == Paint.blue.color
}

test "a boat under an arch comes loose when its rope is erased" {
  tab = open_calm_canal()
  draw_arch(tab)
  draw_block(tab, "Black", (540, 570), (660, 595))
  drag(tab, "Pen", [(420, 580), (540, 580)])
  expect sizes(tab) == [3]
  drag(tab, "Erase", [(480, 580)])
  expect sizes(tab) == [1, 1]
}
