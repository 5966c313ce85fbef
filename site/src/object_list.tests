import test_tabs { css }
import ./traveler { drag, draw_block, listed, open_empty_canal, waterline }

with test_tabs

test "touching marks are listed as one object, and each object has its own waterline" {
  tab = open_empty_canal()
  expect tab.has_text(css(".objects"), "Nothing yet.")
  drag(tab, "Pen", [(700, 500), (700, 650)])
  expect waterline(tab) == 653
  draw_block(tab, "Rose", (100, 200), (400, 380))
  draw_block(tab, "Black", (150, 250), (200, 300))
  expect waterline(tab) == 381
  expect listed(tab) == ["Sketch 1 1 stroke · guessed", "Sketch 2 2 strokes · guessed"]
  tab.click("Remove")
  expect listed(tab) == ["Sketch 1 1 stroke · guessed"]
}

test "a waterline that's dragged stays put when more is drawn, and travels with its object" {
  tab = open_empty_canal()
  draw_block(tab, "Rose", (100, 200), (400, 380))
  drag(tab, "Waterline", [(410, 381), (410, 450)])
  set = waterline(tab)
  expect set == 450
  expect tab.attribute(css(".waterline.by-hand line"), "y1") == "{set}"

  draw_block(tab, "Black", (100, 370), (400, 420))
  expect listed(tab) == ["Sketch 1 2 strokes · set by hand"] and waterline(tab) == set
  drag(tab, "Move", [(200, 300), (300, 400)])
  expect waterline(tab) == set + 100
}

test "a click with the Waterline tool selects an object, and leaves it guessed" {
  tab = open_empty_canal()
  draw_block(tab, "Rose", (100, 200), (400, 380))
  draw_block(tab, "Rose", (600, 400), (700, 500))
  drag(tab, "Waterline", [(200, 250)])
  expect waterline(tab) == 381
  expect listed(tab) == ["Sketch 2 1 stroke · guessed", "Sketch 1 1 stroke · guessed"]
}

test "the slider sets a waterline by hand, and the list is put back in order" {
  tab = open_empty_canal()
  draw_block(tab, "Rose", (100, 200), (400, 380))
  draw_block(tab, "Rose", (600, 400), (700, 500))
  tab.click("Sketch 1")
  tab.type("Waterline's height", "600")
  expect listed(tab) == ["Sketch 1 1 stroke · set by hand", "Sketch 2 1 stroke · guessed"]
}
