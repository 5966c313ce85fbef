import test_tabs { BrowserTab, becomes_true }
import ./traveler { draw_block, open_empty_canal }

with test_tabs

fn saved_picture(tab: BrowserTab) -> List<u8> {
  count = tab.downloads().size
  tab.click("Save picture")
  expect becomes_true(5s, () => tab.downloads().size == count + 1)
  file = tab.downloads()[count]
  expect file.name == "canal.png"
  file.body
}

test "the still is a large PNG of the scene and its water, without the guides" {
  set_time_limit(3m)
  tab = open_empty_canal()
  tab.click("Hold the water still")
  empty = saved_picture(tab)
  expect empty[1..4] == "PNG".bytes and (empty.be32(16), empty.be32(20)) == (2400, 1500)

  draw_block(tab, "Green", (100, 200), (300, 380))
  drawn = saved_picture(tab)
  expect drawn != empty
  tab.click("Waterline")
  expect saved_picture(tab) == drawn
  tab.type("Breeze", "100")
  expect saved_picture(tab) != drawn
}
