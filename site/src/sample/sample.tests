import test_tabs { css, open_tab }
import ../rules/objects
import ../traveler { listed }

test "each of the sample's waterlines is guessed where the object was drawn to stand" {
  scene = venice()
  found = objects.of(scene).map(object => "{scene.name_of(object.id)} {object.waterline.lowest()}")
  expect objects.of(scene).all(object => object.waterline is :level(_))
  expect found == [
    "Basilica 323",
    "Bell tower 327",
    "Ochre house 373",
    "Bridge 389",
    "Far gondola 405",
    "Rose palace 409",
    "Red palace 415",
    "Gondola 572",
    "Street lamp 579",
    "Blue pole 591",
    "Red pole 641",
  ]
}

test "a first visit opens on the sample, which can be cleared and brought back" with test_tabs {
  tab = open_tab("/")
  expect tab.has_text(css(".hint"), "drag the gondola") and listed(tab).size == 11
  tab.click("Empty canal")
  expect listed(tab) == [] and not tab.has_text(css(".hint"), "drag the gondola")
  tab.click("Show the sample")
  expect listed(tab).size == 11
  tab.click("Undo")
  expect listed(tab) == []
}

test "a sample that's back as it first was opens with the first visit's hint" with test_tabs {
  tab = open_tab("/")
  for button in ["Gondola", "Copy", "Remove"] { tab.click(button) }
  tab.reload()
  expect tab.has_text(css(".hint"), "drag the gondola")
}
