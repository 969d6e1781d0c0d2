import test_tabs { css }
import ../diving { finds, open_ocean, text_of }

with test_tabs

const half_a_day: List<(Species, Int, Int)> = [
  (:squid, 170, 239), (:squid, 670, 480), (:squid, 660, 959), (:squid, 175, 1200),
]

test "a saved chart earns stamps, each with her newest depth, and the others are blank" {
  tab = open_ocean(saved: finds(half_a_day))
  tab.click("Arrow squid")
  expect text_of(tab, ".stamp") == "Dawn not yet | Day 660 m | Dusk not yet | Night 175 m"
  expect text_of(tab, ".stamp.blank dt") == "Dawn | Dusk"
}

test "an animal that she hasn't met has no stamps" {
  tab = open_ocean(saved: finds(half_a_day))
  tab.click("Mystery animal 1")
  expect tab.count(css(".species")) == 1 and tab.count(css(".stamp")) == 0
}
