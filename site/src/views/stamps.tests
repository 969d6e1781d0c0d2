import test_tabs { becomes_true, css, wait }
import ../diving { all_stars_but, day_depth, dive_to, finds, open_at, open_ocean, text_of }

with test_tabs

const half_a_day: List<(Species, Int, Int)> = [
  (:squid, 170, 239), (:squid, 670, 480), (:squid, 660, 959), (:squid, 175, 1200),
]

test "a saved chart earns stamps, each with her newest depth, and the others are blank" {
  tab = open_ocean(saved: finds(half_a_day))
  tab.click("Arrow squid")
  expect text_of(tab, ".stamp") == "Dawn not yet | Day 660 m | Dusk not yet | Night 175 m"
  expect text_of(tab, ".stamp.blank dt") == "Dawn | Dusk"
  expect tab.count(css(".star, .habit")) == 0
  expect text_of(tab, ".days") == "0 of 21 days charted | 0 of 21 days charted"
}

test "an animal that she hasn't met has no stamps, and can't be followed" {
  tab = open_ocean(saved: finds(half_a_day))
  tab.click("Mystery animal 1")
  expect tab.count(css(".species")) == 1 and tab.count(css(".stamp")) == 0
  expect not tab.is_visible("Follow it")
}

test "a saved chart with four stamps has a star and a secret, and brings no toast" {
  tab = open_ocean(saved: finds(half_a_day + [(:squid, 172, 240), (:squid, 173, 1199)]))
  tab.click("Arrow squid")
  expect text_of(tab, ".stamp") == "Dawn 172 m | Day 660 m | Dusk 173 m | Night 175 m"
  expect text_of(tab, ".habit") == "It climbs at dusk and sinks at dawn."
  expect text_of(tab, ".days") == "1 of 21 days charted | 1 of 21 days charted"
  expect tab.count(css(".collection .star")) == 2
  expect tab.count(css("[aria-label='Arrow squid'][aria-description] .star")) == 2
  expect tab.count(css(".toast")) == 0
}

test "an octopus stays at about the same depth, even if her marks of it are 400 m apart" {
  tab = open_ocean(saved: finds([
    (:octopus, 3650, 0), (:octopus, 3850, 300), (:octopus, 4050, 720), (:octopus, 3850, 1020),
  ]))
  tab.click("Flap-ear octopus")
  expect text_of(tab, ".habit") == "It stays at about the same depth all day."
}

test "the fourth stamp brings a toast, and a later sighting doesn't" {
  set_time_limit(3m)
  tab = open_at("Noon", "Red lamp", saved: finds([
    (:squid, 170, 0), (:squid, 295, 300), (:squid, 545, 1020),
  ]))
  dive_to(tab, day_depth(:squid))
  expect becomes_true(20s, () => tab.is_visible("You've charted the Arrow squid's day!"))
  expect text_of(tab, ".days") == "1 of 21 days charted"

  wait(5s)
  marks = tab.count(css(".mark"))
  tab.type("Time of day", "780")
  expect becomes_true(20s, () => tab.count(css(".mark")) > marks)
  expect tab.count(css(".toast")) == 0
}

test "on a phone and on a laptop, every page's stamps and button show without scrolling" {
  set_time_limit(3m)
  tab = open_ocean(each(390, 1280), 800, saved: all_stars_but(none))
  tab.click("Logbook")
  for species in Species.all {
    tab.click(css("dialog button[aria-label='{species.label}']"))
    leaf = tab.bounding_box(css(".leaf"))
    boxes = tab.bounding_boxes(css(".stamp")) + [tab.bounding_box("Follow it")]
    expect boxes.size == 5 and boxes.all(it => it.y + it.height <= min(leaf.y + leaf.height, 800.0))
    expect tab.bounding_box(css("dialog header")).y > 0.0
  }
}
