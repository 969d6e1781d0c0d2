import test_tabs { BoundingBox, BrowserTab, becomes_true, css, role, wait }
import ../diving { dive_to, earlier_finds, finds, open_at, open_ocean, text_of }

with test_tabs

// Where the middle of a box is on the chart, in percent across and down.
fn place_of(tab: BrowserTab, box: BoundingBox) -> (F64, F64) {
  plot = tab.bounding_box(css("aside .plot"))
  across = (box.x + box.width / 2.0 - plot.x) / plot.width
  down = (box.y + box.height / 2.0 - plot.y) / plot.height
  ((across * 100.0).round(), (down * 100.0).round())
}

test "an empty chart says how to fill it" {
  tab = open_ocean()
  expect tab.count(css(".mark")) == 0
  expect text_of(tab, ".plot p") == "Nothing yet. Each animal you spot leaves its picture here."
}

test "each sighting has one mark, level with its depth and above its hour" {
  tab = open_ocean(saved: earlier_finds)
  marks = tab.bounding_boxes(css(".mark")).map(box => place_of(tab, box))
  expect marks == [(50.0, 43.0), (25.0, 68.0), (0.0, 17.0), (75.0, 30.0)]
  expect place_of(tab, tab.bounding_box(role(:img, "Arrow squid, 400 m, 6:00 pm"))) == (75.0, 30.0)
  expect place_of(tab, tab.bounding_box(css(".hour-tick span", text: "6 pm"))).0 == 75.0
  expect place_of(tab, tab.bounding_box(css(".depth-tick span", text: "400 m"))).1 == 30.0
  expect tab.count(css(".plot p")) == 0
}

test "the ring on the chart follows the submarine and the clock" {
  tab = open_ocean()
  tab.click("Stop the clock")
  dive_to(tab, 3000)
  tab.click("Noon")
  wait(200ms)
  expect place_of(tab, tab.bounding_box(css(".you"))) == (50.0, 80.0)
}

test "a saved chart that makes no sense is left out" {
  tab = open_ocean(saved: `{"sightings":[{"species":"squid","depth":9000,"minute":720}]}`)
  expect tab.count(css(".mark")) == 0
}

test "the shading goes down to 100 m for red, 334 m for green and 1,000 m for blue" {
  tab = open_ocean()
  plot = tab.bounding_box(css(".plot"))
  heights = ["red", "green", "blue"].map(color => tab.bounding_box(css(".reach-{color}")).height)
  expect heights.map(height => (height / plot.height * 100.0).round()) == [10.0, 27.0, 60.0]
}

test "that ring goes around a mark that she has just made, and behind it" {
  tab = open_at("Noon", saved: finds([(:angler, 3000, 720)]))
  dive_to(tab, 3000)
  (ring, mark) = (tab.bounding_box(css(".you")), tab.bounding_box(css(".mark:first-child")))
  expect ring.x + 2.0 < mark.x and mark.x + mark.width < ring.x + ring.width - 2.0
  expect ring.y + 2.0 < mark.y and mark.y + mark.height < ring.y + ring.height - 2.0
  tab.hover(css(".mark:first-child"))
  expect becomes_true(2s, () => tab.is_visible(role(:tooltip)))
  expect tab.texts(role(:tooltip)) == ["Candle angler, 3,000 m, 12:00 pm"]
}
