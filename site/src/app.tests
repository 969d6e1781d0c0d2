import test_tabs { becomes_true, css, wait }
import ./diving { color_beside, open_ocean, sea, sink, text_of }

with test_tabs

test "scrolling sinks past the last of the red, then the green, then the blue" {
  tab = open_ocean()
  sink(tab, 120.0)
  expect text_of(tab, ".readout") == "10 m Sunlit zone red green blue"
  expect color_beside(tab, 200.0, -60.0).r > 30

  sink(tab, 1680.0)
  expect text_of(tab, ".readout") == "150 m Sunlit zone red is gone green blue"
  no_red = color_beside(tab, 200.0, 0.0)
  expect no_red.r < 5 and no_red.g > 70

  sink(tab, 1500.0)
  expect text_of(tab, ".readout") == "350 m Twilight zone red is gone green is gone blue"
  no_green = color_beside(tab, 200.0, 0.0)
  expect no_green.g < 25 and no_green.b > 100
  expect tab.attribute(css(".color-blue .bar"), "style") == "width: 65%;"

  sink(tab, 20000.0)
  expect text_of(tab, ".readout") == "7,000 m Trench zone red is gone green is gone blue is gone"
  expect color_beside(tab, 100.0, -200.0).b < 15
}

test "a click sends the submarine to that spot" {
  tab = open_ocean()
  box = tab.bounding_box(sea)
  zoom = box.height / 700.0
  tab.point_at(sea, box.width / 2.0 + 120.0 * zoom, box.height * 0.46 + 240.0 * zoom)
  tab.pointer_down()
  tab.pointer_up()
  wait(3s)
  expect text_of(tab, ".depth") == "20 m"
  hull = color_beside(tab, 114.0 * zoom, 0.0)
  expect hull.r > 220 and hull.b < 140
}

test "a child who does what the hints say meets a shy animal" {
  tab = open_ocean()
  expect text_of(tab, ".hint") == "Scroll down to dive."
  sink(tab, 10110.0)
  expect becomes_true(9s, () => tab.is_visible("Something is hiding in the dark. Try a lamp."))
  tab.click("White lamp")
  expect becomes_true(
    3s,
    () => tab.is_visible("Something bolted from your white lamp. Try the red one."),
  )
  tab.click("Red lamp")
  expect becomes_true(30s, () => tab.is_visible("New animal: Flap-ear octopus!"))
}

test "the gauge goes to the top of each zone, and back to the surface" {
  tab = open_ocean()
  for (zone, depth) in [
    ("Trench", "5,000"), ("Abyss", "3,000"), ("Twilight", "200"), ("Midnight", "1,000"),
  ] {
    tab.click(zone)
    wait(3s)
    expect text_of(tab, ".depth, .zone") == "{depth} m | {zone} zone"
  }

  tab.click("Surface")
  wait(3s)
  expect tab.name_of(sea) == "The ocean at 0 m"
}

test "on a small phone, everything fits and a swipe dives" {
  tab = open_ocean(width: 340, height: 640)
  tab.finger_down(sea, 100.0, 400.0)
  tab.finger_move(sea, 100.0, 40.0)
  tab.finger_up()
  expect becomes_true(20s, () => tab.is_visible("New animal: Mossback turtle!"))
  expect not tab.bounding_box(css(".toast")).overlaps(tab.bounding_box(css(".readout")))
  expect not tab.overflows_horizontally(css("html, main, .controls, .clock, .lamps"))
  tab.tap("Logbook")
  expect not tab.overflows_horizontally(css("dialog"))
}
