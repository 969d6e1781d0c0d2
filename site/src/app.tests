import test_tabs { BrowserTab, becomes_true, css, wait }
import ./diving {
  color_beside, day_depth, dive_to, earlier_finds, hint, kept, open_at, open_ocean, scroll_to, sea,
  text_of,
}
import ./rules/species { Species }

with test_tabs

test "the first dive in README.md goes as shown, however long she takes to read each step" {
  set_time_limit(3m)
  (tab, reading) = (open_at("Noon"), each(3s, 20s))
  wait(reading)
  tab.click("Twilight")
  wait(reading)
  expect text_of(tab, ".readout") == "200 m Twilight zone red is gone green blue"
  for _ in 0..8 { tab.press("down") }
  expect becomes_true(20s, () => tab.is_visible("New animal: Spark krill!"))
  wait(2s)
  expect text_of(tab, ".depth, aside .progress") == "280 m | 1 of 21"
  expect kept(tab).all(it => it.species == :krill and it.minute == 12 * 60)

  tab.click("Logbook")
  tab.click(css("dialog button[aria-label='Spark krill']"))
  expect text_of(tab, ".stamp:not(.blank) dt") == "Day"
  expect text_of(tab, ".species li").ends_with(" m, 12:00 pm")
}

test "scrolling sinks past the last of the red, then the green, then the blue" {
  set_time_limit(3m)
  tab = open_ocean()
  dive_to(tab, 10)
  expect text_of(tab, ".readout") == "10 m Sunlit zone red green blue"
  expect color_beside(tab, 200.0, -60.0).r > 30

  dive_to(tab, 150)
  expect text_of(tab, ".readout") == "150 m Sunlit zone red is gone green blue"
  no_red = color_beside(tab, 200.0, 0.0)
  expect no_red.r < 5 and no_red.g > 70

  dive_to(tab, 350)
  expect text_of(tab, ".readout") == "350 m Twilight zone red is gone green is gone blue"
  no_green = color_beside(tab, 200.0, 0.0)
  expect no_green.g < 25 and no_green.b > 100
  expect tab.attribute(css(".color-blue .bar"), "style") == "width: 65%;"

  tab.scroll_by(sea, 0.0, 20000.0)  // That's far past the floor.
  wait(3s)
  expect text_of(tab, ".readout") == "7,000 m Trench zone red is gone green is gone blue is gone"
  expect color_beside(tab, 100.0, -200.0).b < 15
}

test "a click sends the submarine to that spot" {
  tab = open_ocean()
  box = tab.bounding_box(sea)
  zoom = box.height / 700.0
  tab.point_at(sea, box.width / 2.0 + 120.0 * zoom, box.height * 0.46 + 240.0 * zoom)
  tab.pointer_down()
  tab.pointer_up()
  wait(3s)
  expect text_of(tab, ".depth") == "20 m"
  hull = color_beside(tab, 114.0 * zoom, 0.0)
  expect hull.r > 220 and hull.b < 140
}

test "a child who does what the hints say meets a shy animal" {
  set_time_limit(3m)
  tab = open_ocean()
  expect hint(tab) == "Scroll down to dive."
  dive_to(tab, day_depth(:octopus))
  expect becomes_true(9s, () => tab.is_visible("Something here is hard to see. Try a lamp."))
  tab.click("White lamp")
  expect becomes_true(
    3s,
    () => tab.is_visible("Something here is shy of the white lamp. Try the red one."),
  )
  tab.click("Red lamp")
  expect becomes_true(30s, () => tab.is_visible("New animal: Flap-ear octopus!"))
}

test "the gauge goes to the top of each zone, and back to the surface" {
  set_time_limit(3m)
  tab = open_ocean()
  for (zone, depth) in [
    ("Trench", "5,000"), ("Abyss", "3,000"), ("Twilight", "200"), ("Midnight", "1,000"),
  ] {
    tab.click(zone)
    wait(3s)
    expect text_of(tab, ".depth, .zone") == "{depth} m | {zone} zone"
  }

  tab.click("Surface")
  wait(3s)
  expect tab.name_of(sea) == "The ocean at 0 m"
}

test "on a small phone, everything fits and a swipe dives" {
  set_time_limit(3m)
  tab = open_ocean(width: 340, height: 640)
  tab.finger_down(sea, 100.0, 400.0)
  tab.finger_move(sea, 100.0, 40.0)
  tab.finger_up()
  expect becomes_true(20s, () => tab.is_visible("New animal: Mossback turtle!"))
  expect not tab.bounding_box(css(".toast")).overlaps(tab.bounding_box(css(".readout")))
  expect not tab.overflows_horizontally(css("html, main, .controls, .clock, .lamps"))
  tab.tap("Logbook")
  expect not tab.overflows_horizontally(css("dialog"))
}

// How many points in a grid around the submarine have a red animal on them. The water and the
// lamp's own light are never this red.
fn count_red_points(tab: BrowserTab) -> Int {
  var count = 0
  for down in [-90.0, -65.0, 45.0, 70.0, 95.0] {
    for right in -6..=6 {
      color = color_beside(tab, F64(right) * 18.0, down)
      if color.r > 110 and color.g < 100 { count += 1 }
    }
  }

  count
}

test "the canvas shows the prawns at 890 m by day, and empty water there at night" {
  set_time_limit(3m)
  tab = open_at("Noon", "Red lamp")
  dive_to(tab, day_depth(:prawn))
  expect becomes_true(10s, () => count_red_points(tab) > 0)
  tab.click("Night")
  wait(3s)
  expect count_red_points(tab) == 0
  dive_to(tab, 390)  // This is where they spend the night.
  expect becomes_true(10s, () => count_red_points(tab) > 0)
}

test "nothing that a child presses breaks the page" {
  set_time_limit(3m)
  open_ocean(saved: earlier_finds).run_random_steps(40)
}

test "when she meets two animals in quick succession, the second's toast takes the first's place" {
  set_time_limit(3m)
  tab = open_ocean()
  for (species, progress) in [(Species.wrasse, "1 of 21"), (:krill, "2 of 21")] {
    scroll_to(tab, day_depth(species))
    expect becomes_true(20s, () => text_of(tab, "aside .progress") == progress)
  }

  expect tab.count(css(".toast")) == 2 and text_of(tab, ".toast") == "New animal: Spark krill! ×"
}
