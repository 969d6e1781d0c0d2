// What small windows cut off or cover.
import test_tabs { BoundingBox, BrowserTab, becomes_true, css, wait }
import ./diving {
  all_finds_but, day_depth, dive_to, finds, hint, meet, open_at, open_ocean, scroll_to, sea,
  text_of,
}
import ./paint/frame { Frame }
import ./rules/column { floor_y }
import ./rules/point { Point }
import ./rules/scene { Scene, steering_limit }
import ./rules/sighting { ring_radius }

with test_tabs

// She has just met a krill, which has the longest story.
fn at_the_krill(width: Int, height: Int) -> BrowserTab {
  tab = open_ocean(width, height)
  dive_to(tab, day_depth(:krill))
  expect becomes_true(20s, () => hint(tab).starts_with("Spark krill: "))
  tab
}

test "on a short phone, a toast doesn't hide the water just over the submarine" {
  set_time_limit(3m)
  tab = at_the_krill(320, 480)
  (toast, water) = (tab.bounding_box(css(".toast")), tab.bounding_box(sea))
  expect toast.y + toast.height < water.height * 0.46 - 60.0
}

test "on a short phone, the clock fits" {
  expect not open_ocean(320, 480).overflows_horizontally(css(".clock"))
}

test "on a phone, the gauge doesn't cover the hint's words" {
  set_time_limit(3m)
  tab = at_the_krill(375, 553)
  expect not tab.bounding_box("Trench").overlaps(tab.bounding_box(css(".hint")))
}

test "on a laptop at 400% zoom, the wrasse's story, the depth and her ring are all clear" {
  set_time_limit(3m)
  tab = open_at("Noon", width: 320, height: 256)
  dive_to(tab, 58)
  expect becomes_true(20s, () => hint(tab).starts_with("Ember wrasse: "))
  expect text_of(tab, ".depth") == "58 m" and tab.is_visible("New animal: Ember wrasse!")
  (words, depth) = (tab.bounding_box(css(".hint")), tab.bounding_box(css(".depth")))
  expect not words.overlaps(ring_sweep(tab)) and not words.overlaps(depth)
  others = tab.bounding_boxes(css(".toast, .corner, nav, nav button, .controls"))
  expect not others.any(box => box.overlaps(words) or box.overlaps(depth))
}

test "nothing is sighted in a window that has no room for the ocean" {
  set_time_limit(3m)
  tab = open_at("Noon")
  dive_to(tab, day_depth(:squid))
  tab.resize(1280, 100)
  tab.press("r")
  wait(20s)
  expect tab.stored(:unsent, "chart") is none
  tab.resize(1280, 800)
  expect becomes_true(20s, () => tab.stored(:unsent, "chart") is not none)
}

// The bar and the strip mustn't take the room of a dive that would fit without them.
test "she can still dive in a window that's under 256 pixels high" {
  tab = open_ocean()
  for (width, height) in [
    (320, 202), (320, 210), (320, 216), (480, 235), (560, 150), (1280, 150), (1280, 216),
  ] {
    tab.resize(width, height)
    expect tab.bounding_box(sea).height >= 80.0
  }
}

// The parts that come and go with the window's size.
fn layout_at(tab: BrowserTab, width: Int, height: Int) -> List<Text> {
  tab.resize(width, height)
  water = tab.bounding_box(sea)
  parts: List<(Text, Bool)> = [
    ("sidebar", tab.is_visible(css("aside"))),
    ("strip", tab.bounding_box(css(".hint")).y >= water.y + water.height),
    ("bar", water.y > 0.0),
    ("light bars", tab.is_visible(css(".colors"))),
  ]
  parts.filter(part => part.1).map(part => part.0)
}

test "the sidebar, the strip and the bar each begin at an exact size" {
  set_time_limit(3m)
  tab = open_at("Noon")
  dive_to(tab, 30)
  expect layout_at(tab, 900, 800) == ["sidebar", "light bars"]
  expect layout_at(tab, 899, 800) == ["light bars"]
  expect layout_at(tab, 1280, 500) == ["sidebar", "strip", "light bars"]
  expect layout_at(tab, 1280, 499) == ["strip", "light bars"]

  expect layout_at(tab, 600, 800) == ["light bars"]
  expect layout_at(tab, 599, 800) == ["strip", "light bars"]
  expect layout_at(tab, 1280, 600) == ["sidebar", "light bars"]
  expect layout_at(tab, 1280, 599) == ["sidebar", "strip", "light bars"]

  for (width, height) in [(1280, 389), (559, 549)] {
    expect layout_at(tab, width, height) == ["strip", "bar"]
  }

  for (width, height) in [(1280, 390), (560, 549), (559, 550)] {
    expect layout_at(tab, width, height) == ["strip", "light bars"]
  }
}

// From a laptop at 400% zoom to a large screen, on each side of every size at which the styles
// change.
fn window_sizes() -> List<(Int, Int)> {
  widths = [320, 375, 430, 559, 560, 599, 600, 639, 640, 844, 899, 900, 1280, 1920, 3840]
  heights = [256, 260, 320, 390, 440, 499, 500, 549, 550, 599, 600, 640, 800, 2160]
  widths.flat_map(width => heights.map(height => (width, height)))
}

// Her ring, when she has steered as far left as she can.
fn ring_at(y: F64, water: BoundingBox) -> BoundingBox {
  (submarine, radius) = (Point { x: -steering_limit, y }, F64(ring_radius))
  frame = Frame(Scene { minute: 0, lamp: :off, submarine }, 0.0, water.width, water.height)
  BoundingBox {
    x: (submarine.x - radius - frame.left) * frame.zoom,
    y: water.y + (submarine.y - radius - frame.top) * frame.zoom,
    width: 2.0 * radius * frame.zoom,
    height: 2.0 * radius * frame.zoom,
  }
}

// All of the window that her ring sweeps as she steers from side to side and sinks to the floor.
fn ring_sweep(tab: BrowserTab) -> BoundingBox {
  water = tab.bounding_box(sea)
  (high, low) = (ring_at(5000.0, water), ring_at(floor_y, water))
  BoundingBox { ..high, width: water.width - 2.0 * high.x, height: low.y + low.height - high.y }
}

fn faults(tab: BrowserTab, width: F64, height: F64) -> List<Text> {
  var found = List<Text>()
  panels = tab.bounding_boxes(
    css(
      "hgroup:not(.gone) > *, .readout, .hint, nav, nav button, .corner, .controls, aside, .toast"
    )
  )
  for i, panel in panels {
    if panels[..i].any(other => other.overlaps(panel)) { found.push("panels overlap") }
    (right, bottom) = (panel.x + panel.width, panel.y + panel.height)
    if min(panel.x, panel.y) < 0.0 or right > width or bottom > height { found.push("cut off") }
  }

  holders = "html, main, .controls, .clock, .lamps, .lamps button, .readout, .hint, .corner button"
  if tab.overflows_horizontally(css(holders)) { found.push("words spill") }
  if tab.bounding_box(sea).height < 80.0 { found.push("no room to dive") }
  ring = ring_sweep(tab)
  if tab.bounding_boxes(css(".hint, .toast")).any(box => box.overlaps(ring)) {
    found.push("her ring is covered")
  }

  found
}

// No time passes, so the hint and the toast stay as they are.
fn expect_every_window_to_fit(tab: BrowserTab) {
  var found = List<Text>()
  for (width, height) in window_sizes() {
    tab.resize(width, height)
    for fault in faults(tab, F64(width), F64(height)) { found.push("{width} by {height}: {fault}") }
  }

  expect found == []
}

test "in any window, the longest toast leaves her ring and the panels clear" {
  set_time_limit(10m)
  tab = open_ocean(saved: all_finds_but(:lanternfish))
  dive_to(tab, day_depth(:lanternfish))
  expect becomes_true(20s, () => tab.is_visible("Penny lanternfish! Now you've met them all!"))
  expect_every_window_to_fit(tab)
}

test "in any window, so does the longest toast for a star" {
  set_time_limit(10m)
  tab = open_ocean(saved: finds([
    (:lanternfish, 90, 0), (:lanternfish, 205, 300), (:lanternfish, 455, 1020),
  ]))
  scroll_to(tab, day_depth(:lanternfish))
  expect becomes_true(20s, () => tab.is_visible("You've charted the Penny lanternfish's day!"))
  expect_every_window_to_fit(tab)
}

test "in any window, every control fits, and the longest hint leaves her ring and the panels clear" {
  set_time_limit(10m)
  tab = at_the_krill(1280, 800)
  tab.click("Noon")  // No time is wider than this.
  expect hint(tab).starts_with("Spark krill: ")
  expect_every_window_to_fit(tab)
}

test "in any window, the title, the widest depth and a message leave the panels clear" {
  set_time_limit(10m)
  tab = open_ocean(saved: all_finds_but(none).replace("]", ", 7]"))  // So nobody new is greeted.
  dive_to(tab, each(0, 1, 2500))
  expect tab.is_visible("Part of your chart couldn't be read.")
  expect_every_window_to_fit(tab)
}

// She opens the logbook just as she meets the wrasse.
fn with_a_toast_and_the_logbook(width: Int, height: Int) -> BrowserTab {
  tab = open_at("Noon", width: width, height: height)
  meet(tab, :wrasse)
  tab.click("Logbook")
  tab
}

fn is_header_covered(tab: BrowserTab) -> Bool {
  tab.is_visible(css(".toast"))
    and tab.bounding_boxes(css("dialog header > *"))
      .any(part => part.overlaps(tab.bounding_box(css(".toast"))))
}

test "on a phone, she can read and close a logbook that she opens just after meeting an animal" {
  set_time_limit(3m)
  (width, height) = each((390, 800), (375, 667))
  tab = with_a_toast_and_the_logbook(width, height)
  expect text_of(tab, "dialog h2, dialog .score p")
    == "Your logbook | 1 of 21 met | 0 of 21 days charted"
  expect not is_header_covered(tab)

  // These fail if anything else is at that point.
  button = tab.bounding_box("Close the logbook")
  for across in [0.15, 0.5, 0.85] {
    for down in [0.15, 0.5, 0.85] {
      tab.point_at("Close the logbook", button.width * across, button.height * down)
    }
  }

  wait(600ms)  // It's where the Logbook button was, so a quicker tap counts as a double one.
  tab.tap("Close the logbook")
  expect tab.count(css("dialog")) == 0
}

test "a toast that the logbook hid shows again as it closes, and then goes" {
  set_time_limit(3m)
  tab = with_a_toast_and_the_logbook(390, 800)
  expect not tab.is_visible(css(".toast"))
  wait(1s)
  tab.tap("Close the logbook")  // A mouse would be left on the toast, which keeps it up.
  expect tab.is_visible("New animal: Ember wrasse!")
  wait(4s)
  expect not tab.is_visible(css(".toast"))
}

test "in any window, a toast keeps off the open logbook's title, counts and close button" {
  set_time_limit(10m)
  tab = with_a_toast_and_the_logbook(1280, 800)
  var covered = List<(Int, Int)>()
  for (width, height) in window_sizes() {
    tab.resize(width, height)
    if is_header_covered(tab) { covered.push((width, height)) }
  }

  expect covered == []
}
