// What small windows cut off or cover.
import test_tabs { BoundingBox, BrowserTab, becomes_true, css, wait }
import ./diving { all_finds_but, open_ocean, sea, sink, text_of }
import ./paint/frame { Frame }
import ./rules/point { Point }
import ./rules/scene { Scene, steering_limit }
import ./rules/sighting { ring_radius }

with test_tabs

// She has just met a krill, which has the longest story.
fn at_the_krill(width: Int, height: Int) -> BrowserTab {
  tab = open_ocean(width, height)
  sink(tab, 2880.0)
  expect becomes_true(20s, () => text_of(tab, ".hint").starts_with("Spark krill: "))
  tab
}

test "on a short phone, a toast doesn't hide the water just over the submarine" {
  set_time_limit(3m)
  tab = at_the_krill(320, 480)
  (toast, water) = (tab.bounding_box(css(".toast")), tab.bounding_box(sea))
  expect toast.y + toast.height < water.height * 0.46 - 60.0
}

test "on a short phone, the clock fits" {
  expect not open_ocean(320, 480).overflows_horizontally(css(".clock"))
}

test "on a phone, the gauge doesn't cover the hint's words" {
  set_time_limit(3m)
  tab = at_the_krill(375, 553)
  expect not tab.bounding_box("Trench").overlaps(tab.bounding_box(css(".hint")))
}

test "on a laptop at 400% zoom, the wrasse's story, the depth and her ring are all clear" {
  set_time_limit(3m)
  tab = open_ocean(320, 256)
  tab.click("Stop the clock")
  sink(tab, 696.0)
  expect becomes_true(20s, () => text_of(tab, ".hint").starts_with("Ember wrasse: "))
  expect text_of(tab, ".depth") == "58 m" and tab.is_visible("New animal: Ember wrasse!")
  (hint, depth) = (tab.bounding_box(css(".hint")), tab.bounding_box(css(".depth")))
  expect not hint.overlaps(ring_sweep(tab)) and not hint.overlaps(depth)
  others = tab.bounding_boxes(css(".toast, .corner, nav, nav button, .controls"))
  expect not others.any(box => box.overlaps(hint) or box.overlaps(depth))
}

test "nothing is sighted in a window that has no room for the ocean" {
  set_time_limit(3m)
  tab = open_ocean()
  tab.click("Stop the clock")
  sink(tab, 5220.0)
  tab.resize(1280, 100)
  tab.press("r")
  wait(20s)
  expect tab.stored(:unsent, "chart") is none
  tab.resize(1280, 800)
  expect becomes_true(20s, () => tab.stored(:unsent, "chart") is not none)
}

// From the smallest phones to a large screen, on each side of every size at which the styles
// change.
fn window_sizes() -> List<(Int, Int)> {
  widths = [320, 375, 430, 559, 560, 599, 600, 639, 640, 844, 899, 900, 1280, 1920]
  heights = [260, 320, 440, 499, 500, 549, 550, 640, 800]
  widths
    .flat_map(width => heights.map(height => (width, height)))
    .filter(((width, height)) => (width >= 560 or height >= 440) and width <= 3 * height)
}

// All of the window that her ring sweeps as she steers from side to side.
fn ring_sweep(tab: BrowserTab) -> BoundingBox {
  (water, radius) = (tab.bounding_box(sea), F64(ring_radius))
  submarine = Point { x: -steering_limit, y: 5000.0 }
  frame = Frame(Scene { minute: 0, lamp: :off, submarine }, 0.0, water.width, water.height)
  x = (submarine.x - radius - frame.left) * frame.zoom
  y = (submarine.y - radius - frame.top) * frame.zoom
  BoundingBox { x, y: water.y + y, width: water.width - 2.0 * x, height: 2.0 * radius * frame.zoom }
}

test "in any window, the longest toast leaves her ring and the controls clear" {
  set_time_limit(3m)
  tab = open_ocean(saved: all_finds_but(:lanternfish))
  sink(tab, 4680.0)
  expect becomes_true(20s, () => tab.is_visible("Penny lanternfish! Now you've met them all!"))
  var covered = List<(Int, Int)>()
  for (width, height) in window_sizes() {
    tab.resize(width, height)
    toast = tab.bounding_box(css(".toast"))
    needed = tab.bounding_boxes(css(".controls, .corner")) + [ring_sweep(tab)]
    if needed.any(box => box.overlaps(toast)) { covered.push((width, height)) }
  }

  expect covered == []
}

test "in any window, every control fits, and nothing covers the longest hint" {
  set_time_limit(3m)
  tab = at_the_krill(1280, 800)
  tab.click("Noon")  // No time is wider than this.
  var cut_off = List<(Int, Int)>(), covered = List<(Int, Int)>()
  for (width, height) in window_sizes() {
    tab.resize(width, height)
    if tab.overflows_horizontally(css("html, main, .controls, .clock, .lamps, .lamps button")) {
      cut_off.push((width, height))
    }

    hint = tab.bounding_box(css(".hint", showing: "Spark krill: "))
    if tab.bounding_boxes(css("main button, nav, .readout")).any(box => box.overlaps(hint)) {
      covered.push((width, height))
    }
  }

  expect (cut_off, covered) == ([], [])
}
