import random
import test_tabs { BrowserTab, becomes_true, css, wait }
import ../diving { open_ocean, sea, sink, text_of }
import ../rules/column { Depth, y_at }
import ../rules/migration { layer_depth }
import ../rules/species { Species }

with test_tabs

const marker = css(".marker")

fn says(tab: BrowserTab, words: Str) -> Bool { text_of(tab, ".hint").contains(words) }

fn at_noon(depth: Depth, lamp: Str, width: Int = 1280, height: Int = 800) -> BrowserTab {
  tab = open_ocean(width, height)
  for button in ["Stop the clock", "Noon", lamp] { tab.click(button) }
  sink(tab, y_at(depth))
  tab
}

// She has scared the snailfish, and has just done as she was told.
fn after_trying_red(width: Int, height: Int) -> BrowserTab {
  tab = at_noon(6000, "White lamp", width, height)
  wait(2s)
  expect says(tab, "Try the red one") and tab.count(marker) == 0
  tab.click("Red lamp")
  expect says(tab, "Tap it")
  tab
}

// There's a marker just when the hint says to tap, and a finger can get at all of it.
fn check_marker(tab: BrowserTab) {
  expect tab.count(marker) == if says(tab, "Tap it") { 1 } else { 0 }
  if tab.count(marker) == 0 { return }
  (box, water) = (tab.bounding_box(marker), tab.bounding_box(sea))
  expect min(box.width, box.height) >= 44.0
  expect water.x <= box.x and box.x + box.width <= water.x + water.width
  expect water.y <= box.y and box.y + box.height <= water.y + water.height
  panels = tab.bounding_boxes(css(".readout, .hint, nav, nav button, .corner, .toast"))
  expect not panels.any(panel => panel.overlaps(box))
}

test "in black water, tapping only the marker leads her to the snailfish" {
  set_time_limit(3m)
  tab = after_trying_red(each(390, 1280), 800)
  for _ in 0..10 {
    check_marker(tab)
    if tab.count(marker) == 0 { break }
    tab.tap(marker)
    wait(1s)
  }

  expect tab.is_visible("New animal: Moon snailfish!")
}

test "if she goes back to white, the hint is about the lamp again, and the marker goes at once" {
  set_time_limit(3m)
  tab = after_trying_red(each(390, 1280), 800)
  wait(each(0s, 1.6s))
  expect tab.count(marker) == 1
  tab.click("White lamp")
  expect says(tab, "Try the red one") and tab.count(marker) == 0
}

test "on a random dive in any window, there's something to tap just when the hint says to tap" {
  set_time_limit(5m)
  (width, height) = each((320, 256), (320, 480), (375, 553), (844, 390), (900, 600))
  tab = at_noon(0, "No lamp", width, height)
  var dice = random.new(u64(width + height)), times_shown = 0
  for _ in 0..5 {
    tab.scroll_by(sea, 0.0, -20000.0)
    tab.scroll_by(sea, 0.0, y_at(layer_depth(Species.all[dice.below(21)], 12 * 60)))
    for _ in 0..8 {
      tab.press(["w", "r", "n", "left", "right", "up", "down"][dice.below(7)])
      check_marker(tab)
      wait(200ms * (1 + dice.below(3)))
      check_marker(tab)
      times_shown += tab.count(marker)
    }
  }

  expect times_shown >= 5
}
