import random
import test_tabs { BrowserTab, becomes_true, css, wait }
import ../diving { day_depth, dive_to, hint, open_at, scroll_to, sea, text_of }
import ../rules/point { distance }
import ../rules/species { Species }

with test_tabs

const the_marker = css(".marker")

fn says(tab: BrowserTab, words: Str) -> Bool { hint(tab).contains(words) }

// She has scared the snailfish, and has just done as she was told.
fn after_trying_red(width: Int, height: Int) -> BrowserTab {
  tab = open_at("Noon", "White lamp", width, height)
  dive_to(tab, day_depth(:snailfish))
  wait(2s)
  expect says(tab, "Try the red one") and tab.count(the_marker) == 0
  tab.click("Red lamp")
  expect says(tab, "Tap it")
  tab
}

// There's a marker just when the hint says to tap, and a finger can get at all of it.
fn check_marker(tab: BrowserTab) {
  expect tab.count(the_marker) == if says(tab, "Tap it") { 1 } else { 0 }
  if tab.count(the_marker) == 0 { return }
  (box, water) = (tab.bounding_box(the_marker), tab.bounding_box(sea))
  expect min(box.width, box.height) >= 44.0
  expect water.x <= box.x and box.x + box.width <= water.x + water.width
  expect water.y <= box.y and box.y + box.height <= water.y + water.height
  panels = tab.bounding_boxes(css(".readout, .hint, nav, nav button, .corner, .toast"))
  expect not panels.any(panel => panel.overlaps(box))

  if not tab.is_visible(css("nav")) { return }  // The smallest windows have no gauge.
  names = tab.bounding_boxes(css("nav button"))
  is_level =
    names.any(it => it.y < box.y + box.height) and names.any(it => box.y < it.y + it.height)
  if is_level or tab.count(css(".arrow")) == 1 { expect names.all(it => box.x + box.width <= it.x) }
}

test "in black water, tapping only the marker leads her to the snailfish" {
  set_time_limit(3m)
  tab = after_trying_red(each(390, 1280), 800)
  for _ in 0..10 {
    check_marker(tab)
    if tab.count(the_marker) == 0 { break }
    tab.tap(the_marker)
    wait(1s)
  }

  expect tab.is_visible("New animal: Moon snailfish!")
}

test "if she goes back to white, the hint is about the lamp again, and the marker goes at once" {
  set_time_limit(3m)
  tab = after_trying_red(each(390, 1280), 800)
  wait(each(0s, 1.6s))
  expect tab.count(the_marker) == 1
  tab.click("White lamp")
  expect says(tab, "Try the red one") and tab.count(the_marker) == 0
}

test "on a random dive in any window, there's something to tap just when the hint says to tap" {
  set_time_limit(10m)
  (width, height) = each((320, 256), (320, 480), (375, 553), (844, 390), (900, 600))
  tab = open_at("Noon", "No lamp", width, height)
  wait(3s)
  var dice = random.new(u64(width + height)), times_shown = 0
  for _ in 0..5 {
    scroll_to(tab, day_depth(Species.all[dice.below(21)]))
    for _ in 0..8 {
      tab.press(["w", "r", "n", "left", "right", "up", "down"][dice.below(7)])
      check_marker(tab)
      wait(200ms * (1 + dice.below(3)))
      check_marker(tab)
      times_shown += tab.count(the_marker)
    }
  }

  expect times_shown >= 5
}

// In pixels from the canvas's top left corner.
fn middle_of_marker(tab: BrowserTab) -> Point {
  (box, water) = (tab.bounding_box(the_marker), tab.bounding_box(sea))
  Point { x: box.x + box.width / 2.0 - water.x, y: box.y + box.height / 2.0 - water.y }
}

test "the marker follows its animal, which is painted right under it" {
  set_time_limit(3m)
  tab = after_trying_red(1280, 800)
  start = middle_of_marker(tab)
  expect becomes_true(20s, () => {
    middle = middle_of_marker(tab)
    tab.color_at(sea, middle.x, middle.y).r > 70
  })

  expect distance(start, middle_of_marker(tab)) > 44 and tab.count(css(".arrow")) == 0
}

test "on a phone an arrow points off the side, and one tap takes her all the way to the animal" {
  set_time_limit(3m)
  tab = after_trying_red(390, 800)
  (arrow, water) = (middle_of_marker(tab), tab.bounding_box(sea))
  is_right = arrow.x > water.width / 2.0
  turn = tab.attribute(css(".arrow path"), "transform")
  expect turn == if is_right { "rotate(0)" } else { "rotate(180)" }

  tab.tap(the_marker)
  wait(800ms)

  // The view slides with her, to keep her 250 units from its edge. The animal has swum on, but it's
  // in the inner half of her ring, which it wouldn't be if she had stopped at the arrow.
  side = 250.0 * water.width / 560.0
  submarine = Point { x: if is_right { water.width - side } else { side }, y: water.height * 0.46 }
  expect distance(submarine, middle_of_marker(tab)) < 49 and tab.count(css(".arrow")) == 0
}

test "a slow press counts though the marker has moved on, and so does a key" {
  set_time_limit(3m)
  tab = after_trying_red(1280, 800)
  if each(true, false) {
    start = middle_of_marker(tab)
    tab.hover(the_marker)
    tab.pointer_down()
    for _ in 0..2 { tab.press("up") }
    wait(1s)
    expect distance(start, middle_of_marker(tab)) > 100
    tab.pointer_up()
  } else {
    tab.press_in("Steer to the mystery animal", "enter")
  }

  expect becomes_true(2s, () => tab.is_visible("New animal: Moon snailfish!"))

  // The marker has gone with the focus, and the keys still work.
  tab.press("n")
  expect text_of(tab, ".lamps [aria-pressed=true]") == "No lamp"
}

test "among the krill it doesn't hop from one to the next, and it leaves when she meets one" {
  set_time_limit(3m)
  tab = open_at("Noon", "White lamp")
  dive_to(tab, day_depth(:krill))
  expect becomes_true(5s, () => says(tab, "Try the red one"))
  tab.click("Red lamp")
  var last = middle_of_marker(tab), frames_since_hop = 0
  for _ in 0..150 {
    wait(200ms)
    frames_since_hop += 1
    if tab.count(the_marker) == 0 { break }
    if distance(last, middle_of_marker(tab)) > 60 {
      expect frames_since_hop >= 10
      frames_since_hop = 0
    }

    last = middle_of_marker(tab)
  }

  expect tab.is_visible("New animal: Spark krill!") and says(tab, "Spark krill: ")
  expect tab.count(the_marker) == 0
}

test "there's no marker at the surface, even in the frame that she gets there" {
  set_time_limit(3m)
  tab = open_at("Noon", "No lamp")
  wait(3s)
  tab.press("down")
  expect becomes_true(3s, () => tab.count(the_marker) == 1)
  tab.press("up")
  expect becomes_true(3s, () => tab.name_of(sea) == "The ocean at 0 m")
  expect tab.count(the_marker) == 0
}

test "the marker outlasts a window that has no ocean at all" {
  set_time_limit(3m)
  tab = after_trying_red(1280, 800)
  for height in [40, 800] {
    tab.resize(1280, height)
    wait(400ms)
  }

  expect says(tab, "Tap it")
  check_marker(tab)
}
