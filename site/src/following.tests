// Following an animal on the page, and taking over again.
import test_tabs { BrowserTab, becomes_true, css, wait }
import ./diving {
  depth_of, erase_chart, finds, follow, hint, kept, open_at, open_ocean, sea, text_of,
}

with test_tabs

const at_dusk = "Following the Arrow squid. Where will it be at dusk?"
const waiting = "Waiting for the Boxhead whale to swim back."

// She has just set off from the surface at noon. The angler's mark fades while she follows.
fn after_a_squid(lamp: Str = "Red lamp", width: Int = 1280) -> BrowserTab {
  tab = open_at("Noon", lamp, width: width, saved: finds([(:squid, 660, 720), (:angler, 1800, 0)]))
  follow(tab, :squid)
  tab
}

fn with_a_squid() -> BrowserTab {
  tab = after_a_squid()
  wait(3s)
  expect is_following(tab) and 600 <= depth_of(tab) <= 740 and hint(tab) == at_dusk
  tab
}

fn is_following(tab: BrowserTab) -> Bool { tab.count(css("aside .mark.faded")) > 0 }

test "following closes the logbook, fades the others, and takes her to the squid" {
  set_time_limit(3m)
  tab = with_a_squid()
  expect tab.count(css("dialog")) == 0
  expect tab.name_of(css(".mark.faded")) == "Candle angler, 1,800 m, 12:00 am"
  expect text_of(tab, ".time, .lamps [aria-pressed=true]") == "Red lamp | 12:00 pm"
}

test "the lamp, the clock, the logbook and resizing don't end it, by pointer or by keyboard" {
  set_time_limit(3m)
  tab = with_a_squid()
  tab.click("Logbook")
  tab.scroll_by(css("dialog .plot"), 0.0, 200.0)
  for key in ["pagedown", "down", "escape", "w", "r", "c", "c"] { tab.press(key) }
  for (width, height) in [(390, 800), (1280, 100), (1920, 1200), (1280, 800)] {
    tab.resize(width, height)
    wait(400ms)
  }

  tab.press_in("Red lamp", "space")
  for key in ["right", "pageup", "home"] { tab.press_in("Time of day", key) }
  wait(3s)
  expect text_of(tab, ".time") == "12:00 am" and is_following(tab) and 140 <= depth_of(tab) <= 200
}

test "scrolling 60 pixels takes her 10 m deeper, and she stays there while the squid leave" {
  set_time_limit(3m)
  tab = with_a_squid()
  depth = depth_of(tab)
  tab.scroll_by(sea, 0.0, 60.0)
  expect not is_following(tab) and not hint(tab).contains("Following")
  wait(2s)
  expect 9 <= depth_of(tab) - depth <= 11
  tab.click("Night")
  wait(3s)
  expect 9 <= depth_of(tab) - depth <= 11
}

test "a tap on the water, an arrow key or the gauge ends it, even while she's on her way" {
  set_time_limit(3m)
  tab = after_a_squid()
  wait(each(0s, 200ms, 3s))
  (start, way) = (depth_of(tab), each("tap", "down", "up", "left", "Twilight"))
  match way {
    "tap" => tab.click(sea)
    "Twilight" => tab.click(way)
    else => tab.press(way)
  }

  expect not is_following(tab) and not hint(tab).contains("Following")
  tab.click("Night")
  wait(2s)
  expect (depth_of(tab) - if way == "Twilight" { 200 } else { start }).abs() <= 11
}

test "scrolling up ends it even at the surface, where the page can't move" {
  tab = after_a_squid()
  tab.scroll_by(sea, 0.0, -60.0)
  wait(1s)
  expect not is_following(tab) and depth_of(tab) == 0
}

test "a swipe ends it, and so does a key that scrolls" {
  set_time_limit(3m)
  tab = with_a_squid()
  if each(true, false) {
    tab.finger_down(sea, 100.0, 400.0)
    tab.finger_move(sea, 100.0, 200.0)
    tab.finger_up()
  } else {
    tab.press("pagedown")
  }

  expect not is_following(tab)
}

test "turning the wheel straight sideways doesn't end it" {
  set_time_limit(3m)
  tab = with_a_squid()
  tab.scroll_by(sea, 200.0, 0.0)
  wait(1s)
  expect is_following(tab)
}

test "on a phone, a pinch on the ocean ends it" {
  set_time_limit(3m)
  tab = after_a_squid(width: 390)
  wait(3s)
  expect hint(tab) == at_dusk
  tab.finger_down(sea, 150.0, 300.0)
  tab.finger_down(sea, 200.0, 300.0, finger: 2)
  tab.finger_move(sea, 100.0, 300.0)
  tab.finger_move(sea, 250.0, 300.0, finger: 2)
  for finger in [1, 2] { tab.finger_up(finger) }
  expect not hint(tab).contains("Following")
}

test "with only a keyboard, she can follow another" {
  set_time_limit(3m)
  tab = with_a_squid()
  tab.press("l")
  tab.press_in(css("dialog button[aria-label='Candle angler']"), "enter")
  tab.press_in("Follow it", each("enter", "space"))
  expect hint(tab) == "Following the Candle angler. Where will it be by day?"
  wait(3s)
  expect 1500 <= depth_of(tab) <= 2000
  expect tab.name_of(css(".mark.faded:first-child")) == "Arrow squid, 660 m, 12:00 pm"
  tab.press("left")
  expect not is_following(tab)
}

test "erasing the chart ends it, here or in another tab" {
  set_time_limit(3m)
  tab = with_a_squid()
  (depth, eraser) = (depth_of(tab), if each(true, false) { tab } else { open_ocean() })
  erase_chart(eraser)
  expect text_of(tab, "aside .days") == "0 of 21 days charted" and not hint(tab).contains("squid")
  eraser.press("escape")
  wait(2s)  // She meets that squid again.
  tab.click("Night")
  wait(2s)
  expect (depth_of(tab) - depth).abs() <= 2
}

test "reloading ends it, and keeps her stamps" {
  set_time_limit(3m)
  tab = with_a_squid()
  tab.click("Night")
  wait(4s)
  tab.reload()
  expect not is_following(tab)
  tab.click("Arrow squid")
  expect text_of(tab, ".stamp:not(.blank) dt") == "Day | Night"
}

fn stamped_depth(tab: BrowserTab, part: Str) -> Int {
  text_of(tab, ".stamp-{part} dd").replace(" m", "").to_int() else panic("it isn't blank")
}

test "the hints lead her to the red lamp, and then through the squid's day to its star" {
  set_time_limit(5m)
  tab = open_at("Noon", width: each(390, 1280), saved: finds([(:squid, 660, 720)]))
  follow(tab, :squid)
  always(
    () => tab.count(css(".marker")) == 0,
    () => {
      wait(5s)
      expect 600 <= depth_of(tab) <= 740
        and hint(tab) == "Something here is hard to see. Try a lamp."
      tab.click("White lamp")
      expect hint(tab).ends_with("Try the red one.")
      wait(each(0s, 4s))
      expect hint(tab).ends_with("Try the red one.")
      tab.click("Red lamp")
      expect hint(tab) == at_dusk

      for (button, next) in [("Dusk", "at night?"), ("Night", "at dawn?")] {
        tab.click(button)
        wait(5s)
        expect hint(tab) == "Following the Arrow squid. Where will it be {next}"
      }

      tab.click("Dawn")
      expect becomes_true(5s, () => tab.is_visible("You've charted the Arrow squid's day!"))
      expect hint(tab) == "Arrow squid: It climbs at dusk and sinks at dawn."
    },
  )

  tab.click("Logbook")
  tab.click(css("dialog button[aria-label='Arrow squid']:has(.star)"))
  for (part, depth) in [("dusk", 545), ("night", 170), ("dawn", 295)] {
    expect (stamped_depth(tab, part) - depth).abs() <= 60
  }
}

test "with the clock running, a day of following marks the squid in at least 22 hours" {
  set_time_limit(10m)
  tab = open_ocean(390, 800, saved: finds([(:squid, 660, 720)]))
  tab.click("Red lamp")
  follow(tab, :squid)
  wait(4m)
  expect Set.of(kept(tab).filter(it => it.species == :squid).map(it => it.minute / 60)).size >= 22
  expect text_of(tab, ".lamps [aria-pressed=true]") == "Red lamp"
  expect hint(tab) == "Arrow squid: It climbs at dusk and sinks at dawn."
}

test "on a phone, dragging the clock with a finger doesn't end it" {
  set_time_limit(3m)
  tab = after_a_squid(width: 390)
  wait(3s)
  middle = tab.bounding_box("Time of day").width / 2.0
  tab.finger_down("Time of day", middle, 12.0)
  tab.finger_move("Time of day", 2.0, 16.0)
  tab.finger_up()
  wait(3s)
  expect text_of(tab, ".time") == "12:00 am" and 140 <= depth_of(tab) <= 200
}

test "a school of lanternfish gives no mark under the white lamp, and its Day stamp under red" {
  set_time_limit(3m)
  tab = open_at("Noon", "White lamp", saved: finds([(:lanternfish, 90, 0)]))
  follow(tab, :lanternfish)
  wait(5s)
  expect kept(tab).count(it => it.species == :lanternfish) == 1
  tab.click("Red lamp")
  wait(5s)
  tab.click("Penny lanternfish")
  expect text_of(tab, ".stamp:not(.blank) dt") == "Day | Night"
}

test "while the whales are out of her reach, the hint says that she's waiting for them" {
  set_time_limit(10m)
  tab = open_at("Noon", "White lamp", 390, 800, saved: finds([(:whale, 1000, 720)]))
  follow(tab, :whale)
  asking = "Following the Boxhead whale. Where will it be at dusk?"
  expect hint(tab) == asking
  expect becomes_true(2m, () => hint(tab) == waiting)
  expect becomes_true(30s, () => hint(tab) == asking)
}

test "while she waits for a whale, the hint follows the lamp at once" {
  set_time_limit(10m)
  tab = open_at("Noon", "White lamp", saved: finds([(:whale, 1000, 720)]))
  follow(tab, :whale)
  expect becomes_true(2m, () => hint(tab) == waiting)
  tab.click("No lamp")
  expect hint(tab) == "Something here is hard to see. Try a lamp."
  tab.click("Red lamp")
  expect hint(tab) == waiting
}
