import test_tabs { css, wait }
import ./diving { color_beside, open_at, open_ocean, text_of }

with test_tabs

test "the arrows steer, and holding one keeps going" {
  tab = open_ocean()
  tab.key_down("down")
  for _ in 0..2 { tab.key_repeat("down") }
  tab.key_up("down")
  for key in ["up", "up", "right", "right", "right", "left"] { tab.press(key) }
  wait(3s)
  expect text_of(tab, ".depth") == "5 m"
  hull = color_beside(tab, 130.0, 0.0)
  expect hull.r > 220 and hull.b < 140
}

test "letters work the lamp, the clock and the logbook" {
  tab = open_ocean()
  for (key, lamp) in [("w", "White lamp"), ("r", "Red lamp"), ("n", "No lamp")] {
    tab.press(key)
    expect text_of(tab, ".lamps [aria-pressed=true]") == lamp
  }

  tab.press("c")
  expect tab.is_visible("Start the clock")
  tab.press("l")
  expect tab.is_visible(css("dialog .plot"))
}

test "the time slider keeps left and right, but down still dives" {
  tab = open_at("Noon")
  tab.press_in("Time of day", "right")
  tab.press("down")
  wait(3s)
  expect text_of(tab, ".time") == "12:10 pm" and text_of(tab, ".depth") == "5 m"
}
