import test_tabs { BrowserTab, becomes_true, wait }
import ../diving {
  all_finds_but, all_stars_but, day_depth, dive_to, hint, open_at, open_ocean, sea,
}

with test_tabs

const tap_it = "Who's that? Tap it, and keep it inside your ring."
const try_red = "Something here is shy of the white lamp. Try the red one."
const try_white = "Something here stays black in red light. Try white."

test "at the krill, the hint follows the lamp at once, and she meets one with red" {
  set_time_limit(3m)
  tab = open_at("Noon", "White lamp")
  dive_to(tab, day_depth(:krill))
  expect becomes_true(5s, () => hint(tab) == try_red)
  tab.click("Red lamp")
  expect hint(tab) == tap_it
  tab.press("w")
  expect hint(tab) == try_red
  tab.press("r")
  expect becomes_true(30s, () => tab.is_visible("New animal: Spark krill!"))
}

test "at the jellies, the hint follows the lamp at once, and she meets one with white" {
  set_time_limit(3m)
  tab = open_at("Noon", "Red lamp")
  dive_to(tab, day_depth(:jelly))
  expect becomes_true(5s, () => hint(tab) == try_white)
  tab.click("White lamp")
  expect hint(tab) == tap_it
  expect becomes_true(30s, () => tab.is_visible("New animal: Sapphire jelly!"))
}

test "among the lanternfish, each hint on the page lasts two seconds" {
  set_time_limit(3m)
  tab = open_at("Noon", "White lamp")
  dive_to(tab, day_depth(:lanternfish))
  var last = hint(tab), changes = List<Duration>()
  for frame in 0..100 {
    wait(200ms)
    if hint(tab) != last { changes.push(200ms * frame) }
    last = hint(tab)
  }

  expect 1 <= changes.size <= 10
  for i in 1..changes.size { expect changes[i] - changes[i - 1] >= 2s }
}

test "the hint changes within 0.4 seconds of her leaving or reaching the surface" {
  set_time_limit(3m)
  tab = open_ocean()
  for key in ["down", "up", "down", "up"] {
    is_rising = key == "up"
    tab.press(key)
    expect becomes_true(3s, () => (tab.name_of(sea) == "The ocean at 0 m") == is_rising)
    wait(400ms)
    expect (hint(tab) == "Scroll down to dive.") == is_rising
  }
}

test "the hint follows the clock at once when she sets it" {
  set_time_limit(3m)
  tab = open_at("Dusk", "No lamp")
  dive_to(tab, 950)  // No layer is near this depth at dusk.
  expect becomes_true(5s, () => hint(tab).starts_with("It's dusk."))
  tab.click("Dawn")
  expect hint(tab).starts_with("It's dawn.")
}

test "at the dragons, she's told to turn the lamp off, then to tap, and meets one" {
  set_time_limit(3m)
  tab = open_at("Night", "White lamp")
  dive_to(tab, 500)
  expect becomes_true(20s, () => hint(tab).ends_with("see red! Turn your lamp off."))
  wait(1.5s)
  tab.click("No lamp")
  expect hint(tab) == tap_it
  expect becomes_true(40s, () => tab.is_visible("New animal: Ruby dragon!"))
}

test "a wrasse in bright blue water is hard to see, and isn't in the dark" {
  set_time_limit(3m)
  tab = open_at("Noon", saved: all_finds_but(:wrasse))
  tab.type("Time of day", "440")
  dive_to(tab, 80)
  expect hint(tab) == "Something here is hard to see. Try a lamp."
}

test "on the floor, she's asked who she missed only if she missed someone, and told to follow only for a star" {
  set_time_limit(3m)
  for (saved, words) in [
    (all_finds_but(:sprat), "You've reached the trench floor! Who did you miss on the way?"),
    (all_finds_but(none), "You've met them all! Open your logbook and follow one."),
    (all_stars_but(:sprat), "You've met them all! Open your logbook and follow one."),
    (all_stars_but(none), "You've reached the trench floor, and you've met them all!"),
  ] {
    tab = open_ocean(saved: saved)
    dive_to(tab, 7000)
    wait(2s)
    expect hint(tab) == words
    tab.close()
  }
}
