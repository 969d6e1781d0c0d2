import test_tabs { becomes_true, wait }
import ./diving { all_finds_but, day_depth, dive_to, kept, open_at, open_ocean, text_of }

with test_tabs

test "squid dodge a white lamp and hide in the dark, but a red lamp catches one" {
  set_time_limit(3m)
  tab = open_at("Noon", "White lamp")
  dive_to(tab, day_depth(:squid))
  wait(3s)
  tab.click("No lamp")
  wait(10s)
  expect text_of(tab, "aside .progress") == "0 of 21" and kept(tab) == []

  tab.click("Red lamp")
  expect becomes_true(20s, () => tab.is_visible("New animal: Arrow squid!"))
  expect text_of(tab, "aside .progress") == "1 of 21"
  [sighting] = kept(tab) else panic("there should be just one")
  expect sighting.species == :squid and sighting.minute == 720 and 646 <= sighting.depth <= 694
}

test "the same spot holds another animal at night" {
  set_time_limit(3m)
  tab = open_at("Noon", "No lamp")
  dive_to(tab, day_depth(:squid))
  dive_to(tab, 170)  // The rays are here by day, and the squid at night.
  tab.click("Red lamp")
  expect becomes_true(20s, () => tab.is_visible("New animal: Kite ray!"))
  tab.click("Night")
  expect becomes_true(20s, () => tab.is_visible("New animal: Arrow squid!"))
  expect kept(tab).map(it => (it.species, it.minute)) == [(:ray, 720), (:squid, 1380)]
}

test "nothing is seen while the tab is hidden" {
  set_time_limit(3m)
  tab = open_at("Noon", "No lamp")
  dive_to(tab, day_depth(:squid))
  tab.click("Red lamp")
  tab.hide()
  wait(1m)
  tab.show()
  wait(200ms)
  expect kept(tab) == []
  expect becomes_true(20s, () => kept(tab).size == 1)
}

test "a look that has begun isn't finished by the time that the tab spends hidden" {
  set_time_limit(3m)
  tab = open_at("Noon", "Red lamp")
  dive_to(tab, day_depth(:squid))
  expect becomes_true(20s, () => kept(tab).size == 1)
  tab.type("Time of day", "780")  // At one o'clock, the squid in her ring is news again.
  wait(200ms)
  tab.hide()
  wait(1s)
  tab.show()
  wait(200ms)
  expect kept(tab).size == 1
  expect becomes_true(1s, () => kept(tab).size == 2)
}

test "the last species gets a cheer, and one that's been met gets no toast" {
  set_time_limit(3m)
  tab = open_ocean(saved: all_finds_but(:comb))
  dive_to(tab, day_depth(:wrasse))
  expect becomes_true(20s, () => kept(tab).size > 20)
  expect text_of(tab, ".toast") == ""
  dive_to(tab, day_depth(:comb))
  expect becomes_true(20s, () => tab.is_visible("Ghost comb! Now you've met them all!"))
  expect text_of(tab, "aside .progress") == "21 of 21"
}
