// The other page tests take five frames a second. These take as many as a real screen does.
import test_tabs { BrowserTab, becomes_true, css, wait }
import ./diving { day_depth, dive_to, open_at, text_of }

with test_tabs

// She has just met a squid, and it's still in her ring.
fn beside_a_squid(rate: Int) -> BrowserTab {
  tab = open_at("Noon", "Red lamp")
  dive_to(tab, day_depth(:squid))
  expect becomes_true(20s, () => tab.count(css(".mark")) == 1)
  tab.set_frame_rate(rate)
  wait(200ms)
  tab
}

test "on a fast screen, a look takes 0.8 seconds and the clock runs six minutes in each" {
  set_time_limit(3m)
  tab = beside_a_squid(each(60, 144))
  tab.type("Time of day", "780")
  wait(750ms)
  expect tab.count(css(".mark")) == 1
  wait(100ms)
  expect tab.count(css(".mark")) == 2

  tab.click("Start the clock")
  wait(1100ms)
  expect text_of(tab, ".time") == "1:06 pm"
}

test "on a fast screen, a flash of white starts a look over" {
  set_time_limit(3m)
  tab = beside_a_squid(60)
  tab.type("Time of day", "780")
  wait(400ms)
  tab.click("White lamp")
  wait(40ms)
  tab.click("Red lamp")
  wait(750ms)
  expect tab.count(css(".mark")) == 1
  wait(100ms)
  expect tab.count(css(".mark")) == 2
}
